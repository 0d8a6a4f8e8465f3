type Piece = letter | macron | accent | apostrophe | hyphen | space | line_end | hard_space

table text_of(piece: Piece) -> Str {
  :letter     => "k"
  :macron     => "ā"
  :accent     => "\u{304}"
  :apostrophe => "‘"
  :hyphen     => "-"
  :space      => " "
  :line_end   => "\r\n"
  :hard_space => "\u{a0}"
}

test "a word is whatever lies between spaces" (pieces: List<Piece>) {
  plain = pieces.map(piece => if piece is :space | :line_end | :hard_space {
    " "
  } else {
    text_of(piece)
  })

  expected = plain.join("").split(' ').list().filter(word => not word.is_empty())
  words = split_words(pieces.map(text_of).join("")).map(word => unicode.trim(word))
  expect words == if expected.is_empty() and not pieces.is_empty() { [""] } else { expected }
}

test "a word keeps its punctuation and the space after it" {
  expect split_words("Tēnā koe,  e Kui.\n\nĀe") == ["Tēnā ", "koe,  ", "e ", "Kui.\n\n", "Āe"]
}

test "dialect spellings are single words" {
  expect split_words("w'ānau ‘aere whaanau Kāti-Māmoe")
    == ["w'ānau ", "‘aere ", "whaanau ", "Kāti-Māmoe"]
}

test "a macron that was typed as a separate accent stays that way" {
  expect split_words("Ma\u{304}ori Māori") == ["Ma\u{304}ori ", "M\u{101}ori"]
}

test "a word processor's spaces and line ends divide words" {
  expect split_words("a\u{a0}b\tc\r\nd") == ["a\u{a0}", "b\t", "c\r\n", "d"]
}

test "space before the first word isn't a word of its own" {
  expect split_words("\n  Kia ora") == ["\n  Kia ", "ora"]
  expect split_words("").is_empty()
}

test "a run has five words, and leaves out macrons, capitals, punctuation and spacing" {
  expect runs_of(split_words("Kuia:Tēnā  KOE — e te w’a\u{304}nau."))
    == ["kuia tena koe e te", "tena koe e te wanau"]
  expect runs_of(split_words("Tēnā koe , e Kui !")).is_empty()
}

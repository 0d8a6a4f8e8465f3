import ./helpers { account, span }
import ./words { split_words }

// Corrects all of a text, and gives the words that were reworded.
fn reworded(text: Str, typed: Str) -> Text {
  words = split_words(text)
  correction = correction_of(words, span(0, words.size), typed, account)
  rewording = correction.rewording else return "none"
  after = split_words(typed)[rewording.start..rewording.new_end].join("")
  "{words[rewording.start..rewording.old_end].join("").trim()} > {after.trim()}"
}

test reworded {
  "toru wha", "toru whā"                          => "none"
  "toru whā", "toru wha\u{304}"                   => "none"
  "ōtākou, toru wha", "OTAKOU\n\ntoru;  Whā.,:?!" => "none"
  "whā", "whaa"                                   => "whā > whaa"
  "whā", "whä"                                    => "whā > whä"
  "Kāi", "Ḵāi"                                    => "Kāi > Ḵāi"
  "te w'are", "te w’are"                          => "w'are > w’are"
  "te w'are", "te ware"                           => "w'are > ware"
  "ā-iwi", "āiwi"                                 => "ā-iwi > āiwi"
  "toru wha", "toru “wha”"                        => "wha > “wha”"
  "toru wha", "toru wha ?"                        => "wha > wha ?"
  "tahi rua toru", "tahi e rua toru"              => "rua > e rua"
  "tahi rua toru", "tahi rua toru wha"            => "toru > toru wha"
  "tahi rua toru", "tahi toru"                    => "rua toru > toru"
  "tahi rua toru", "tahi rua"                     => "rua toru > rua"
  "tahi rua toru wha", "tahi ruatoru wha"         => "rua toru > ruatoru"
  "rua rua", "rua\nrua rua"                       => "rua > rua rua"
  "rua rua", "rua rua rua"                        => "rua > rua rua"
  "tahi rua toru", "Tahi rua iwa"                 => "tahi rua toru > Tahi rua iwa"
  "tahi\nrua toru\nwha", "tahi iwa toru wha"      => "rua > iwa"
}

test "the text is kept as typed, inside the spacing that the selection had" {
  words = split_words("\n tahi rua\n\ntoru")
  correction = correction_of(words, span(0, 2), " Ta\u{304}hi \u{a0}e\nrua ", account)
  expect correction.new_words == ["\n Ta\u{304}hi \u{a0}", "e\n"]
  expect correction_of(words, span(1, 2), "iwa", account).new_words == ["iwa\n\n"]
}

test "only the words that differ are kept" {
  correction =
    correction_of(split_words("kore tahi wha iwa"), span(0, 4), "kore tahi whā iwa", account)
  expect correction == Correction { start: 2, old_words: ["wha "], new_words: ["whā "], account }
}

test "blank or unchanged text is refused" {
  words = split_words("tahi rua\ntoru")
  for text in ["", " \n\u{a0}", "\u{200b}"] {
    expect correction_of(words, span(0, 2), text, account) fails Slip.blank
  }

  for text in ["tahi rua", " tahi rua "] {
    expect correction_of(words, span(0, 2), text, account) fails Slip.unchanged
  }
}

import ./handout { quote_from }
import ./helpers { extract, pasted, today, yes }

fn lines_in(text: Str) -> List<Text> {
  lines_of(pasted(text), :home).map(line => line.words.map(word => word.text).join(" "))
}

test "a blank line before the first word doesn't break the first line" {
  expect lines_in("\nKuia: Kia ora\nMoko: Kia ora") == ["Kuia: Kia ora", "Moko: Kia ora"]
}

table Piece | text: Str {
  word      | "kupu"
  colon     | ":"
  space     | " "
  line_end  | "\n"
}

test "the lines are those that were pasted, without the blank ones" (pieces: List<Piece>) {
  text = pieces.map(piece => piece.text).join("") + "ā"
  lines = text.lines().map(line => line.words().list().join(" "))
  expect lines_in(text) == lines.filter(line => not line.is_empty())
}

test "a label is a line's first word that ends in a colon, and is never borrowed" {
  words =
    pasted("\n Pōua: tahi rua\nwhā rima: ono\nTe Rina: whitu\nMoko:\nwaru\n\n Kui:\tiwa").words
  labelled =
    List.filled_by(words.size, at => at).filter_map(at => (at, try label_before(words, at)))
  expect labelled == [(1, 0), (2, 0), (12, 11)]
}

test "each later word of a line has the label that's shown in italics" (pieces: List<Piece>) {
  transcript = pasted(pieces.map(piece => piece.text).join("") + "ā")
  for line in lines_of(transcript, :home) {
    first = line.words[0]
    for word in line.words {
      expected = if first.is_speaker and word != first { some(first.position) } else { none }
      expect label_before(transcript.words, word.position) == expected
    }
  }
}

// Each kind of white space that a paste can have, by whether Unicode says that it ends a line. A
// form turns a carriage return by itself into a newline.
const line_ends: List<Text> = ["\n", "\r\n", "\u{b}", "\u{c}", "\u{85}", "\u{2028}", "\u{2029}"]
const spaces = " \t\u{a0}\u{1680}\u{2000}\u{2001}\u{2002}\u{2003}\u{2004}\u{2005}\u{2006}\u{2007}\u{2008}\u{2009}\u{200a}\u{202f}\u{205f}\u{3000}"

// What one speaker says, after some blank lines. Its numbers choose the white space.
data Turn { has_label: Bool, space: u8, blank_lines: List<u8>, end: u8, is_indented: Bool }

test "no word is printed under another speaker, however the lines are broken" (turns: List<Turn>) {
  var text = "", labels = List<Text>()
  for number, turn in turns {
    space = "{spaces.chars.list()[Int(turn.space) % spaces.char_count()]}"
    first = if turn.has_label { "Kaikōrero{number}:" } else { "Āe" }
    for end in turn.blank_lines { text += line_ends[Int(end) % line_ends.size] }
    if turn.is_indented { text += space }
    text += [first, "kia", "ora"].join(space) + line_ends[Int(turn.end) % line_ends.size]
    labels += [""] + List.filled(2, if turn.has_label { first } else { "" })
  }

  if turns.is_empty() { return }
  var transcript = pasted(text)
  transcript.add_mark(transcript.all(), yes([:home]), today)
  expect lines_of(transcript, :home).map(line => line.words.size) == List.filled(turns.size, 3)
  for at, label in labels {
    expect unicode.trim(quote_from(transcript, extract(at, at + 1), :home).label?.word else "")
      == label
  }
}

import ./handout { quote_from }
import ./helpers { extract, pasted, today, yes }
import ./lines { lines_of }

test "a label is a line's first word that ends in a colon, and is never borrowed" {
  words =
    pasted("\n Pōua: tahi rua\nwhā rima: ono\nTe Rina: whitu\nMoko:\nwaru\n\n Kui:\tiwa").words
  labelled =
    List.filled_by(words.size, at => at).filter_map(at => (at, try label_before(words, at)))
  expect labelled == [(1, 0), (2, 0), (12, 11)]
}

// Each kind of white space that a paste can have, by whether Unicode says that it ends a line. A
// form turns a carriage return by itself into a newline.
const line_ends: List<Text> = ["\n", "\r\n", "\u{b}", "\u{c}", "\u{85}", "\u{2028}", "\u{2029}"]
const spaces = " \t\u{a0}\u{1680}\u{2000}\u{2001}\u{2002}\u{2003}\u{2004}\u{2005}\u{2006}\u{2007}\u{2008}\u{2009}\u{200a}\u{202f}\u{205f}\u{3000}"

// What one speaker says, after some blank lines. Its numbers choose the white space.
data Turn { has_label: Bool, space: u8, blank_lines: List<u8>, end: u8, is_indented: Bool }

test "no word is printed under another speaker, however the lines are broken" (turns: List<Turn>) {
  var text = "", labels = List<Text>()
  for number, turn in turns {
    space = "{spaces.chars.list()[Int(turn.space) % spaces.char_count()]}"
    first = if turn.has_label { "Kaikōrero{number}:" } else { "Āe" }
    for end in turn.blank_lines { text += line_ends[Int(end) % line_ends.size] }
    if turn.is_indented { text += space }
    text += [first, "kia", "ora"].join(space) + line_ends[Int(turn.end) % line_ends.size]
    labels += [""] + List.filled(2, if turn.has_label { first } else { "" })
  }

  if turns.is_empty() { return }
  var transcript = pasted(text)
  transcript.add_mark(transcript.all(), yes([:home]), today)
  expect lines_of(transcript, :home).map(line => line.words.size) == List.filled(turns.size, 3)
  for at, label in labels {
    expect unicode.trim(quote_from(transcript, extract(at, at + 1), :home).label?.word else "")
      == label
  }
}

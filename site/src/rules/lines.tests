import ./helpers { pasted }
import ./labels { label_before }

fn lines_in(text: Str) -> List<Text> {
  lines_of(pasted(text), :home).map(line => line.words.map(word => word.text).join(" "))
}

test "a blank line before the first word doesn't break the first line" {
  expect lines_in("\nKuia: Kia ora\nMoko: Kia ora") == ["Kuia: Kia ora", "Moko: Kia ora"]
}

table Piece | text: Str {
  word      | "kupu"
  colon     | ":"
  space     | " "
  line_end  | "\n"
}

test "the lines are those that were pasted, without the blank ones" (pieces: List<Piece>) {
  text = pieces.map(piece => piece.text).join("") + "ā"
  lines = text.lines().map(line => line.words().list().join(" "))
  expect lines_in(text) == lines.filter(line => not line.is_empty())
}

test "each later word of a line has the label that's shown in italics" (pieces: List<Piece>) {
  transcript = pasted(pieces.map(piece => piece.text).join("") + "ā")
  for line in lines_of(transcript, :home) {
    first = line.words[0]
    for word in line.words {
      expected = if first.is_speaker and word != first { some(first.position) } else { none }
      expect label_before(transcript.words, word.position) == expected
    }
  }
}

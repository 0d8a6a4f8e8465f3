import ./helpers { pasted }

fn lines_in(text: Str) -> List<Text> {
  lines_of(pasted(text), :home).map(line => line.words.map(word => word.text).join(" "))
}

test "a blank line before the first word doesn't break the first line" {
  expect lines_in("\nKuia: Kia ora\nMoko: Kia ora") == ["Kuia: Kia ora", "Moko: Kia ora"]
}

table Piece | text: Str {
  word      | "kupu"
  space     | " "
  line_end  | "\n"
}

test "the lines are those that were pasted, without the blank ones" (pieces: List<Piece>) {
  text = pieces.map(piece => piece.text).join("") + "ā"
  lines = text.lines().map(line => line.words().list().join(" "))
  expect lines_in(text) == lines.filter(line => not line.is_empty())
}

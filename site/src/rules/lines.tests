import ./helpers { counting }

fn lines_in(text: Str) -> List<Text> {
  transcript = Transcript.from_text(counting().details, text) else panic("it has text")
  lines_of(transcript, :home).map(line => line.words.map(word => word.text).join(" "))
}

test "a blank line before the first word doesn't break the first line" {
  expect lines_in("\nKuia: Kia ora\nMoko: Kia ora") == ["Kuia: Kia ora", "Moko: Kia ora"]
}

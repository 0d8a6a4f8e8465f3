import ./helpers { counting, no, pasted, span, today, whole, yes }

const lifting = Lifting { date: today, reason: "The family asked" }

test "nothing is cleared until somebody agrees" (use: Use) {
  var transcript = counting()
  transcript.add_mark(transcript.all(), :phrase("Numbers"), today)
  transcript.add_mark(transcript.all(), :acknowledgment("Thanks"), today)
  expect not transcript.is_cleared(span(0, 1), use)
}

test "agreeing to one use agrees to no other" {
  var transcript = counting()
  transcript.add_mark(transcript.all(), yes([:publication]), today)
  expect Use.all.filter(use => transcript.is_cleared(span(2, 4), use)) == [Use.publication]
}

test "agreements add up, but a single word between them holds the extract" {
  var transcript = counting()
  transcript.add_mark(span(0, 4), yes([:classroom]), today)
  transcript.add_mark(span(5, 10), yes([:classroom]), today)
  expect not transcript.is_cleared(span(2, 8), :classroom)
  transcript.add_mark(span(4, 5), yes([:classroom]), today)
  expect transcript.is_cleared(span(2, 8), :classroom)
}

test "a withdrawal outlasts a later agreement, until it's lifted" {
  var transcript = counting()
  transcript.add_mark(span(3, 5), no([:online]), today)
  transcript.add_mark(transcript.all(), yes([:online, :home]), today)
  expect transcript.consent(3, :online) == :withdrawn
  expect transcript.consent(3, :home) == :agreed and transcript.consent(5, :online) == :agreed
  transcript.lift_mark(0, lifting)
  expect transcript.consent(3, :online) == :agreed
}

test "lifting a withdrawal isn't an agreement" {
  var transcript = counting()
  transcript.add_mark(span(3, 5), no([:online]), today)
  transcript.lift_mark(0, lifting)
  expect transcript.consent(3, :online) == :silent
}

test "only a standing protection widens a selection" {
  var transcript = counting()
  transcript.add_mark(span(0, 9), yes([:online]), today)
  transcript.add_mark(span(2, 6), whole(), today)
  expect transcript.text_of(transcript.widened(span(5, 7))) == "rua toru whā rima ono "
  transcript.lift_mark(1, lifting)
  expect transcript.widened(span(5, 7)) == span(5, 7)
}

// Each row is one letter or space, and the ways that a word processor might write it.
table Sign   | ways: List<Text> {
  short_a    | ["a", "a\u{ad}", "\u{200b}a", "a\u{200e}"]
  long_a     | ["ā", "a\u{304}", "a\u{2060}\u{304}"]
  dotted_a   | ["ä", "a\u{308}"]
  apostrophe | ["'", "‘", "’"]
  quote      | ["\"", "“", "”"]
  space      | [" k", "\n\nk", "\u{a0}k", " \u{200b} k"]
}

fn written(signs: [Sign], way: u8) -> Transcript {
  pasted("k" + signs.map(sign => sign.ways[way % sign.ways.size]).join(""))
}

test "texts are the same words exactly if they read the same" (signs: List<Sign>, a: u8, b: u8) {
  expect written(signs, a).has_same_words(written(signs, b))
  for extra in Sign.all {
    for other in Sign.all {
      is_same = written(signs + [extra], a).has_same_words(written(signs + [other], b))
      expect is_same == (extra == other)
    }
  }
}

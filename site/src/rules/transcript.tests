import json
import unicode
import ./helpers { counting, lifting, no, pasted, reword, span, today, whole, yes }

test "nothing is cleared until somebody agrees" (use: Use) {
  var transcript = counting()
  transcript.add_mark(transcript.all(), :phrase("Numbers"), today)
  transcript.add_mark(transcript.all(), :acknowledgment("Thanks"), today)
  expect not transcript.is_cleared(span(0, 1), use)
}

test "agreeing to one use agrees to no other" {
  var transcript = counting()
  transcript.add_mark(transcript.all(), yes([:publication]), today)
  expect Use.all.filter(use => transcript.is_cleared(span(2, 4), use)) == [Use.publication]
}

test "agreements add up, but a single word between them holds the extract" {
  var transcript = counting()
  transcript.add_mark(span(0, 4), yes([:classroom]), today)
  transcript.add_mark(span(5, 10), yes([:classroom]), today)
  expect not transcript.is_cleared(span(2, 8), :classroom)
  transcript.add_mark(span(4, 5), yes([:classroom]), today)
  expect transcript.is_cleared(span(2, 8), :classroom)
}

test "a withdrawal outlasts a later agreement, until it's lifted" {
  var transcript = counting()
  transcript.add_mark(span(3, 5), no([:online]), today)
  transcript.add_mark(transcript.all(), yes([:online, :home]), today)
  expect transcript.consent(3, :online) == :withdrawn
  expect transcript.consent(3, :home) == :agreed and transcript.consent(5, :online) == :agreed
  transcript.lift_mark(0, lifting)
  expect transcript.consent(3, :online) == :agreed
}

test "lifting a withdrawal isn't an agreement" {
  var transcript = counting()
  transcript.add_mark(span(3, 5), no([:online]), today)
  transcript.lift_mark(0, lifting)
  expect transcript.consent(3, :online) == :silent
}

test "only a standing protection widens a selection" {
  var transcript = counting()
  transcript.add_mark(span(0, 9), yes([:online]), today)
  transcript.add_mark(span(2, 6), whole(), today)
  expect transcript.text_of(transcript.widened(span(5, 7))) == "rua toru whā rima ono "
  transcript.lift_mark(1, lifting)
  expect transcript.widened(span(5, 7)) == span(5, 7)
}

// Each row is one letter or space, and the ways that a word processor might write it.
table Sign   | ways: List<Text> {
  short_a    | ["a", "a\u{ad}", "\u{200b}a", "a\u{200e}"]
  long_a     | ["ā", "a\u{304}", "a\u{2060}\u{304}"]
  dotted_a   | ["ä", "a\u{308}"]
  apostrophe | ["'", "‘", "’"]
  quote      | ["\"", "“", "”"]
  space      | [" k", "\n\nk", "\u{a0}k", " \u{200b} k"]
}

fn written(signs: [Sign], way: u8) -> Transcript {
  pasted("k" + signs.map(sign => sign.ways[way % sign.ways.size]).join(""))
}

test "texts are the same words exactly if they read the same" (signs: List<Sign>, a: u8, b: u8) {
  expect written(signs, a).has_same_words(written(signs, b))
  for extra in Sign.all {
    for other in Sign.all {
      is_same = written(signs + [extra], a).has_same_words(written(signs + [other], b))
      expect is_same == (extra == other)
    }
  }
}

fn words_that_are(consent: Consent, transcript: Transcript, use: Use) -> Text {
  var found = List<Text>()
  for position, word in transcript.words {
    if transcript.consent(position, use) == consent { found.push(unicode.trim(word)) }
  }

  found.join(" ")
}

fn marked_words(transcript: Transcript) -> List<Text> {
  transcript.marks.map(mark => unicode.trim(transcript.text_of(mark.span)))
}

test "a respelling keeps every mark" {
  var transcript = counting()
  for kind in [
    yes([:home]),
    no([:online]),
    whole("Hine"),
    :phrase("3, 4"),
    :acknowledgment("Kia ora"),
  ] {
    transcript.add_mark(span(3, 5), kind, today)
  }

  before = copy transcript.marks
  reword(edit transcript, 2, 5, "Rua, TORU\nwha.")
  expect transcript.words.join("") == "kore tahi Rua, TORU\nwha. rima ono whitu waru iwa"
  expect transcript.marks == before
}

test "a rewording needs agreement afresh, even if it's corrected back" {
  var transcript = counting()
  transcript.add_mark(transcript.all(), yes([:home]), today)
  reword(edit transcript, 6, 7, "e ono")
  reword(edit transcript, 1, 3, "tahirua")
  expect words_that_are(:silent, transcript, :home) == "tahirua e ono"
  reword(edit transcript, 1, 2, "tahi rua")
  expect words_that_are(:silent, transcript, :home) == "tahi rua e ono"
  transcript.add_mark(span(0, 7), yes([:home]), today)
  expect words_that_are(:silent, transcript, :home) == "ono"
}

test "a mark that had a replaced word takes in all the new ones, and any other stays on its own" {
  var transcript = counting()
  for (start, end) in [(0, 2), (1, 3), (3, 4), (3, 6), (4, 6)] {
    transcript.add_mark(
      span(start, end),
      each(no([:home]), whole(), :acknowledgment("Kia ora")),
      today,
    )
  }

  reword(edit transcript, 2, 4, "tekau mā rau")
  expect marked_words(transcript)
    == ["kore tahi", "tahi tekau mā rau", "tekau mā rau", "tekau mā rau whā rima", "whā rima"]
  expect transcript.marks.all(mark => mark.stands())
}

test "a phrase that had a replaced word is lifted, unless it was already" {
  var transcript = counting()
  for start in [0, 1, 2, 3] {
    transcript.add_mark(span(start, start + 2), :phrase("A pair"), today)
  }

  transcript.lift_mark(2, lifting)
  reword(edit transcript, 0, 10, "kore tahi e rua toru whā rima ono whitu waru iwa")
  expect transcript.marks.map(mark => mark.lifted?.reason else "")
    == ["", "Moana corrected its words. Misheard", "The family asked", ""]
}

test "the first text comes back letter for letter, and a history that can't give it isn't read" {
  text = "\n kore  ta\u{304}hi\nrua toru\n"
  var transcript = pasted(text)
  reword(edit transcript, 0, 3, "kore tāhi e rua")
  reword(edit transcript, 2, 5, "erua")
  expect transcript.words.join("") == "\n kore tāhi erua\n"
  saved = json.encode(transcript)
  expect json.decode<Transcript>(saved).first_words().join("") == text
  expect json.try_decode<Transcript>(saved.replace(`"new_words":["erua`, `"new_words":["e ","rua`))
    is none
}

import json
import random
import ./archive { Archive }
import ./handout { Extract }
import ./helpers {
  account, agreed_archive, chosen, correct, counting, extract, lifting, no, pasted, span, today,
  whole, withdrawn_words, yes,
}

// These are the same words by the check for copies, but a hidden character by itself takes a place.
fn respaced(edit rng: random.Rng) -> Transcript {
  gaps: List<Text> = [" ", " ", "\n", " \u{200b} ", " \u{ad}\n\u{200b} "]
  var text = if rng.below(3) == 0 { "\u{200b}\n" } else { "" }
  for word in counting().words { text += word.trim() + gaps[rng.below(gaps.size)] }
  pasted(text)
}

fn span_of_numbers(transcript: Transcript, first: Int, last: Int) -> Span {
  [start, end] = [first, last].map(number => {
    word = counting().words[number].trim()
    transcript.words.find_where(other => other.contains(word)) else panic("it has every word")
  }) else panic("there are two")

  span(start, end + 1)
}

test "a new pasting has just the places that stood withdrawn at any deletion, once each" (
  seed: u32,
) {
  var rng = random.new(seed), archive = Archive(), lost = List<(Int, Int)>()
  for _ in 0..5 {
    transcript = respaced(edit rng)
    id = archive.add_transcript(transcript, today)
    marks = copy archive.transcripts[id].marks
    expect marks.map(mark => mark.span) == lost.map(((a, b)) => span_of_numbers(transcript, a, b))
    for mark in marks {
      expect mark.stands() and mark.kind is :withdrawal(wish) and wish.uses == Use.all
    }

    if not marks.is_empty() { archive.lift_mark(id, rng.below(marks.size), lifting) }
    for _ in 0..rng.below(4) {
      first = rng.below(9)
      (last, is_no, is_lifted) = (first + rng.below(2), rng.below(3) > 0, rng.below(3) == 0)
      place = span_of_numbers(transcript, first, last)
      kind = if is_no { no([:online]) } else { yes([:online]) }
      archive.add_mark(extract(place.start, place.end, transcript: id), kind, today)
      if is_lifted {
        archive.lift_mark(id, archive.transcripts[id].marks.size - 1, lifting)
      }

      if is_no and not is_lifted and not lost.has((first, last)) { lost.push((first, last)) }
    }

    archive.remove_transcript(id)
  }

  other = archive.add_transcript(pasted("mā whero kākāriki pango kōwhai a e i o u"), today)
  expect archive.transcripts[other].marks.is_empty()
}

test "a passage that stood in someone's care comes back withdrawn, with a note that says why" {
  var archive = Archive()
  _ = archive.add_transcript(counting(), today)
  for start in [1, 3, 5] {
    archive.add_mark(extract(start, start + 2), whole("Mere"), today)
  }

  archive.add_mark(extract(1, 3), no([:online]), today)
  archive.lift_mark(1, 2, lifting)
  archive.add_mark(extract(7, 9), whole(), today)
  archive.remove_transcript(1)

  expect withdrawn_words(edit archive, counting().words.join("")) == "tahi rua | toru whā"
  notes = archive.transcripts[2].marks.map(mark => {
    :withdrawal(wish) = mark.kind else panic("only withdrawals come back")
    expect wish.uses == Use.all
    wish.note.cut_text(" in an earlier copy").0
  })

  expect notes
    == ["These words were withdrawn, and in someone’s care,", "These words were in someone’s care"]
  expect not json.encode(archive).contains("Mere")
}

test "in the first edition, a withdrawn word stands for all those that it replaced" {
  var archive = agreed_archive()
  correct(edit archive, 2, 4, "tekau mā rau")
  correct(edit archive, 0, 1, "e kore")
  archive.add_mark(chosen(archive, 4, 5), no([:online]), today)
  archive.add_mark(chosen(archive, 8, 9), no([:online]), today)
  archive.remove_transcript(1)
  saved = json.encode(archive)
  expect not ["tekau", "toru", "Moana", "Misheard"].any(word => saved.contains(word))

  (text, withdrawn) = each(
    ("kore tahi rua toru whā rima ono whitu waru iwa", "rua toru | ono"),
    ("\u{200b} kore tahi rua\ntoru whā rima ono whitu waru iwa", "rua\ntoru | ono"),
    ("e kore tahi tekau mā rau whā rima ono whitu waru iwa", "mā | ono"),
    ("kore tahi tekau mā rau whā rima ono whitu waru iwa", ""),
  )
  expect withdrawn_words(edit archive, text) == withdrawn
}

test "correcting a paste into deleted words withdraws them again, but only once" {
  var archive = Archive()
  _ = archive.add_transcript(counting(), today)
  archive.add_mark(extract(6, 7), no([:online]), today)
  archive.remove_transcript(1)
  expect withdrawn_words(edit archive, "kore tahi rua toru wha rima ono whitu waru iwa") == ""

  archive.correct(extract(4, 5, transcript: 2), "whā", account)
  expect archive.transcripts[2].consent(6, :home) == :withdrawn
  archive.lift_mark(2, 0, lifting)
  for edition, text in ["wha", "whā"] {
    archive.correct(Extract { ..extract(4, 5, transcript: 2), edition: edition + 1 }, text, account)
  }

  expect archive.transcripts[2].marks.map(mark => mark.stands()) == [false]
}

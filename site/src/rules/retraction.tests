import json
import random
import ./archive { Archive }
import ./handout { Extract, extract_from }
import ./helpers {
  account, agreed_archive, chosen, correct, counting, extract, lifting, line, no, pasted,
  restore_anyway, reword, slip, span, today, whole, yes,
}
import ./marks { Use }

// These are the same words by the check for copies, but a hidden character by itself takes a place.
fn respaced(edit rng: random.Rng) -> Transcript {
  gaps: List<Text> = [" ", " ", "\n", " \u{200b} ", " \u{ad}\n\u{200b} "]
  var text = if rng.below(3) == 0 { "\u{200b}\n" } else { "" }
  for word in counting().words { text += word.trim() + gaps[rng.below(gaps.size)] }
  pasted(text)
}

fn place_of(transcript: Transcript, first: Int, last: Int) -> Span {
  [start, end] = [first, last].map(number => {
    word = counting().words[number].trim()
    transcript.words.find_where(other => other.contains(word)) else panic("it has every word")
  }) else panic("there are two")

  span(start, end + 1)
}

test "a new pasting has just the places that stood withdrawn at any deletion, once each" (
  seed: u32,
) {
  var rng = random.new(seed), archive = Archive(), lost = List<(Int, Int)>()
  for _ in 0..5 {
    transcript = respaced(edit rng)
    id = archive.add_transcript(transcript, today)
    marks = copy archive.transcripts[id].marks
    expect marks.map(mark => mark.span) == lost.map(((a, b)) => place_of(transcript, a, b))
    for mark in marks {
      expect mark.stands() and mark.kind is :withdrawal(wish) and wish.uses == Use.all
    }

    if not marks.is_empty() { archive.lift_mark(id, rng.below(marks.size), lifting) }
    for _ in 0..rng.below(4) {
      first = rng.below(9)
      (last, is_no, is_lifted) = (first + rng.below(2), rng.below(3) > 0, rng.below(3) == 0)
      place = place_of(transcript, first, last)
      kind = if is_no { no([:online]) } else { yes([:online]) }
      archive.add_mark(extract(place.start, place.end, transcript: id), kind, today)
      if is_lifted {
        archive.lift_mark(id, archive.transcripts[id].marks.size - 1, lifting)
      }

      if is_no and not is_lifted and not lost.has((first, last)) { lost.push((first, last)) }
    }

    archive.remove_transcript(id)
  }

  other = archive.add_transcript(pasted("mā whero kākāriki pango kōwhai a e i o u"), today)
  expect archive.transcripts[other].marks.is_empty()
}

// The last release saved no `hold` or `visible`, and the one before that no `spelling` either.
fn as_saved_without(archive: Archive, fields: [Str]) -> Archive {
  var text = json.encode(archive)
  for field in fields { text = text.replace("\"{field}\":", "\"unknown {field}\":") }
  json.decode<Archive>(text)
}

fn withdrawn_words(edit archive: Archive, text: Str) -> Text {
  id = archive.add_transcript(pasted(text), today)
  transcript = archive.transcripts[id]
  transcript.marks.map(mark => transcript.text_of(mark.span)).join("| ").trim()
}

test "an older deletion's lifted agreement counts as a withdrawal, and a newer one's doesn't" {
  var archive = Archive()
  _ = archive.add_transcript(pasted("kore tahi rua toru"), today)
  archive.add_mark(extract(1, 3), yes([:online]), today)
  archive.lift_mark(1, 0, lifting)
  archive.remove_transcript(1)
  var older = as_saved_without(archive, ["hold", "visible"])
  var oldest = as_saved_without(archive, ["hold", "visible", "spelling"])
  text = each("kore tahi rua toru", "kore  tahi rua\ntoru\n")
  expect withdrawn_words(edit older, text) == "tahi rua"
  expect withdrawn_words(edit oldest, text) == "tahi rua"
  expect withdrawn_words(edit archive, text) == ""
}

test "an older deletion's withdrawal is still covered if a hidden word has moved it" {
  for (deleted, start, again, withdrawn) in [
    ("kore tahi rua", 1, "\u{200b} kore tahi rua", "kore tahi"),
    ("\u{200b} kore tahi rua", 2, "\u{200b} kore tahi rua\n", "tahi rua"),
    ("\u{200b} kore tahi rua", 3, "kore tahi rua", "rua"),
  ] {
    var archive = Archive()
    _ = archive.add_transcript(pasted(deleted), today)
    archive.add_mark(extract(start, start + 1), no([:online]), today)
    archive.remove_transcript(1)
    archive = as_saved_without(archive, ["hold", "visible"])
    expect withdrawn_words(edit archive, again) == withdrawn
  }
}

test "a passage that stood in someone's care comes back withdrawn, with a note that says why" {
  var archive = Archive()
  _ = archive.add_transcript(counting(), today)
  for start in [1, 3, 5] {
    archive.add_mark(extract(start, start + 2), whole("Mere"), today)
  }

  archive.add_mark(extract(1, 3), no([:online]), today)
  archive.lift_mark(1, 2, lifting)
  archive.add_mark(extract(7, 9), whole(), today)
  archive.remove_transcript(1)

  expect withdrawn_words(edit archive, counting().words.join("")) == "tahi rua | toru whā"
  notes = archive.transcripts[2].marks.map(mark => {
    :withdrawal(wish) = mark.kind else panic("only withdrawals come back")
    expect wish.uses == Use.all
    wish.note.cut_text(" in an earlier copy").0
  })

  expect notes
    == ["These words were withdrawn, and in someone’s care,", "These words were in someone’s care"]
  expect not json.encode(archive).contains("Mere")
}

test "in the first wording, a withdrawn word stands for all those that it replaced" {
  var archive = agreed_archive()
  correct(edit archive, 2, 4, "tekau mā rau")
  correct(edit archive, 0, 1, "e kore")
  archive.add_mark(chosen(archive, 4, 5), no([:online]), today)
  archive.add_mark(chosen(archive, 8, 9), no([:online]), today)
  archive.remove_transcript(1)
  saved = json.encode(archive)
  expect not ["tekau", "toru", "Moana", "Misheard"].any(word => saved.contains(word))

  (text, withdrawn) = each(
    ("kore tahi rua toru whā rima ono whitu waru iwa", "rua toru | ono"),
    ("\u{200b} kore tahi rua\ntoru whā rima ono whitu waru iwa", "rua\ntoru | ono"),
    ("e kore tahi tekau mā rau whā rima ono whitu waru iwa", "mā | ono"),
    ("kore tahi tekau mā rau whā rima ono whitu waru iwa", ""),
  )
  expect withdrawn_words(edit archive, text) == withdrawn
}

test "correcting a paste into deleted words withdraws them again, but only once" {
  var archive = Archive()
  _ = archive.add_transcript(counting(), today)
  archive.add_mark(extract(6, 7), no([:online]), today)
  archive.remove_transcript(1)
  expect withdrawn_words(edit archive, "kore tahi rua toru wha rima ono whitu waru iwa") == ""

  archive.correct(extract(4, 5, transcript: 2), "whā", account)
  expect archive.transcripts[2].consent(6, :home) == :withdrawn
  archive.lift_mark(2, 0, lifting)
  for edition, text in ["wha", "whā"] {
    archive.correct(Extract { ..extract(4, 5, transcript: 2), edition: edition + 1 }, text, account)
  }

  expect archive.transcripts[2].marks.map(mark => mark.stands()) == [false]
}

// Corrects "whā" or "wha" in the only transcript, and returns the passages that stand withdrawn.
fn withdrawn_after(edit archive: Archive, word: Str) -> Text {
  id = archive.transcripts.keys()[0]
  archive.correct(extract_from(id, archive.transcripts[id], span(4, 5)), word, account)
  transcript = archive.transcripts[id]
  withdrawals = transcript.marks_on(transcript.all()).filter(mark => mark.kind is :withdrawal(_))
  withdrawals.map(mark => transcript.text_of(mark.span)).join("| ").trim()
}

// As in an earlier release, the withdrawal gets no stamp.
fn withdraw_and_delete(edit archive: Archive, start: Size, end: Size) {
  id = archive.transcripts.keys()[0]
  archive.add_mark(extract_from(id, archive.transcripts[id], span(start, end)), no(Use.all), today)
  archive.remove_transcript(id)
}

// Pastes the text, and lifts what comes back, as an earlier release would have saved it.
fn paste_and_lift(edit archive: Archive, text: Str) {
  archive.lift_mark(archive.add_transcript(pasted(text), today), 0, lifting)
  archive = as_saved_without(archive, ["stamps"])
}

test "an older lifting is of the one withdrawal that could have come back, and no other" {
  var archive = Archive()
  for (text, start, end) in [(line, each(1, 2), 4), (slip, 2, 4)] {
    _ = archive.add_transcript(pasted(text), today)
    withdraw_and_delete(edit archive, start, end)
  }

  paste_and_lift(edit archive, line)
  expect withdrawn_after(edit archive, "wha") == "rua toru"
  archive.lift_mark(3, 1, lifting)
  expect withdrawn_after(edit archive, "Whā") == "" and withdrawn_after(edit archive, "wha") == ""
}

test "if an older lifting could be of either of two withdrawals, each comes back once" {
  var archive = Archive()
  for text in [line, slip] {
    _ = archive.add_transcript(pasted(text), today)
    withdraw_and_delete(edit archive, 2, 4)
  }

  // An earlier release brought nothing back at this correction.
  paste_and_lift(edit archive, line)
  saved = json.encode(archive)
  var corrected = copy archive.transcripts[3]
  reword(edit corrected, 4, 5, "wha")
  archive =
    json.decode<Archive>(saved.replace(json.encode(archive.transcripts[3]), json.encode(corrected)))

  for at, word in ["whā", "wha"] {
    expect withdrawn_after(edit archive, word) == "rua toru"
    archive.lift_mark(3, at + 1, lifting)
  }

  expect withdrawn_after(edit archive, "whā") == "" and withdrawn_after(edit archive, "wha") == ""
}

test "an older withdrawal is the same one in its transcript's first wording and its last" {
  var archive = Archive()
  _ = archive.add_transcript(pasted(slip), today)
  correct(edit archive, 4, 5, "whā")
  withdraw_and_delete(edit archive, 2, 4)
  paste_and_lift(edit archive, each(slip, line))
  for word in ["Whā", "wha", "whā"] { expect withdrawn_after(edit archive, word) == "" }
}

test "an older withdrawal comes back to another transcript with its number, but not to its own" {
  var archive = Archive(), backup = Archive()
  _ = archive.add_transcript(pasted(line), today)
  withdraw_and_delete(edit archive, 2, 4)

  is_own = each(true, false)
  _ = backup.add_transcript(pasted(if is_own { line } else { slip }), today)
  backup.add_mark(extract(2, 4), no(Use.all), today)
  backup.lift_mark(1, 0, lifting)
  expect restore_anyway(edit archive, backup)
  expect withdrawn_after(edit archive, "Whā") == ""
  expect withdrawn_after(edit archive, "whā") == if is_own { "" } else { "rua toru" }
}

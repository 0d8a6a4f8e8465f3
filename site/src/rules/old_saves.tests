import json
import ./archive { Archive }
import ./handout { extract_from }
import ./helpers {
  account, correct, extract, lifting, line, no, pasted, restore_anyway, reword, slip, span, today,
  withdrawn_words, yes,
}
import ./marks { Use }

// The archive as it would be read if it had been saved before there were such fields.
fn as_saved_without(archive: Archive, fields: [Str]) -> Archive {
  var text = json.encode(archive)
  for field in fields { text = text.replace("\"{field}\":", "\"unknown {field}\":") }
  json.decode<Archive>(text)
}

test "a lifted agreement from before holds counts as a withdrawal, and a later one doesn't" {
  var archive = Archive()
  _ = archive.add_transcript(pasted("kore tahi rua toru"), today)
  archive.add_mark(extract(1, 3), yes([:online]), today)
  archive.lift_mark(1, 0, lifting)
  archive.remove_transcript(1)
  var before_holds = as_saved_without(archive, ["hold", "visible"])
  var before_spellings = as_saved_without(archive, ["hold", "visible", "spelling"])
  text = each("kore tahi rua toru", "kore  tahi rua\ntoru\n")
  expect withdrawn_words(edit before_holds, text) == "tahi rua"
  expect withdrawn_words(edit before_spellings, text) == "tahi rua"
  expect withdrawn_words(edit archive, text) == ""
}

test "a withdrawal from before holds is still covered if a hidden word has moved it" {
  for (deleted, start, again, withdrawn) in [
    ("kore tahi rua", 1, "\u{200b} kore tahi rua", "kore tahi"),
    ("\u{200b} kore tahi rua", 2, "\u{200b} kore tahi rua\n", "tahi rua"),
    ("\u{200b} kore tahi rua", 3, "kore tahi rua", "rua"),
  ] {
    var archive = Archive()
    _ = archive.add_transcript(pasted(deleted), today)
    archive.add_mark(extract(start, start + 1), no([:online]), today)
    archive.remove_transcript(1)
    archive = as_saved_without(archive, ["hold", "visible"])
    expect withdrawn_words(edit archive, again) == withdrawn
  }
}

// Corrects "whā" or "wha" in the only transcript, and returns the passages that stand withdrawn.
fn withdrawn_after(edit archive: Archive, word: Str) -> Text {
  id = archive.transcripts.keys()[0]
  archive.correct(extract_from(id, archive.transcripts[id], span(4, 5)), word, account)
  transcript = archive.transcripts[id]
  withdrawals = transcript.marks_on(transcript.all()).filter(mark => mark.kind is :withdrawal(_))
  withdrawals.map(mark => transcript.text_of(mark.span)).join("| ").trim()
}

// As it was before stamps, the withdrawal gets none.
fn withdraw_and_delete(edit archive: Archive, start: Size, end: Size) {
  id = archive.transcripts.keys()[0]
  archive.add_mark(extract_from(id, archive.transcripts[id], span(start, end)), no(Use.all), today)
  archive.remove_transcript(id)
}

// Pastes the text, and lifts what comes back, as that would have been saved before stamps.
fn paste_and_lift(edit archive: Archive, text: Str) {
  archive.lift_mark(archive.add_transcript(pasted(text), today), 0, lifting)
  archive = as_saved_without(archive, ["stamps"])
}

test "a lifting from before stamps is of the one withdrawal that could have come back, and no other" {
  var archive = Archive()
  for (text, start, end) in [(line, each(1, 2), 4), (slip, 2, 4)] {
    _ = archive.add_transcript(pasted(text), today)
    withdraw_and_delete(edit archive, start, end)
  }

  paste_and_lift(edit archive, line)
  expect withdrawn_after(edit archive, "wha") == "rua toru"
  archive.lift_mark(3, 1, lifting)
  expect withdrawn_after(edit archive, "Whā") == "" and withdrawn_after(edit archive, "wha") == ""
}

test "if such a lifting could be of either of two withdrawals, each comes back once" {
  var archive = Archive()
  for text in [line, slip] {
    _ = archive.add_transcript(pasted(text), today)
    withdraw_and_delete(edit archive, 2, 4)
  }

  // Before stamps, nothing came back at this correction.
  paste_and_lift(edit archive, line)
  saved = json.encode(archive)
  var corrected = copy archive.transcripts[3]
  reword(edit corrected, 4, 5, "wha")
  archive =
    json.decode<Archive>(saved.replace(json.encode(archive.transcripts[3]), json.encode(corrected)))

  for at, word in ["whā", "wha"] {
    expect withdrawn_after(edit archive, word) == "rua toru"
    archive.lift_mark(3, at + 1, lifting)
  }

  expect withdrawn_after(edit archive, "whā") == "" and withdrawn_after(edit archive, "wha") == ""
}

test "an unstamped withdrawal is the same one in its transcript's first edition and its last" {
  var archive = Archive()
  _ = archive.add_transcript(pasted(slip), today)
  correct(edit archive, 4, 5, "whā")
  withdraw_and_delete(edit archive, 2, 4)
  paste_and_lift(edit archive, each(slip, line))
  for word in ["Whā", "wha", "whā"] { expect withdrawn_after(edit archive, word) == "" }
}

test "an unstamped withdrawal comes back to another transcript with its number, but not to its own" {
  var archive = Archive(), backup = Archive()
  _ = archive.add_transcript(pasted(line), today)
  withdraw_and_delete(edit archive, 2, 4)

  is_own = each(true, false)
  _ = backup.add_transcript(pasted(if is_own { line } else { slip }), today)
  backup.add_mark(extract(2, 4), no(Use.all), today)
  backup.lift_mark(1, 0, lifting)
  expect restore_anyway(edit archive, backup)
  expect withdrawn_after(edit archive, "Whā") == ""
  expect withdrawn_after(edit archive, "whā") == if is_own { "" } else { "rua toru" }
}

import ./helpers {
  account, agreed_archive, chosen, correct, dialogue_archive, extract, issue, lifting, no, today,
  whole, yes,
}
import ./transcript { Details }

// Its one handout has words 2 to 5 of the counting, for the classroom.
fn issued() -> Archive {
  var archive = agreed_archive()
  archive.add_mark(extract(0, 3), :acknowledgment("With thanks"), today)
  issue(edit archive, [extract(2, 6)])
  archive
}

fn concerns(archive: Archive) -> List<Concern> { concerns_of(archive, archive.handouts[0]) }

test "a withdrawal matters only if it's of the handout's words, for the handout's use" {
  var archive = issued()
  archive.add_mark(extract(6, 9), no([:classroom]), today)
  archive.add_mark(extract(2, 6), no([:online]), today)
  archive.add_mark(extract(2, 4, transcript: 2), no([:classroom]), today)
  expect concerns(archive).is_empty()
  archive.add_mark(extract(5, 6), no([:classroom]), today)
  expect concerns(archive) == [Concern.withdrawn]
}

test "an agreement that's lifted leaves its handouts without one" {
  var archive = issued()
  archive.lift_mark(1, 0, lifting)
  expect concerns(archive) == [Concern.unagreed]
}

test "a new protection matters only if the handout cuts it" {
  var archive = issued()
  archive.add_mark(extract(2, 6), whole(), today)
  expect concerns(archive).is_empty()
  archive.add_mark(extract(5, 7), whole(), today)
  expect concerns(archive) == [Concern.cut]
}

test "an acknowledgment that's added or dropped puts a handout out of date" {
  var added = issued(), dropped = issued()
  added.add_mark(extract(5, 9), :acknowledgment("And to Mere"), today)
  dropped.lift_mark(1, 1, lifting)
  expect concerns(added) == [Concern.miscredited] and concerns(dropped) == [Concern.miscredited]
}

test "a speaker's new name puts a handout out of date, but a new contact doesn't" {
  var archive = issued()
  archive.set_details(1, Details { ..archive.transcripts[1].details, contact: "Huia" })
  expect concerns(archive).is_empty()
  archive.set_details(1, Details { ..archive.transcripts[1].details, speaker: "A kuia" })
  expect concerns(archive) == [Concern.miscredited]
}

test "a recalled handout stays recalled, even if its words are restored" {
  var archive = issued()
  archive.add_mark(extract(2, 3), no([:classroom]), today)
  expect handouts_to_recall(archive).size == 1
  archive.set_recalled(1, today)
  expect handouts_to_recall(archive).is_empty()
  archive.lift_mark(1, 2, lifting)
  expect status_of(archive, archive.handouts[0]) == :recalled
}

test "a handout needs recall while its place doesn't read as it was printed, spacing aside" {
  var archive = issued()
  printed = copy archive.handouts
  correct(edit archive, 0, 2, "kore e\ntahi")
  correct(edit archive, 3, 5, "rua\n\ntoru")
  expect concerns(archive).is_empty()
  correct(edit archive, 5, 6, "Wha,")
  expect concerns(archive) == [Concern.corrected]
  correct(edit archive, 5, 6, "whā")
  expect concerns(archive).is_empty() and archive.handouts == printed
}

test "a rewording strikes out the printed words that it replaced, until they're agreed again" {
  var archive = issued()
  correct(edit archive, 0, 1, "e kore")
  correct(edit archive, 4, 6, "toruwhā")
  expect concerns(archive) == [Concern.unagreed, :corrected]
  expect unagreed_words(archive, archive.handouts[0].quotes[0], :classroom).keys() == [3, 4]
  correct(edit archive, 4, 5, "toru whā")
  expect concerns(archive) == [Concern.unagreed]
  archive.add_mark(chosen(archive, 4, 6), yes([:classroom]), today)
  expect concerns(archive).is_empty()
}

// Its one handout reads "Kuia: … toru whā", which are words 0, 3 and 4.
fn labelled() -> Archive {
  var archive = dialogue_archive()
  issue(edit archive, [extract(3, 5)])
  archive
}

test "a handout has its label, and not the words that were left out after it" {
  var archive = labelled()
  archive.add_mark(extract(1, 3), no([:classroom]), today)
  correct(edit archive, 1, 2, "e tahi")
  expect concerns(archive).is_empty() and archive.handouts_with(chosen(archive, 1, 4)).is_empty()
  archive.add_mark(chosen(archive, 0, 1), no([:online]), today)
  expect concerns(archive).is_empty() and archive.handouts_with(chosen(archive, 0, 1)).size == 1
  archive.add_mark(chosen(archive, 0, 1), no([:classroom]), today)
  expect concerns(archive) == [Concern.withdrawn]
  expect unagreed_words(archive, archive.handouts[0].quotes[0], :classroom).keys() == [0]
}

test "a handout that was issued without its line's label never needs recall for that" {
  var archive = dialogue_archive(first: 1)
  issue(edit archive, [extract(3, 5)])
  archive.add_mark(extract(0, 1), yes([:classroom]), today)
  expect concerns(archive).is_empty()
  archive.add_mark(extract(0, 1), no([:classroom]), today)
  correct(edit archive, 0, 1, "Koro:")
  expect concerns(archive).is_empty() and archive.handouts_with(chosen(archive, 0, 1)).is_empty()
}

test "a label that's put in someone's care needs their yes" {
  var archive = labelled()
  archive.add_mark(extract(0, 1), whole("Mere"), today)
  expect concerns(archive) == [Concern.unagreed]
}

test "a label cuts a passage unless the extract has the rest of it" {
  var archive = labelled()
  issue(edit archive, [extract(1, 5)])
  archive.add_mark(extract(0, Size(each(2, 5))), whole(), today)
  expect archive.handouts.map(handout => concerns_of(archive, handout)) == [[Concern.cut], []]
}

test "a handout needs recall while its label is spelled another way" {
  var archive = labelled()
  printed = copy archive.handouts
  expect recalls_after(archive, 1, archive.corrected(extract(0, 1), "KUIA:", account)) == printed
  correct(edit archive, 0, 1, "KUIA:")
  expect concerns(archive) == [Concern.corrected]
  expect recalls_after(archive, 1, archive.corrected(chosen(archive, 0, 1), "Kuia", account))
    == printed
  correct(edit archive, 0, 1, "Kuia:")
  expect concerns(archive).is_empty() and archive.handouts == printed
}

test "a label is traced through corrections before it and to it" {
  var archive = dialogue_archive()
  issue(edit archive, [extract(7, 8)])
  correct(edit archive, 1, 2, "e tahi")
  expect concerns(archive).is_empty() and archive.handouts_with(chosen(archive, 5, 6)).is_empty()
  correct(edit archive, 6, 7, "Te Rina:")
  expect concerns(archive) == [Concern.unagreed, :corrected]
  expect archive.handouts_with(chosen(archive, 7, 8)).size == 1
}

test "a handout needs recall while its words are on a line with another label, or with none" {
  for (text, is_flagged) in [
    ("tahi\nMoko: rua", true), ("tahi\nrua", true), ("tahi\nKuia: rua", false),
  ] {
    var archive = labelled()
    warned = recalls_after(archive, 1, archive.corrected(extract(1, 3), text, account))
    correct(edit archive, 1, 3, text)
    expect concerns(archive).has(:corrected) == is_flagged and warned == handouts_to_recall(archive)
  }
}

test "it does when its line is joined to the one before" {
  var archive = dialogue_archive()
  issue(edit archive, [extract(7, 8)])
  correct(edit archive, 4, 6, "whā Moko:")
  expect concerns(archive) == [Concern.corrected]
}

test "a new acknowledgment of its label puts a handout out of date" {
  var archive = labelled()
  archive.add_mark(extract(1, 3), :acknowledgment("Not printed"), today)
  expect concerns(archive).is_empty()
  archive.add_mark(extract(0, 1), :acknowledgment("With thanks"), today)
  expect concerns(archive) == [Concern.miscredited]
}

import ./helpers { agreed_archive, chosen, correct, extract, issue, no, today, whole, yes }
import ./marks { Lifting }
import ./transcript { Details }

const lifting = Lifting { date: today, reason: "The family asked" }

// Its one handout has words 2 to 5 of the counting, for the classroom.
fn issued() -> Archive {
  var archive = agreed_archive()
  archive.add_mark(extract(0, 3), :acknowledgment("With thanks"), today)
  issue(edit archive, [extract(2, 6)])
  archive
}

fn concerns(archive: Archive) -> List<Concern> { concerns_of(archive, archive.handouts[0]) }

test "a withdrawal matters only if it's of the handout's words, for the handout's use" {
  var archive = issued()
  archive.add_mark(extract(6, 9), no([:classroom]), today)
  archive.add_mark(extract(2, 6), no([:online]), today)
  archive.add_mark(extract(2, 4, transcript: 2), no([:classroom]), today)
  expect concerns(archive).is_empty()
  archive.add_mark(extract(5, 6), no([:classroom]), today)
  expect concerns(archive) == [Concern.withdrawn]
}

test "an agreement that's lifted leaves its handouts without one" {
  var archive = issued()
  archive.lift_mark(1, 0, lifting)
  expect concerns(archive) == [Concern.unagreed]
}

test "a new protection matters only if the handout cuts it" {
  var archive = issued()
  archive.add_mark(extract(2, 6), whole(), today)
  expect concerns(archive).is_empty()
  archive.add_mark(extract(5, 7), whole(), today)
  expect concerns(archive) == [Concern.cut]
}

test "an acknowledgment that's added or dropped puts a handout out of date" {
  var added = issued(), dropped = issued()
  added.add_mark(extract(5, 9), :acknowledgment("And to Mere"), today)
  dropped.lift_mark(1, 1, lifting)
  expect concerns(added) == [Concern.miscredited] and concerns(dropped) == [Concern.miscredited]
}

test "a speaker's new name puts a handout out of date, but a new contact doesn't" {
  var archive = issued()
  archive.set_details(1, Details { ..archive.transcripts[1].details, contact: "Huia" })
  expect concerns(archive).is_empty()
  archive.set_details(1, Details { ..archive.transcripts[1].details, speaker: "A kuia" })
  expect concerns(archive) == [Concern.miscredited]
}

test "a recalled handout stays recalled, even if its words are restored" {
  var archive = issued()
  archive.add_mark(extract(2, 3), no([:classroom]), today)
  expect handouts_to_recall(archive).size == 1
  archive.set_recalled(1, today)
  expect handouts_to_recall(archive).is_empty()
  archive.lift_mark(1, 2, lifting)
  expect status_of(archive, archive.handouts[0]) == :recalled
}

test "a handout needs recall while its place doesn't read as it was printed, spacing aside" {
  var archive = issued()
  printed = copy archive.handouts
  correct(edit archive, 0, 2, "kore e\ntahi")
  correct(edit archive, 3, 5, "rua\n\ntoru")
  expect concerns(archive).is_empty()
  correct(edit archive, 5, 6, "Wha,")
  expect concerns(archive) == [Concern.corrected]
  correct(edit archive, 5, 6, "whā")
  expect concerns(archive).is_empty() and archive.handouts == printed
}

test "a rewording strikes out the printed words that it replaced, until they're agreed again" {
  var archive = issued()
  correct(edit archive, 0, 1, "e kore")
  correct(edit archive, 4, 6, "toruwhā")
  expect concerns(archive) == [Concern.unagreed, :corrected]
  expect unagreed_words(archive, archive.handouts[0].quotes[0], :classroom).keys() == [3, 4]
  correct(edit archive, 4, 5, "toru whā")
  expect concerns(archive) == [Concern.unagreed]
  archive.add_mark(chosen(archive, 4, 6), yes([:classroom]), today)
  expect concerns(archive).is_empty()
}

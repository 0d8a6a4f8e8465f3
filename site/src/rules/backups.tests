import json
import ./handout { Extract }
import ./helpers {
  account, agreed_archive, before_labels, chosen, correct, counting, dialogue_archive, extract,
  issue, lifting, no, pasted, restore_anyway, today, whole, yes,
}
import ./marks { Lifting, Use }
import ./review { handouts_to_recall }
import ./samples { sample_archive }
import ./transcript { Details }

// The first release of the page wrote this.
const first_backup: [u8] = embed "golden/first-backup.json"

// The last release that couldn't correct words wrote this, after a deletion.
const before_corrections: [u8] = embed "golden/before-corrections.json"

type Change = withdrawal | lifting | handout | respelling | rewording

test "a later backup may replace an earlier archive, but not the reverse" (change: Change) {
  earlier = agreed_archive()
  var later = agreed_archive()
  match change {
    :withdrawal => later.add_mark(extract(1, 2), no([:online]), today)
    :lifting => later.lift_mark(1, 0, Lifting { date: today, reason: "A mistake" })
    :handout => issue(edit later, [extract(1, 2)])
    :respelling => correct(edit later, 4, 5, "wha")
    :rewording => correct(edit later, 2, 3, "e rua")
  }

  expect may_replace(later, earlier) and may_replace(later, later)
  expect not may_replace(earlier, later)
}

test "two copies that have each gone their own way can't replace each other" {
  var here = agreed_archive(), there = agreed_archive()
  here.add_mark(extract(1, 2), no([:online]), today)
  there.add_mark(extract(3, 4), no([:online]), today)
  expect not may_replace(here, there) and not may_replace(there, here)
}

test "the samples never stand in a backup's way, but a real transcript does" {
  var archive = sample_archive()
  expect may_replace(Archive(), archive)
  _ = archive.add_transcript(counting(), today)
  expect not may_replace(sample_archive(), archive)
}

test "a backup can't reword a lifting" {
  var here = agreed_archive(), there = agreed_archive()
  here.lift_mark(1, 0, lifting)
  there.lift_mark(1, 0, Lifting { date: today, reason: "A mistake" })
  expect not may_replace(there, here)
}

test "a backup can't respell a real transcript, or pass it off as a sample" {
  archive = agreed_archive()
  for (right, wrong) in [("whā", "wha"), (`"is_sample":false`, `"is_sample":true`)] {
    backup = json.decode<Archive>(json.encode(archive).replace(right, wrong))
    expect not may_replace(backup, archive)
  }
}

test "a backup from the first release is still restored, with its wishes" {
  var archive = sample_archive()
  expect restore_anyway(edit archive, json.decode<Archive>(first_backup.utf8_lossy()))
  expect archive.transcripts[1].consent(5, :classroom) == :withdrawn
  expect archive.transcripts[2].consent(0, :classroom) == :silent
  expect archive.handouts.size == 2
  expect handouts_to_recall(archive).map(handout => handout.number) == [1]
}

test "a deleted transcript comes back only from a backup that knows what was taken back" {
  for is_withdrawn in [true, false] {
    var archive = agreed_archive()
    if is_withdrawn {
      archive.add_mark(extract(1, 2), no([:online]), today)
    } else {
      archive.lift_mark(1, 0, lifting)
    }

    recent = copy archive
    archive.remove_transcript(1)
    expect not restore_anyway(edit archive, agreed_archive())
    expect restore_anyway(edit archive, recent)
  }
}

test "restoring an empty backup first doesn't get around a deleted withdrawal" {
  var archive = agreed_archive()
  archive.add_mark(extract(1, 2), no([:online]), today)
  for id in [1, 2] { archive.remove_transcript(id) }
  expect restore_anyway(edit archive, Archive())
  expect not restore_anyway(edit archive, agreed_archive())
}

test "a deleted withdrawal doesn't stand in the way of other words, or of pasting afresh" {
  var here = Archive(), there = Archive()
  _ = here.add_transcript(counting(), today)
  here.add_mark(extract(1, 2), no([:online]), today)
  here.remove_transcript(1)
  details = Details { title: "Greeting", speaker: "Koro", contact: "Wiremu" }
  expect there.add_transcript(
    Transcript.from_text(details, "Kia ora") else panic("it has text"),
    today,
  ) == 1
  expect restore_anyway(edit here, there)

  _ = here.add_transcript(counting(), today)
  expect may_replace(here, here)
}

test "a backup of an earlier pasting can't undo a withdrawal from a later one" {
  var archive = Archive()
  _ = archive.add_transcript(pasted("Kia ora koutou"), today)
  archive.add_mark(extract(0, 3), yes([:online]), today)
  backup = copy archive
  archive.remove_transcript(1)

  id = archive.add_transcript(pasted(each("Kia ora koutou", "Kia ora koutou\n")), today)
  archive.add_mark(extract(1, 2, transcript: id), no([:online]), today)
  archive.remove_transcript(id)
  expect not restore_anyway(edit archive, backup)
}

test "an earlier pasting's lifted or narrower withdrawal doesn't pass for a later one" {
  is_lifted = each(true, false)
  var archive = Archive()
  _ = archive.add_transcript(counting(), today)
  archive.add_mark(extract(1, 3), no(if is_lifted { Use.all } else { [:online] }), today)
  archive.add_mark(extract(0, 10), yes([:classroom]), today)
  if is_lifted { archive.lift_mark(1, 0, lifting) }

  backup = copy archive
  archive.remove_transcript(1)

  id = archive.add_transcript(counting(), today)
  if is_lifted {
    archive.add_mark(extract(1, 3, transcript: id), no(Use.all), today)
  }

  archive.remove_transcript(id)
  expect not restore_anyway(edit archive, backup)
}

test "a retraction from before spellings still binds another pasting" {
  var archive = Archive(), backup = Archive()
  _ = archive.add_transcript(counting(), today)
  archive.add_mark(extract(1, 2), no([:online]), today)
  archive.remove_transcript(1)
  as_it_was_saved = json.encode(archive).replace(`"spelling"`, `"unknown"`)
  for transcript in [pasted("Kia ora"), counting()] { _ = backup.add_transcript(transcript, today) }
  expect not may_replace(backup, json.decode<Archive>(as_it_was_saved))
}

test "a handout's number isn't given out again after a restore" {
  var archive = sample_archive()
  issue(edit archive, [extract(0, 2)])
  expect restore_anyway(edit archive, sample_archive())
  issue(edit archive, [extract(2, 4)])
  expect archive.handouts.last()?.number == 5
}

test "a yes to one rewrite doesn't cover a change that was made while the question was open" {
  backup = agreed_archive()
  var archive = agreed_archive()
  archive.set_details(1, Details { ..counting().details, contact: "Huia" })
  accepted = rewrites_by(backup, archive)
  archive.set_details(1, Details { ..counting().details, contact: "Huia", speaker: "A kuia" })
  expect not restore(edit archive, backup, accepted)
}

test "deleting a transcript doesn't let a backup from before its keeper was named release it" {
  var archive = agreed_archive()
  archive.add_mark(extract(1, 3), whole(keeper: "Mere"), today)
  recent = copy archive
  archive.remove_transcript(1)
  expect not restore_anyway(edit archive, agreed_archive())
  expect restore_anyway(edit archive, recent)
  expect not archive.transcripts[1].is_cleared(extract(1, 3).span, :classroom)
}

test "a backup of an earlier pasting can't put its own keeper in the place of a later one" {
  var archive = Archive()
  _ = archive.add_transcript(counting(), today)
  archive.add_mark(extract(1, 3), whole(keeper: "Hine"), today)
  archive.add_mark(extract(0, 10), yes([:online]), today)
  backup = copy archive
  archive.remove_transcript(1)

  id = archive.add_transcript(counting(), today)
  archive.add_mark(extract(1, 3, transcript: id), whole(keeper: "Mere"), today)
  archive.remove_transcript(id)
  expect not restore_anyway(edit archive, backup)
}

test "near copies that are already kept stay, and a backup that has them is restored" {
  var earlier = Archive(), archive = Archive()
  for text in ["kore tahi rua toru whā rima", "COPY"] {
    _ = earlier.add_transcript(pasted(text), today)
  }

  text = json.encode(earlier).replace(`"COPY"`, `"kore ","tahi ","rua ","toru ","wha ","rima"`)
  expect restore_anyway(edit archive, json.decode<Archive>(text))
  expect archive.transcripts.values().map(transcript => transcript.words.size) == [6, 6]
}

test "a backup that adds corrections is restored, with the marks and handouts that they moved" {
  var archive = agreed_archive()
  archive.add_mark(extract(2, 4), :phrase("two, three"), today)
  issue(edit archive, [extract(3, 7)])
  correct(edit archive, 8, 9, "e waru")
  archive.add_mark(chosen(archive, 3, 5), no([:online]), today)
  var backup = copy archive
  correct(edit backup, 2, 4, "tekau mā rau")
  correct(edit backup, 0, 2, "koretahi")
  expect restore_anyway(edit archive, json.decode<Archive>(json.encode(backup)))
  expect archive == backup
}

test "a backup can't swap a correction for another, or put an agreement after one that it preceded" {
  var here = agreed_archive(), there = agreed_archive()
  correct(edit there, 2, 3, "toru")
  if each(true, false) {
    correct(edit here, 2, 3, "whā")
  } else {
    here.add_mark(extract(0, 10), yes([:home]), today)
    there.add_mark(chosen(there, 0, 10), yes([:home]), today)
  }

  expect not may_replace(there, here)
}

type Later = respelled | reworded | agreed_again | partly_agreed_again

test "after a deletion, an earlier edition is restored only if the rewording holds nothing back" {
  later = each(Later.respelled, :reworded, :agreed_again, :partly_agreed_again)
  var archive = agreed_archive()
  correct(edit archive, 2, 3, if later == :respelled { "Rua" } else { "e rua" })
  if later is :agreed_again | :partly_agreed_again {
    uses: List<Use> = if later == :agreed_again { Use.all } else { [:classroom] }
    archive.add_mark(chosen(archive, 2, 4), yes(uses), today)
  }

  recent = copy archive
  correct(edit archive, 0, 1, "Kore")
  archive.remove_transcript(1)
  expect may_replace(agreed_archive(), archive) == (later is :respelled | :agreed_again)
  expect restore_anyway(edit archive, recent)
}

test "after a deletion, a backup needs the withdrawal, and may have later corrections" {
  var archive = agreed_archive()
  correct(edit archive, 2, 4, "tekau rau")
  correct(edit archive, 2, 4, each("rua toru", "e rua"))
  stale = copy archive
  archive.add_mark(chosen(archive, 3, 4), no([:online]), today)
  var recent = copy archive
  if each(true, false) { correct(edit recent, 3, 5, "ono") }
  archive.remove_transcript(1)
  expect not may_replace(stale, archive)
  expect restore_anyway(edit archive, recent)
}

test "a backup of another pasting can't undo a withdrawal, whichever edition the two share" {
  var archive = Archive(), backup = Archive()
  _ = archive.add_transcript(pasted("kore tahi rua"), today)
  correct(edit archive, 2, 3, "e rua")
  archive.add_mark(chosen(archive, 1, 2), no([:online]), today)
  archive.remove_transcript(1)

  shared = each("kore tahi rua", "kore tahi e rua")
  (first, last) = each((shared, "Kia ora"), ("Kia ora", shared))
  _ = backup.add_transcript(pasted(first), today)
  backup.correct(Extract { transcript: 1, span: backup.transcripts[1].all() }, last, account)
  expect not may_replace(backup, archive)
}

test "an archive from before corrections takes no more room, can be corrected, and holds a keeper's place" {
  var archive = json.decode<Archive>(before_corrections.utf8_lossy())
  expect json.encode(archive).size <= before_corrections.size
  correct(edit archive, 0, 1, "e kore")
  expect archive.handouts_with(chosen(archive, 5, 6)).size == 1
  expect handouts_to_recall(archive).is_empty()
  id = archive.add_transcript(pasted("mā whero kākāriki pango kōwhai"), today)
  expect archive.transcripts[id].marks.map(mark => (mark.span.start, mark.span.end))
    == [(0, 1), (3, 5)]
}

test "a handout from before there were labels is saved just as it was" {
  saved = before_labels.utf8_lossy()
  expect json.encode(json.decode<Archive>(saved)) == saved.trim()
}

test "a backup can't take a real handout's label away, or give it one" {
  var archive = dialogue_archive()
  issue(edit archive, [extract(2, 3)])
  bare = json.decode<Archive>(
    json.encode(archive).replace(`,"label":{"position":0,"word":"Kuia: "}`, "")
  )
  expect not may_replace(bare, archive) and not may_replace(archive, bare)
}

import json
import ./helpers { agreed_archive, counting, extract, issue, no, today }
import ./marks { Lifting }
import ./samples { sample_archive }

type Change = withdrawal | lifting | handout

test "a later backup may replace an earlier archive, but not the reverse" (change: Change) {
  earlier = agreed_archive()
  var later = agreed_archive()
  match change {
    :withdrawal => later.add_mark(extract(1, 2), no([:online]), today)
    :lifting => later.lift_mark(1, 0, Lifting { date: today, reason: "A mistake" })
    :handout => issue(edit later, [extract(1, 2)])
  }

  expect may_replace(later, earlier) and may_replace(later, later)
  expect not may_replace(earlier, later)
}

test "two copies that have each gone their own way can't replace each other" {
  var here = agreed_archive(), there = agreed_archive()
  here.add_mark(extract(1, 2), no([:online]), today)
  there.add_mark(extract(3, 4), no([:online]), today)
  expect not may_replace(here, there) and not may_replace(there, here)
}

test "the samples never stand in a backup's way, but a real transcript does" {
  var archive = sample_archive()
  expect may_replace(Archive(), archive)
  _ = archive.add_transcript(counting())
  expect not may_replace(sample_archive(), archive)
}

test "a backup can't reword a lifting" {
  var here = agreed_archive(), there = agreed_archive()
  here.lift_mark(1, 0, Lifting { date: today, reason: "The family asked" })
  there.lift_mark(1, 0, Lifting { date: today, reason: "A mistake" })
  expect not may_replace(there, here)
}

test "a backup can't respell a real transcript, or pass it off as a sample" {
  archive = agreed_archive()
  for (right, wrong) in [("whā", "wha"), (`"is_sample":false`, `"is_sample":true`)] {
    backup = json.decode<Archive>(json.encode(archive).replace(right, wrong))
    expect not may_replace(backup, archive)
  }
}

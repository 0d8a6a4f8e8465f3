import ./helpers { extract, no, phrased_archive, today, whole, yes }
import ./marks { Lifting }

// How the interview is kept whole, and how many of its phrases must then stay with its last word.
table Keeping          | with_last_word: Int {
  at_once              | 500
  by_a_keeper          | 500
  in_halves            | 250
  in_overlapping_parts | 500
  and_agreed_in_parts  | 500
}

// Work that grows with the phrases times the passage takes minutes here.
test "phrases are listed in seconds, however a long interview is kept whole" {
  set_time_limit(30s)
  keeping = Keeping.all[each(0..Keeping.all.size)]
  var archive = phrased_archive()
  (size, step) = match keeping {
    :in_halves => (6000, 6000)
    :in_overlapping_parts => (61, 60)
    else => (12_000, 12_000)
  }

  for start in 0..12_000 by step {
    kind = whole(if keeping == :by_a_keeper { "Hine" } else { "" })
    archive.add_mark(extract(start, min(start + size, 12_000)), kind, today)
  }

  if keeping == :and_agreed_in_parts {
    archive.lift_mark(1, 0, Lifting { date: today, reason: "They went through it again" })
    for start in 0..12_000 by 60 {
      archive.add_mark(extract(start, start + 60), yes(Use.all), today)
    }
  }

  archive.add_mark(extract(11_999, 12_000), no([:online]), today)
  phrases = phrases_in(archive)
  expect phrases.size == 500 and phrases.all(phrase => phrase.is_in_passage)
  for at, phrase in phrases {
    expect phrase.uses == Use.all.filter(use => use != :online or at < 500 - keeping.with_last_word)
  }
}

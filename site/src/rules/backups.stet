// When a backup may replace the archive. An old one could bring back words that have since been
// withdrawn, or forget a handout that's still out, so it has to have all that's recorded here.
import ./archive { Archive }
import ./marks { Mark, Use, is_agreed }
import ./transcript { Transcript }

pub fn may_replace(backup: Archive, current: Archive) -> Bool {
  claim result == keeps_record(current, backup)

  has_transcripts = current.transcripts.all((id, transcript) => {
    transcript.details.is_sample
      or (backup.transcripts.get(id) is some(later) and is_later_copy(later, transcript))
  })

  has_transcripts and current.handouts.all(handout => {
    handout.is_sample() or backup.handouts.any(other => other.is_same_as(handout))
  })
}

// Every real transcript is still there with its words, marks and liftings, and so is every real
// handout.
pub spec fn keeps_record(earlier: Archive, later: Archive) -> Bool {
  has_transcripts = every id, transcript in earlier.transcripts {
    transcript.details.is_sample
      or (later.transcripts.get(id) is some(kept) and kept.continues(transcript))
  }

  has_transcripts and every handout in earlier.handouts {
    handout.is_sample() or any kept in later.handouts { handout.is_same_as(kept) }
  }
}

// A copy of a transcript from some earlier day can't release a word that's held today, whether it
// has been withdrawn since or its agreement has been lifted.
pub proof fn old_backups_release_nothing(
  backup: Archive,
  current: Archive,
  id: Int,
  word: Int,
  use: Use,
) {
  require backup.transcripts.has(id) and current.transcripts.has(id)
  require not current.transcripts[id].details.is_sample
  require current.transcripts[id].continues(backup.transcripts[id])
  require may_replace(backup, current)

  claim if is_agreed(backup.transcripts[id].marks, word, use) {
    is_agreed(current.transcripts[id].marks, word, use)
  }
}

fn is_later_copy(later: Transcript, earlier: Transcript) -> Bool {
  if later.details.is_sample != earlier.details.is_sample { return false }
  if later.words != earlier.words or later.marks.size < earlier.marks.size { return false }
  for position, mark in earlier.marks {
    if not is_same_or_lifted(later.marks[position], mark) { return false }
  }

  true
}

fn is_same_or_lifted(later: Mark, earlier: Mark) -> Bool {
  later == earlier or Mark { ..later, lifted: none } == earlier
}

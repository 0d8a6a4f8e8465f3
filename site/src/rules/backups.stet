// When a backup may replace the archive. An old one could bring back words that have since been
// withdrawn, or forget a handout that's still out, so it has to have all that's recorded here.
import ./archive { Archive }
import ./marks { Mark }
import ./transcript { Transcript }

pub fn may_replace(backup: Archive, current: Archive) -> Bool {
  // No withdrawal from a real transcript is forgotten.
  claim if result {
    every id, transcript in current.transcripts {
      transcript.details.is_sample or every position in 0..transcript.marks.size {
        backup.transcripts[id].marks[position].kind == transcript.marks[position].kind
          and backup.transcripts[id].marks[position].span == transcript.marks[position].span
      }
    }
  }

  has_transcripts = current.transcripts.all((id, transcript) => {
    transcript.details.is_sample
      or (backup.transcripts.get(id) is some(later) and continues(later, transcript))
  })

  has_transcripts and current.handouts.all(handout => {
    handout.is_sample() or backup.handouts.any(other => other.is_same_as(handout))
  })
}

fn continues(later: Transcript, earlier: Transcript) -> Bool {
  if later.words != earlier.words or later.marks.size < earlier.marks.size { return false }
  for position, mark in earlier.marks {
    if not is_same_or_lifted(later.marks[position], mark) { return false }
  }

  true
}

fn is_same_or_lifted(later: Mark, earlier: Mark) -> Bool {
  later == earlier or Mark { ..later, lifted: none } == earlier
}

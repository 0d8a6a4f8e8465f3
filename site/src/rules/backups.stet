// When a backup may replace the archive. An old one could bring back words that have since been
// withdrawn, or forget a handout that's still out, so it has to have all that's recorded here.
import ./archive { Archive }
import ./correction { Correction }
import ./editions { descends_from, find_origin, followed, words_before }
import ./marks { Mark, is_on_its_words }
import ./stale_copies { copy_keeps_holds, has_hold_if_same_words, original_keeps_hold }
import ./transcript { Details, Transcript }

part backups/specs, backups/proofs

// Details, recalls and deletions leave no history, so only a person can tell whether the backup or
// the archive has them right.
pub type Rewrite =
  | details(here: Details, there: Details)
  | recall(number: Int, is_recalled: Bool)
  | undeletion(title: Text)

// Returns false, and changes nothing, if the backup would forget something, or make a rewrite that
// wasn't accepted.
pub fn restore(edit archive: Archive, backup: Archive, accepted: [Rewrite]) -> Bool {
  spec is_accepted = every rewrite in rewrites_by(backup, old archive) { accepted.has(rewrite) }
  claim result == (may_replace(backup, old archive) and is_accepted)

  // No name, contact or recall changes, and nothing deleted comes back, unless someone was told.
  claim if result { differs_only_by(accepted, old archive, archive) }
  claim if result {
    archive.transcripts == backup.transcripts and archive.handouts == backup.handouts
  } else {
    identical(archive, old archive)
  }

  if not may_replace(backup, archive) { return false }
  if not rewrites_by(backup, archive).all(rewrite => accepted.has(rewrite)) { return false }
  earlier = replace(edit archive, backup)
  archive.inherit_from(earlier)
  true
}

pub fn may_replace(backup: Archive, current: Archive) -> Bool {
  spec keeps_holds = every retraction in current.retractions {
    original_keeps_hold(backup.transcripts, retraction)
  }

  claim result
    == (keeps_record(current, backup) and keeps_holds and has_no_stale_copy(backup, current))
  claim if result { releases_nothing_held(backup, current) }

  has_no_stale_original =
    current.retractions.all(retraction => original_keeps_hold(backup.transcripts, retraction))

  if not (has_no_stale_original and has_no_stale_copy(backup, current)) { return false }
  has_transcripts = current.transcripts.all((id, transcript) => {
    transcript.details.is_sample
      or (backup.transcripts.get(id) is some(later) and is_later_copy(later, transcript))
  })

  // A copy that's both earlier and later has the same marks, apart from their stamps.
  prove if has_transcripts { releases_nothing_held(backup, current) } by {
    if has_transcripts { being_no_earlier_releases_nothing(backup, current) }
  }

  has_transcripts and current.handouts.all(handout => {
    handout.is_sample() or backup.handouts.any(other => other.is_same_as(handout))
  })
}

fn is_later_copy(later: Transcript, earlier: Transcript) -> Bool {
  claim result == later.continues(earlier)

  if later.details.is_sample != earlier.details.is_sample { return false }
  since = later.corrections_since(earlier.edition())
  if later.corrections != earlier.corrections + since { return false }
  if words_before(later.words, since) != earlier.words { return false }
  if later.marks.size < earlier.marks.size { return false }
  for position, mark in earlier.marks {
    kept = later.marks[position]
    if not (is_same_or_lifted(kept, mark) and has_followed(kept, mark, since)) { return false }
  }

  true
}

fn is_same_or_lifted(later: Mark, earlier: Mark) -> Bool {
  (later.kind, later.recorded) == (earlier.kind, earlier.recorded)
    and (earlier.stands() or later.lifted == earlier.lifted)
}

// An agreement from before a rewording can't pass for one that was recorded after it.
fn has_followed(later: Mark, earlier: Mark, corrections: [Correction]) -> Bool {
  claim result == is_on_its_words(later, earlier, corrections)

  if corrections.is_empty() {
    return later.span == earlier.span and later.gaps == earlier.gaps
  }

  place = followed(earlier.span, corrections)
  prove later.span == place
    or any word in [later.span.start, later.span.end - 1, place.start, place.end - 1] {
      later.span.has(word) != descends_from(earlier.span, word, corrections)
    }

  if later.span != place { return false }
  if earlier.kind is not :agreement(_) { return true }
  for word in later.span.start..later.span.end {
    was_covered = find_origin(word, corrections) is some(origin) and earlier.covers(origin)
    if later.covers(word) != was_covered { return false }
  }

  true
}

// Deleted words may have had another id, here or on another computer. But if the backup knows of
// a deletion, words that it has under a new id were pasted afresh, and need new agreement anyway.
fn has_no_stale_copy(backup: Archive, current: Archive) -> Bool {
  claim if result {
    every _, transcript in backup.transcripts {
      every retraction in current.retractions {
        retraction.is_among(backup.retractions) or has_hold_if_same_words(transcript, retraction)
      }
    }
  }

  unknown = current.retractions.filter(retraction => not retraction.is_among(backup.retractions))
  backup.transcripts.all((id, transcript) => copy_keeps_holds(id, transcript, unknown))
}

pub fn rewrites_by(backup: Archive, current: Archive) -> List<Rewrite> {
  claim differs_only_by(result, current, backup)

  var rewrites = List<Rewrite>()
  for id, transcript in backup.transcripts {
    there = transcript.details
    if current.transcripts.get(id) is some(kept) {
      here = kept.details
      if here != there and not here.is_sample { rewrites.push(:details(here, there)) }
    } else if id < current.next_id and not there.is_sample {
      rewrites.push(:undeletion(there.title))
    }
  }

  for there in backup.handouts {
    is_recalled = there.recalled is not none
    is_changed = current.handouts.any(here => {
      here.number == there.number
        and not here.is_sample()
        and (here.recalled is none) == is_recalled
    })

    if is_changed { rewrites.push(:recall(there.number, is_recalled)) }
  }

  rewrites
}

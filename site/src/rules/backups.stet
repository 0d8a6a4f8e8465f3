// When a backup may replace the archive. An old one could bring back words that have since been
// withdrawn, or forget a handout that's still out, so it has to have all that's recorded here.
import ./archive { Archive }
import ./correction { Correction }
import ./editions { descends_from, find_origin, followed, words_before }
import ./marks { Mark, Use, has_said_yes, is_agreed, is_on_its_words }
import ./retraction { honors_all, spelling_checksum_of }
import ./span { Span }
import ./transcript { Details, Transcript }

// Details, recalls and deletions leave no history, so only a person can tell whether the backup or
// the archive has them right.
pub type Rewrite =
  | details(here: Details, there: Details)
  | recall(number: Int, is_recalled: Bool)
  | undeletion(title: Text)

// Returns false, and changes nothing, if the backup would forget something, or make a rewrite that
// wasn't accepted.
pub fn restore(edit archive: Archive, backup: Archive, accepted: [Rewrite]) -> Bool {
  spec is_accepted = every rewrite in rewrites_by(backup, old archive) { accepted.has(rewrite) }
  claim result == (may_replace(backup, old archive) and is_accepted)

  // No name, contact or recall changes, and nothing deleted comes back, unless someone was told.
  claim if result { differs_only_by(accepted, old archive, archive) }
  claim if result {
    archive.transcripts == backup.transcripts and archive.handouts == backup.handouts
  } else {
    identical(archive, old archive)
  }

  if not may_replace(backup, archive) { return false }
  if not rewrites_by(backup, archive).all(rewrite => accepted.has(rewrite)) { return false }
  earlier = replace(edit archive, backup)
  archive.inherit_from(earlier)
  true
}

pub fn rewrites_by(backup: Archive, current: Archive) -> List<Rewrite> {
  claim differs_only_by(result, current, backup)

  var rewrites = List<Rewrite>()
  for id, transcript in backup.transcripts {
    there = transcript.details
    if current.transcripts.get(id) is some(kept) {
      here = kept.details
      if here != there and not here.is_sample { rewrites.push(:details(here, there)) }
    } else if id < current.next_id and not there.is_sample {
      rewrites.push(:undeletion(there.title))
    }
  }

  for there in backup.handouts {
    is_recalled = there.recalled is not none
    is_changed = current.handouts.any(here => {
      here.number == there.number
        and not here.is_sample()
        and (here.recalled is none) == is_recalled
    })

    if is_changed { rewrites.push(:recall(there.number, is_recalled)) }
  }

  rewrites
}

spec fn differs_only_by(rewrites: [Rewrite], earlier: Archive, later: Archive) -> Bool {
  has_transcripts = every id, after in later.transcripts {
    if earlier.transcripts.get(id) is some(before) {
      before.details.is_sample
        or before.details == after.details
        or rewrites.has(:details(before.details, after.details))
    } else {
      after.details.is_sample
        or id >= earlier.next_id
        or rewrites.has(:undeletion(after.details.title))
    }
  }

  has_transcripts and every before in earlier.handouts {
    every after in later.handouts {
      before.number != after.number
        or before.is_sample()
        or (before.recalled is none) == (after.recalled is none)
        or rewrites.has(:recall(after.number, after.recalled is not none))
    }
  }
}

pub fn may_replace(backup: Archive, current: Archive) -> Bool {
  spec is_honored = every retraction in current.retractions {
    retraction.is_honored_by(backup.transcripts)
  }

  claim result
    == (keeps_record(current, backup) and is_honored and has_no_stale_copy(backup, current))
  claim if result { releases_nothing_held(backup, current) }

  if not current.retractions.all(retraction => retraction.is_honored_by(backup.transcripts)) {
    return false
  }

  if not has_no_stale_copy(backup, current) { return false }
  has_transcripts = current.transcripts.all((id, transcript) => {
    transcript.details.is_sample
      or (backup.transcripts.get(id) is some(later) and is_later_copy(later, transcript))
  })

  has_transcripts and current.handouts.all(handout => {
    handout.is_sample() or backup.handouts.any(other => other.is_same_as(handout))
  })
}

// Deleted words may have had another id, here or on another computer. But if the backup knows of
// a deletion, words that it has under a new id were pasted afresh, and need new agreement anyway.
fn has_no_stale_copy(backup: Archive, current: Archive) -> Bool {
  claim if result {
    every _, transcript in backup.transcripts {
      every retraction in current.retractions {
        backup.retractions.has(retraction) or retraction.is_kept_to_by(transcript)
      }
    }
  }

  unknown = current.retractions.filter(retraction => not backup.retractions.has(retraction))
  backup.transcripts.all((id, transcript) => honors_all(id, transcript, unknown))
}

// Every real transcript is still there with its words, corrections, marks and liftings, and so is
// every real handout.
pub spec fn keeps_record(earlier: Archive, later: Archive) -> Bool {
  has_transcripts = every id, transcript in earlier.transcripts {
    transcript.details.is_sample
      or (later.transcripts.get(id) is some(kept) and kept.continues(transcript))
  }

  has_transcripts and every handout in earlier.handouts {
    handout.is_sample() or any kept in later.handouts { handout.is_same_as(kept) }
  }
}

// A copy of a real transcript from some earlier day can't release a word that's held today, whether
// it has been withdrawn since, its agreement has been lifted, it has been put in someone's care, or
// it has been reworded.
spec fn releases_nothing_held(backup: Archive, current: Archive) -> Bool {
  every id, today in current.transcripts {
    if backup.transcripts.get(id) is some(earlier) and today.continues(earlier) {
      today.details.is_sample or agrees_to_no_more(earlier, today)
    }
  }
}

spec fn agrees_to_no_more(earlier: Transcript, today: Transcript) -> Bool {
  since = today.corrections_since(earlier.edition())
  every single: Span, word: Int, use: Use {
    if single.size() == 1
        and is_agreed(earlier.marks, single.start, use)
        and descends_from(single, word, since) {
      is_agreed(today.marks, word, use)
    }
  }
}

// Deleting a transcript first doesn't get around that. This is here only for its claim.
pub fn may_replace_after_deleting(backup: Archive, take current: Archive, id: Int) -> Bool {
  claim if succeeds and result { releases_nothing_held(backup, old current) }

  // Nor does a backup that has the same words under another id, if it's from before the deletion.
  spec is_from_before = every retraction in backup.retractions { retraction.transcript != id }
  claim if succeeds and result and is_from_before {
    if (old current).transcripts.get(id) is some(gone) and not gone.details.is_sample {
      every _, other in backup.transcripts {
        if other.has_same_words(gone) { takes_back_as_much(other, gone) }
      }
    }
  }

  spec before = current.transcripts
  current.remove_transcript(id)
  if not may_replace(backup, current) { return false }
  prove if before.get(id) is some(gone) and backup.transcripts.get(id) is some(earlier) {
    if gone.continues(earlier) and not gone.details.is_sample { takes_back_as_much(earlier, gone) }
  }

  prove if before.get(id) is some(gone) and backup.transcripts.get(id) is some(earlier) {
    if gone.continues(earlier) and not gone.details.is_sample { agrees_to_no_more(earlier, gone) }
  } by {
    if before.get(id) is some(gone) and backup.transcripts.get(id) is some(earlier) {
      holding_as_much_agrees_to_no_more(earlier, gone)
    }
  }

  prove if is_from_before and before.get(id) is some(gone) and not gone.details.is_sample {
    every position, mark in gone.marks {
      if mark.took_words_back() or (mark.stands() and mark.has_keeper()) {
        any retraction in current.retractions {
          not backup.retractions.has(retraction)
            and retraction.spelling == spelling_checksum_of(gone.words)
            and retraction.position == position
            and retraction.span == mark.span
            and (retraction.hold == :keeper) == mark.has_keeper()
        }
      }
    }
  }

  true
}

// Every yes in the earlier copy still stands today, and each of today's keepers is one there too.
proof fn holding_as_much_agrees_to_no_more(earlier: Transcript, today: Transcript) {
  spec holds_as_much = today.continues(earlier) and takes_back_as_much(earlier, today)
  claim if holds_as_much { agrees_to_no_more(earlier, today) }

  if not (today.continues(earlier) and takes_back_as_much(earlier, today)) { return }
  prove every position, mark in earlier.marks {
    if mark.stands() and mark.kind is :agreement(_) { today.marks[position] == mark }
  }

  prove every mark in today.marks {
    if mark.stands() and (mark.has_keeper() or mark.kind is :withdrawal(_)) {
      earlier.marks.has(mark)
    }
  }

  prove every person: Text, word: Int, use: Use {
    if has_said_yes(person, earlier.marks, word, use) {
      has_said_yes(person, today.marks, word, use)
    }
  }
}

// It has each standing withdrawal and keeper's passage in its place, and none of the lifted
// agreements stands.
spec fn takes_back_as_much(other: Transcript, gone: Transcript) -> Bool {
  every position, mark in gone.marks {
    is_no = if mark.lifted is none {
      mark.kind is :withdrawal(_)
    } else {
      mark.kind is :agreement(_)
    }

    is_in_care = mark.lifted is none and mark.kind is :whole(protection) and protection.keeper != ""
    if is_no or is_in_care {
      other.marks.get(position) is some(kept)
        and kept.span == mark.span
        and if is_in_care {
          kept.kind is :whole(theirs) and theirs.keeper != ""
        } else {
          kept.kind is :withdrawal(_) or kept.lifted is not none
        }
    }
  }
}

fn is_later_copy(later: Transcript, earlier: Transcript) -> Bool {
  claim result == later.continues(earlier)

  if later.details.is_sample != earlier.details.is_sample { return false }
  since = later.corrections_since(earlier.edition())
  if later.corrections != earlier.corrections + since { return false }
  if words_before(later.words, since) != earlier.words { return false }
  if later.marks.size < earlier.marks.size { return false }
  for position, mark in earlier.marks {
    kept = later.marks[position]
    if not (is_same_or_lifted(kept, mark) and has_followed(kept, mark, since)) { return false }
  }

  true
}

fn is_same_or_lifted(later: Mark, earlier: Mark) -> Bool {
  (later.kind, later.recorded) == (earlier.kind, earlier.recorded)
    and (earlier.stands() or later.lifted == earlier.lifted)
}

// An agreement from before a rewording can't pass for one that was recorded after it.
fn has_followed(later: Mark, earlier: Mark, corrections: [Correction]) -> Bool {
  claim result == is_on_its_words(later, earlier, corrections)

  if corrections.is_empty() {
    return later.span == earlier.span and later.gaps == earlier.gaps
  }

  if later.span != followed(earlier.span, corrections) { return false }
  if earlier.kind is not :agreement(_) { return true }
  for word in later.span.start..later.span.end {
    was_covered = find_origin(word, corrections) is some(origin) and earlier.covers(origin)
    if later.covers(word) != was_covered { return false }
  }

  true
}

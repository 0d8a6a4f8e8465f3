// What the claims on backups mean. None of this runs.
part of backups

import ../marks { Use, has_held_gap, is_agreed }
import ../span { Span }

// Every real transcript is still there with its words, corrections, marks and liftings, and so is
// every real handout.
pub spec fn keeps_record(earlier: Archive, later: Archive) -> Bool {
  has_transcripts = every id, transcript in earlier.transcripts {
    transcript.details.is_sample
      or (later.transcripts.get(id) is some(kept) and kept.continues(transcript))
  }

  has_transcripts and every handout in earlier.handouts {
    handout.is_sample() or any kept in later.handouts { handout.is_same_as(kept) }
  }
}

spec fn differs_only_by(rewrites: [Rewrite], earlier: Archive, later: Archive) -> Bool {
  has_transcripts = every id, after in later.transcripts {
    if earlier.transcripts.get(id) is some(before) {
      before.details.is_sample
        or before.details == after.details
        or rewrites.has(:details(before.details, after.details))
    } else {
      after.details.is_sample
        or id >= earlier.next_id
        or rewrites.has(:undeletion(after.details.title))
    }
  }

  has_transcripts and every before in earlier.handouts {
    every after in later.handouts {
      before.number != after.number
        or before.is_sample()
        or (before.recalled is none) == (after.recalled is none)
        or rewrites.has(:recall(after.number, after.recalled is not none))
    }
  }
}

// A copy of a real transcript from some earlier day can't release a word that's held today, whether
// it has been withdrawn since, its agreement has been lifted, it has been put in someone's care, or
// it has been reworded.
spec fn releases_nothing_held(backup: Archive, current: Archive) -> Bool {
  every id, today in current.transcripts {
    if backup.transcripts.get(id) is some(earlier) and today.continues(earlier) {
      today.details.is_sample or agrees_to_no_more(earlier, today)
    }
  }
}

spec fn agrees_to_no_more(earlier: Transcript, today: Transcript) -> Bool {
  since = today.corrections_since(earlier.edition())
  every single: Span, word: Int, use: Use {
    if single.size() == 1
        and is_agreed(earlier.marks, single.start, use)
        and descends_from(single, word, since) {
      is_agreed(today.marks, word, use)
    }
  }
}

// It has each mark that holds words back, and each rewording if any of those does.
spec fn holds_as_much(earlier: Transcript, today: Transcript) -> Bool {
  has_marks = every position, mark in today.marks { holds_as(earlier, position, mark) }
  has_marks and every correction in today.corrections_since(earlier.edition()) {
    correction.rewording is none or not has_held_gap(today.marks)
  }
}

// It has each standing withdrawal and keeper's passage in its place, and none of the lifted
// agreements stands.
spec fn takes_back_as_much(other: Transcript, gone: Transcript) -> Bool {
  every position, mark in gone.marks {
    if is_no(mark) or is_care(mark) {
      holds_as(other, position, mark) and other.marks[position].span == mark.span
    }
  }
}

spec fn holds_as(other: Transcript, position: Int, mark: Mark) -> Bool {
  if not (is_no(mark) or is_care(mark)) { return true }
  kept = other.marks.get(position) else return false
  if is_care(mark) {
    kept.kind is :whole(theirs) and theirs.keeper != ""
  } else {
    kept.kind is :withdrawal(_) or kept.lifted is not none
  }
}

spec fn is_no(mark: Mark) -> Bool {
  if mark.lifted is none { mark.kind is :withdrawal(_) } else { mark.kind is :agreement(_) }
}

spec fn is_care(mark: Mark) -> Bool {
  mark.lifted is none and mark.kind is :whole(protection) and protection.keeper != ""
}

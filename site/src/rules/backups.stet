// When a backup may replace the archive. An old one could bring back words that have since been
// withdrawn, or forget a handout that's still out, so it has to have all that's recorded here.
import ./archive { Archive }
import ./correction { Correction }
import ./editions {
  descends_from, descends_from_its_origin, descends_from_more, find_origin, followed, origin_of,
  undone_in_turn, words_before,
}
import ./marks {
  Mark, Use, has_held_gap, has_said_yes, is_agreed, is_covered, is_on_its_words, keeps_history,
}
import ./retraction {
  Checksums, Retraction, checksums_of, has_hold, records_each_hold, records_rewordings,
}
import ./span { Span }
import ./stale_copies {
  copy_keeps_holds, has_hold_if_same_words, has_hold_in_first_or_last, original_keeps_hold,
}
import ./transcript { Details, Transcript }

// Details, recalls and deletions leave no history, so only a person can tell whether the backup or
// the archive has them right.
pub type Rewrite =
  | details(here: Details, there: Details)
  | recall(number: Int, is_recalled: Bool)
  | undeletion(title: Text)

// Returns false, and changes nothing, if the backup would forget something, or make a rewrite that
// wasn't accepted.
pub fn restore(edit archive: Archive, backup: Archive, accepted: [Rewrite]) -> Bool {
  spec is_accepted = every rewrite in rewrites_by(backup, old archive) { accepted.has(rewrite) }
  claim result == (may_replace(backup, old archive) and is_accepted)

  // No name, contact or recall changes, and nothing deleted comes back, unless someone was told.
  claim if result { differs_only_by(accepted, old archive, archive) }
  claim if result {
    archive.transcripts == backup.transcripts and archive.handouts == backup.handouts
  } else {
    identical(archive, old archive)
  }

  if not may_replace(backup, archive) { return false }
  if not rewrites_by(backup, archive).all(rewrite => accepted.has(rewrite)) { return false }
  earlier = replace(edit archive, backup)
  archive.inherit_from(earlier)
  true
}

pub fn rewrites_by(backup: Archive, current: Archive) -> List<Rewrite> {
  claim differs_only_by(result, current, backup)

  var rewrites = List<Rewrite>()
  for id, transcript in backup.transcripts {
    there = transcript.details
    if current.transcripts.get(id) is some(kept) {
      here = kept.details
      if here != there and not here.is_sample { rewrites.push(:details(here, there)) }
    } else if id < current.next_id and not there.is_sample {
      rewrites.push(:undeletion(there.title))
    }
  }

  for there in backup.handouts {
    is_recalled = there.recalled is not none
    is_changed = current.handouts.any(here => {
      here.number == there.number
        and not here.is_sample()
        and (here.recalled is none) == is_recalled
    })

    if is_changed { rewrites.push(:recall(there.number, is_recalled)) }
  }

  rewrites
}

spec fn differs_only_by(rewrites: [Rewrite], earlier: Archive, later: Archive) -> Bool {
  has_transcripts = every id, after in later.transcripts {
    if earlier.transcripts.get(id) is some(before) {
      before.details.is_sample
        or before.details == after.details
        or rewrites.has(:details(before.details, after.details))
    } else {
      after.details.is_sample
        or id >= earlier.next_id
        or rewrites.has(:undeletion(after.details.title))
    }
  }

  has_transcripts and every before in earlier.handouts {
    every after in later.handouts {
      before.number != after.number
        or before.is_sample()
        or (before.recalled is none) == (after.recalled is none)
        or rewrites.has(:recall(after.number, after.recalled is not none))
    }
  }
}

pub fn may_replace(backup: Archive, current: Archive) -> Bool {
  spec keeps_holds = every retraction in current.retractions {
    original_keeps_hold(backup.transcripts, retraction)
  }

  claim result
    == (keeps_record(current, backup) and keeps_holds and has_no_stale_copy(backup, current))
  claim if result { releases_nothing_held(backup, current) }

  if not current.retractions.all(
    retraction => original_keeps_hold(backup.transcripts, retraction)
  ) {
    return false
  }

  if not has_no_stale_copy(backup, current) { return false }
  has_transcripts = current.transcripts.all((id, transcript) => {
    transcript.details.is_sample
      or (backup.transcripts.get(id) is some(later) and is_later_copy(later, transcript))
  })

  // A copy that's both earlier and later has the same marks, apart from their stamps.
  prove if has_transcripts { releases_nothing_held(backup, current) } by {
    if has_transcripts { being_no_earlier_releases_nothing(backup, current) }
  }

  has_transcripts and current.handouts.all(handout => {
    handout.is_sample() or backup.handouts.any(other => other.is_same_as(handout))
  })
}

proof fn being_no_earlier_releases_nothing(backup: Archive, current: Archive) {
  require every id, today in current.transcripts {
    today.details.is_sample or (backup.transcripts.get(id) is some(kept) and kept.continues(today))
  }

  claim releases_nothing_held(backup, current)

  prove every id, today in current.transcripts {
    if backup.transcripts.get(id) is some(earlier) and today.continues(earlier) {
      today.details.is_sample or agrees_to_no_more(earlier, today)
    }
  } by {
    if backup.transcripts.get(id) is some(earlier)
        and today.continues(earlier)
        and not today.details.is_sample {
      holding_as_much_agrees_to_no_more(earlier, today)
    }
  }
}

// Deleted words may have had another id, here or on another computer. But if the backup knows of
// a deletion, words that it has under a new id were pasted afresh, and need new agreement anyway.
fn has_no_stale_copy(backup: Archive, current: Archive) -> Bool {
  claim if result {
    every _, transcript in backup.transcripts {
      every retraction in current.retractions {
        retraction.is_among(backup.retractions) or has_hold_if_same_words(transcript, retraction)
      }
    }
  }

  unknown = current.retractions.filter(retraction => not retraction.is_among(backup.retractions))
  backup.transcripts.all((id, transcript) => copy_keeps_holds(id, transcript, unknown))
}

// Every real transcript is still there with its words, corrections, marks and liftings, and so is
// every real handout.
pub spec fn keeps_record(earlier: Archive, later: Archive) -> Bool {
  has_transcripts = every id, transcript in earlier.transcripts {
    transcript.details.is_sample
      or (later.transcripts.get(id) is some(kept) and kept.continues(transcript))
  }

  has_transcripts and every handout in earlier.handouts {
    handout.is_sample() or any kept in later.handouts { handout.is_same_as(kept) }
  }
}

// A copy of a real transcript from some earlier day can't release a word that's held today, whether
// it has been withdrawn since, its agreement has been lifted, it has been put in someone's care, or
// it has been reworded.
spec fn releases_nothing_held(backup: Archive, current: Archive) -> Bool {
  every id, today in current.transcripts {
    if backup.transcripts.get(id) is some(earlier) and today.continues(earlier) {
      today.details.is_sample or agrees_to_no_more(earlier, today)
    }
  }
}

spec fn agrees_to_no_more(earlier: Transcript, today: Transcript) -> Bool {
  since = today.corrections_since(earlier.edition())
  every single: Span, word: Int, use: Use {
    if single.size() == 1
        and is_agreed(earlier.marks, single.start, use)
        and descends_from(single, word, since) {
      is_agreed(today.marks, word, use)
    }
  }
}

// Deleting a transcript first doesn't get around that. This is here only for its claim.
pub fn may_replace_after_deleting(backup: Archive, take current: Archive, id: Int) -> Bool {
  claim if succeeds and result { releases_nothing_held(backup, old current) }

  // Nor does a backup that has the same words under another id, if it's from before the deletion.
  spec is_from_before = every retraction in backup.retractions { retraction.transcript != id }
  claim if succeeds and result and is_from_before {
    if (old current).transcripts.get(id) is some(gone) and not gone.details.is_sample {
      every _, other in backup.transcripts {
        if other.has_same_words(gone) { takes_back_as_much(other, gone) }
      }
    }
  }

  before = copy current.transcripts
  current.remove_transcript(id)
  if not may_replace(backup, current) { return false }
  gone = before.get(id) else return true
  if gone.details.is_sample { return true }

  // Working these out tells the proof that they exist.
  (first, last) = (checksums_of(gone.first_words()), checksums_of(gone.words))
  spec retractions = current.retractions
  if backup.transcripts.get(id) is some(earlier) and is_later_copy(gone, earlier) {
    theirs = checksums_of(earlier.first_words())
    proof undone_in_turn(gone.words, earlier.corrections, gone.corrections_since(earlier.edition()))
    prove theirs == first
    proof having_each_hold_holds_as_much(retractions, id, earlier, gone, first)
    proof holding_as_much_agrees_to_no_more(earlier, gone)
  }

  prove every _, other in backup.transcripts {
    every retraction in retractions {
      if is_from_before
          and other.has_same_words(gone)
          and retraction.transcript == id
          and retraction.spelling == last.spelling {
        has_hold_in_first_or_last(other, retraction)
      }
    }
  }

  prove every _, other in backup.transcripts {
    if is_from_before and other.has_same_words(gone) { takes_back_as_much(other, gone) }
  } by {
    if is_from_before and other.has_same_words(gone) {
      having_each_in_place_takes_back_as_much(retractions, id, other, gone, last)
    }
  }

  true
}

proof fn having_each_hold_holds_as_much(
  retractions: [Retraction],
  id: Int,
  earlier: Transcript,
  gone: Transcript,
  first: Checksums,
) {
  require gone.continues(earlier)
  require records_each_hold(retractions, id, gone, :first, first)
    and records_rewordings(retractions, id, gone, first)
  require every retraction in retractions {
    if retraction.transcript == id
        and retraction.counted_in != :last
        and retraction.checksum == first.exact {
      has_hold(earlier, retraction)
    }
  }

  claim holds_as_much(earlier, gone)
}

proof fn having_each_in_place_takes_back_as_much(
  retractions: [Retraction],
  id: Int,
  other: Transcript,
  gone: Transcript,
  last: Checksums,
) {
  require records_each_hold(retractions, id, gone, :last, last)
  require every retraction in retractions {
    if retraction.transcript == id and retraction.spelling == last.spelling {
      has_hold_in_first_or_last(other, retraction)
    }
  }

  claim takes_back_as_much(other, gone)
}

proof fn holding_as_much_agrees_to_no_more(earlier: Transcript, today: Transcript) {
  require today.continues(earlier) and holds_as_much(earlier, today)
  claim agrees_to_no_more(earlier, today)

  since = today.corrections_since(earlier.edition())
  prove every single: Span, word: Int, use: Use {
    if single.size() == 1
        and is_agreed(earlier.marks, single.start, use)
        and descends_from(single, word, since) {
      is_agreed(today.marks, word, use)
    }
  } by {
    descends_from_its_origin(word, since)
    if origin_of(word, since) is none {
      stays_agreed_if_reworded(earlier, today, single, word, use)
    } else {
      stays_agreed(earlier, today, single.start, word, use)
    }
  }
}

// Every yes in the earlier copy still stands today, and each of today's keepers is one there too.
proof fn stays_agreed(earlier: Transcript, today: Transcript, origin: Int, word: Int, use: Use) {
  spec since = today.corrections_since(earlier.edition())

  require keeps_history(earlier.marks, today.marks, since) and origin_of(word, since) == origin
  require every position, mark in today.marks { holds_as(earlier, position, mark) }

  claim if is_agreed(earlier.marks, origin, use) { is_agreed(today.marks, word, use) }

  descends_from_its_origin(word, since)

  prove every position, mark in earlier.marks {
    if mark.stands() and mark.kind is :agreement(_) and is_covered(mark, origin) {
      kept = today.marks[position]
      kept.stands() and kept.kind == mark.kind and is_covered(kept, word)
    }
  }

  prove every position, mark in today.marks {
    if mark.stands()
        and (mark.has_keeper() or mark.kind is :withdrawal(_))
        and mark.span.has(word) {
      earlier.marks.get(position) is some(had)
        and had.stands()
        and had.kind == mark.kind
        and had.span.has(origin)
    }
  }
}

// The word is in a gap of the yes that it had, and no such word is held.
proof fn stays_agreed_if_reworded(
  earlier: Transcript,
  today: Transcript,
  single: Span,
  word: Int,
  use: Use,
) {
  spec since = today.corrections_since(earlier.edition())

  require keeps_history(earlier.marks, today.marks, since) and origin_of(word, since) is none
  require single.size() == 1
    and descends_from(single, word, since)
    and not has_held_gap(today.marks)
  require every position, mark in today.marks { holds_as(earlier, position, mark) }
  require is_agreed(earlier.marks, single.start, use)

  claim is_agreed(today.marks, word, use)

  prove any mark in earlier.marks { mark.agrees_to(single.start, use) }
  prove every position, mark in earlier.marks {
    if mark.agrees_to(single.start, use) { is_agreed(today.marks, word, use) }
  } by {
    descends_from_more(single, mark.span, word, since)
    kept = today.marks[position]
    prove kept.stands() and kept.span.has(word) and not is_covered(kept, word)
  }
}

// It has each mark that holds words back, and each rewording if any of those does.
spec fn holds_as_much(earlier: Transcript, today: Transcript) -> Bool {
  has_marks = every position, mark in today.marks { holds_as(earlier, position, mark) }
  has_marks and every correction in today.corrections_since(earlier.edition()) {
    correction.rewording is none or not has_held_gap(today.marks)
  }
}

// It has each standing withdrawal and keeper's passage in its place, and none of the lifted
// agreements stands.
spec fn takes_back_as_much(other: Transcript, gone: Transcript) -> Bool {
  every position, mark in gone.marks {
    if is_no(mark) or is_care(mark) {
      holds_as(other, position, mark) and other.marks[position].span == mark.span
    }
  }
}

spec fn holds_as(other: Transcript, position: Int, mark: Mark) -> Bool {
  if not (is_no(mark) or is_care(mark)) { return true }
  kept = other.marks.get(position) else return false
  if is_care(mark) {
    kept.kind is :whole(theirs) and theirs.keeper != ""
  } else {
    kept.kind is :withdrawal(_) or kept.lifted is not none
  }
}

spec fn is_no(mark: Mark) -> Bool {
  if mark.lifted is none { mark.kind is :withdrawal(_) } else { mark.kind is :agreement(_) }
}

spec fn is_care(mark: Mark) -> Bool {
  mark.lifted is none and mark.kind is :whole(protection) and protection.keeper != ""
}

fn is_later_copy(later: Transcript, earlier: Transcript) -> Bool {
  claim result == later.continues(earlier)

  if later.details.is_sample != earlier.details.is_sample { return false }
  since = later.corrections_since(earlier.edition())
  if later.corrections != earlier.corrections + since { return false }
  if words_before(later.words, since) != earlier.words { return false }
  if later.marks.size < earlier.marks.size { return false }
  for position, mark in earlier.marks {
    kept = later.marks[position]
    if not (is_same_or_lifted(kept, mark) and has_followed(kept, mark, since)) { return false }
  }

  true
}

fn is_same_or_lifted(later: Mark, earlier: Mark) -> Bool {
  (later.kind, later.recorded) == (earlier.kind, earlier.recorded)
    and (earlier.stands() or later.lifted == earlier.lifted)
}

// An agreement from before a rewording can't pass for one that was recorded after it.
fn has_followed(later: Mark, earlier: Mark, corrections: [Correction]) -> Bool {
  claim result == is_on_its_words(later, earlier, corrections)

  if corrections.is_empty() {
    return later.span == earlier.span and later.gaps == earlier.gaps
  }

  place = followed(earlier.span, corrections)
  prove later.span == place
    or any word in [later.span.start, later.span.end - 1, place.start, place.end - 1] {
      later.span.has(word) != descends_from(earlier.span, word, corrections)
    }

  if later.span != place { return false }
  if earlier.kind is not :agreement(_) { return true }
  for word in later.span.start..later.span.end {
    was_covered = find_origin(word, corrections) is some(origin) and earlier.covers(origin)
    if later.covers(word) != was_covered { return false }
  }

  true
}

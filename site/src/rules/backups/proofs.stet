// The lemmas behind the claims on backups. The page calls none of this, and
// `may_replace_after_deleting` is here for its claims, as archive/proofs.stet explains.
part of backups

import ../editions { descends_from_its_origin, descends_from_more, origin_of, undone_in_turn }
import ../marks { is_covered, keeps_history }
import ../retraction {
  Checksums, Retraction, checksums_of, has_hold, records_each_hold, records_rewordings,
}
import ../stale_copies { has_hold_in_first_or_last }

// Deleting a transcript first doesn't let an earlier copy of it release a word that was held.
pub fn may_replace_after_deleting(backup: Archive, take current: Archive, id: Int) -> Bool {
  claim if succeeds and result { releases_nothing_held(backup, old current) }

  // Nor does a backup that has the same words under another id, if it's from before the deletion.
  spec is_from_before = every retraction in backup.retractions { retraction.transcript != id }
  claim if succeeds and result and is_from_before {
    if (old current).transcripts.get(id) is some(gone) and not gone.details.is_sample {
      every _, other in backup.transcripts {
        if other.has_same_words(gone) { takes_back_as_much(other, gone) }
      }
    }
  }

  before = copy current.transcripts
  current.remove_transcript(id)
  if not may_replace(backup, current) { return false }
  gone = before.get(id) else return true
  if gone.details.is_sample { return true }

  // These and `theirs` have to be code, and not `spec`, as in `paste_after_deleting`.
  (first, last) = (checksums_of(gone.first_words()), checksums_of(gone.words))
  spec retractions = current.retractions
  if backup.transcripts.get(id) is some(earlier) and is_later_copy(gone, earlier) {
    theirs = checksums_of(earlier.first_words())
    proof undone_in_turn(gone.words, earlier.corrections, gone.corrections_since(earlier.edition()))
    prove theirs == first
    proof having_each_hold_holds_as_much(retractions, id, earlier, gone, first)
    proof holding_as_much_agrees_to_no_more(earlier, gone)
  }

  prove every _, other in backup.transcripts {
    every retraction in retractions {
      if is_from_before
          and other.has_same_words(gone)
          and retraction.transcript == id
          and retraction.spelling == last.spelling {
        has_hold_in_first_or_last(other, retraction)
      }
    }
  }

  prove every _, other in backup.transcripts {
    if is_from_before and other.has_same_words(gone) { takes_back_as_much(other, gone) }
  } by {
    if is_from_before and other.has_same_words(gone) {
      having_each_in_place_takes_back_as_much(retractions, id, other, gone, last)
    }
  }

  true
}

proof fn being_no_earlier_releases_nothing(backup: Archive, current: Archive) {
  require every id, today in current.transcripts {
    today.details.is_sample or (backup.transcripts.get(id) is some(kept) and kept.continues(today))
  }

  claim releases_nothing_held(backup, current)

  prove every id, today in current.transcripts {
    if backup.transcripts.get(id) is some(earlier) and today.continues(earlier) {
      today.details.is_sample or agrees_to_no_more(earlier, today)
    }
  } by {
    if backup.transcripts.get(id) is some(earlier)
        and today.continues(earlier)
        and not today.details.is_sample {
      holding_as_much_agrees_to_no_more(earlier, today)
    }
  }
}

proof fn having_each_hold_holds_as_much(
  retractions: [Retraction],
  id: Int,
  earlier: Transcript,
  gone: Transcript,
  first: Checksums,
) {
  require gone.continues(earlier)
  require records_each_hold(retractions, id, gone, :first, first)
    and records_rewordings(retractions, id, gone, first)
  require every retraction in retractions {
    if retraction.transcript == id
        and retraction.counted_in != :last
        and retraction.checksum == first.exact {
      has_hold(earlier, retraction)
    }
  }

  claim holds_as_much(earlier, gone)
}

proof fn having_each_in_place_takes_back_as_much(
  retractions: [Retraction],
  id: Int,
  other: Transcript,
  gone: Transcript,
  last: Checksums,
) {
  require records_each_hold(retractions, id, gone, :last, last)
  require every retraction in retractions {
    if retraction.transcript == id and retraction.spelling == last.spelling {
      has_hold_in_first_or_last(other, retraction)
    }
  }

  claim takes_back_as_much(other, gone)
}

proof fn holding_as_much_agrees_to_no_more(earlier: Transcript, today: Transcript) {
  require today.continues(earlier) and holds_as_much(earlier, today)
  claim agrees_to_no_more(earlier, today)

  since = today.corrections_since(earlier.edition())
  prove every single: Span, word: Int, use: Use {
    if single.size() == 1
        and is_agreed(earlier.marks, single.start, use)
        and descends_from(single, word, since) {
      is_agreed(today.marks, word, use)
    }
  } by {
    descends_from_its_origin(word, since)
    if origin_of(word, since) is none {
      stays_agreed_if_reworded(earlier, today, single, word, use)
    } else {
      stays_agreed(earlier, today, single.start, word, use)
    }
  }
}

// Every yes in the earlier copy still stands today, and each of today's keepers is one there too.
proof fn stays_agreed(earlier: Transcript, today: Transcript, origin: Int, word: Int, use: Use) {
  spec since = today.corrections_since(earlier.edition())

  require keeps_history(earlier.marks, today.marks, since) and origin_of(word, since) == origin
  require every position, mark in today.marks { holds_as(earlier, position, mark) }

  claim if is_agreed(earlier.marks, origin, use) { is_agreed(today.marks, word, use) }

  descends_from_its_origin(word, since)

  prove every position, mark in earlier.marks {
    if mark.stands() and mark.kind is :agreement(_) and is_covered(mark, origin) {
      kept = today.marks[position]
      kept.stands() and kept.kind == mark.kind and is_covered(kept, word)
    }
  }

  prove every position, mark in today.marks {
    if mark.stands()
        and (mark.has_keeper() or mark.kind is :withdrawal(_))
        and mark.span.has(word) {
      earlier.marks.get(position) is some(had)
        and had.stands()
        and had.kind == mark.kind
        and had.span.has(origin)
    }
  }
}

// The word is in a gap of the yes that it had, and no such word is held.
proof fn stays_agreed_if_reworded(
  earlier: Transcript,
  today: Transcript,
  single: Span,
  word: Int,
  use: Use,
) {
  spec since = today.corrections_since(earlier.edition())

  require keeps_history(earlier.marks, today.marks, since) and origin_of(word, since) is none
  require single.size() == 1
    and descends_from(single, word, since)
    and not has_held_gap(today.marks)
  require every position, mark in today.marks { holds_as(earlier, position, mark) }
  require is_agreed(earlier.marks, single.start, use)

  claim is_agreed(today.marks, word, use)

  prove any mark in earlier.marks { mark.agrees_to(single.start, use) }
  prove every position, mark in earlier.marks {
    if mark.agrees_to(single.start, use) { is_agreed(today.marks, word, use) }
  } by {
    descends_from_more(single, mark.span, word, since)
    kept = today.marks[position]
    prove kept.stands() and kept.span.has(word) and not is_covered(kept, word)
  }
}

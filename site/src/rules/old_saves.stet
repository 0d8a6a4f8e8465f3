// Allowances for deletions that were saved before a retraction had all of today's fields. The
// fields came in three steps, and saved data is named here by the first that it lacks.
//
// - Before spellings, a retraction had only the checksum of the exact text.
// - Before holds, it didn't say how its mark held words back, or count the visible words. Only
//   withdrawals and lifted agreements were kept.
// - Before stamps, neither it nor a mark had a stamp.
import ./marks { Mark, Stamp }
import ./retraction { Retraction, WhichEdition, checksum_of }
import ./returning { Return, returns_in }
import ./transcript { Transcript }

// Before spellings, the exact checksum has to do. The two are equal if the text was plainly spaced.
pub fn spelling_checksum(retraction: Retraction) -> u32 {
  retraction.spelling else retraction.checksum
}

// Such a retraction may be of a withdrawal, so it comes back as one.
pub fn is_before_holds(retraction: Retraction) -> Bool { retraction.hold == :unrecorded }

// Where one from before holds starts and ends in a respaced copy, whose visible words are at
// `positions`. Its span counts hidden words too. The deleted copy may have had this one's or none,
// so the bounds cover both. If they run past the end, that copy had more, and they're moved back.
pub fn guess_bounds(retraction: Retraction, positions: [Size]) -> (Size, Size)? {
  span = retraction.span
  end = (positions.get(span.end - 1) else try positions.last()) + 1
  (max(0, min(span.start, end - span.size())), end)
}

// A retraction's own stamps, or one that's made from its place if it's from before stamps. Such a
// mark left a retraction in each edition, and the first gives its place. If several could be the
// first, there's no telling which, and the last counts as a mark of its own.
pub fn stamps_of(retraction: Retraction, retractions: [Retraction]) -> List<Stamp> {
  claim not result.is_empty()
  claim if retraction.stamps.is_empty() {
    every stamp in result { stamp is not :drawn(_) }
  } else {
    result == retraction.stamps
  }

  if not retraction.stamps.is_empty() { return retraction.stamps }
  firsts = retractions.filter(other => {
    (retraction.counted_in, other.counted_in) == (:last, :first)
      and (other.transcript, other.position) == (retraction.transcript, retraction.position)
  })

  stamps = Set.of(firsts.map(first => placed_stamp(first))).keys()
  if stamps.size == 1 { stamps } else { [placed_stamp(retraction)] }
}

fn placed_stamp(retraction: Retraction) -> Stamp {
  :placed(retraction.transcript, retraction.checksum, retraction.position, retraction.span)
}

// A transcript's marks, with the stamps that can be worked out for those from before stamps.
pub fn stamped_marks(id: Int, transcript: Transcript, retractions: [Retraction]) -> List<Mark> {
  claim result.size == transcript.marks.size and every position, mark in transcript.marks {
    stamped = result[position]
    (stamped.span, stamped.lifted) == (mark.span, mark.lifted)
      and if mark.stamps.is_empty() {
        every stamp in stamped.stamps { stamp is not :drawn(_) }
      } else {
        stamped.stamps == mark.stamps
      }
  }

  checksum = checksum_of(transcript.first_words())
  has_old_return = transcript.marks.any(mark => mark.stamps.is_empty() and mark.has_come_back())
  possible = if has_old_return { unstamped_returns(transcript, retractions) } else { [] }
  List.filled_by(transcript.marks.size, position => {
    mark = transcript.marks[position]
    if not mark.stamps.is_empty() { return mark }
    place = WhichEdition.first.traced_back(mark.span, transcript)
    own = Stamp.placed(id, checksum, position, place)

    // Nothing recorded which withdrawal had come back, so that's known only if no other could have.
    sources = Set.of(possible.filter(due => due.place == mark.span).map(due => due.stamp)).keys()
    Mark {
      ..mark,
      stamps: if mark.has_come_back() and sources.size == 1 { [own] + sources } else { [own] },
    }
  })
}

// All that could have come back without a stamp before the last correction, at today's places.
fn unstamped_returns(transcript: Transcript, retractions: [Retraction]) -> List<Return> {
  claim every due in result { due.stamp is not :drawn(_) }

  unstamped = retractions.filter(retraction => retraction.stamps.is_empty())
  var returning = List<Return>()
  for edition in 0..transcript.edition() {
    for due in returns_in(transcript.words_in(edition), unstamped) {
      returning.push(Return { ..due, place: transcript.followed(due.place, edition) })
    }
  }

  returning
}

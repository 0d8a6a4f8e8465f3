// Brings a deleted transcript's withdrawals back, when a paste or a correction gives its words
// again.
import time { Date }
import ./marks { Mark, Stamp, Use, Wish }
import ./old_saves
import ./retraction { Checksums, Retraction, checksum_of, checksums_of }
import ./span { Span }
import ./transcript { Transcript }
import ./words { visible_positions }

// A withdrawal for each place that stood withdrawn, or in someone's care, when the same words were
// deleted. A deletion doesn't keep which uses a withdrawal was from, or who made it.
pub fn withdrawals_after_paste(
  transcript: Transcript,
  retractions: [Retraction],
  today: Date,
) -> List<Mark> {
  claim every mark in result {
    mark.span.end <= transcript.words.size and withdraws_wholly(mark)
  }

  claim every retraction in retractions {
    if comes_back_to(transcript, retraction) {
      any mark in result { mark.span == retraction.span }
    }
  }

  withdrawals_for(returns_in(transcript.words, retractions), today)
}

// The same for a transcript that has just been corrected. It leaves out each one that has been
// lifted there, or already stands on its words.
pub fn withdrawals_after_correction(
  id: Int,
  transcript: Transcript,
  retractions: [Retraction],
  today: Date,
) -> List<Mark> {
  claim every mark in result {
    mark.span.end <= transcript.words.size and withdraws_wholly(mark)
  }

  claim brings_back_each_stamp(retractions, transcript, transcript.marks + result)
  claim respects_liftings(result, transcript.marks)

  returning = returns_in(transcript.words, retractions)
  if returning.is_empty() { return [] }
  marks = old_saves.stamped_marks(id, transcript, retractions)
  withdrawals_for(returning.filter(due => not marks.any(mark => due.is_settled_by(mark))), today)
}

// A deleted withdrawal or keeper's passage, at its place in a transcript that has the same words.
pub data Return { stamp: Stamp, place: Span, is_keepers: Bool }

fn Return.is_settled_by(self, mark: Mark) -> Bool {
  mark.stamps.has(@stamp) and (not mark.stands() or mark.span.contains(@place))
}

pub fn returns_in(words: [Text], retractions: [Retraction]) -> List<Return> {
  claim every due in result {
    due.place.end <= words.size
      and (due.stamp is not :drawn(_)
        or any retraction in retractions { retraction.stamps.has(due.stamp) })
  }

  claim every retraction in retractions {
    if comes_back(retraction)
        and retraction.checksum == checksum_of(words)
        and retraction.span.end <= words.size {
      has_each_return(result, retraction)
    }
  }

  // No keeper's name is kept, so their passage can only be held as a withdrawal is.
  holds = retractions.filter(retraction => {
    retraction.hold is :withdrawal | :keeper or old_saves.is_before_holds(retraction)
  })

  if holds.is_empty() { return [] }
  (checksums, positions) = (checksums_of(words), visible_positions(words))
  var returning = List<Return>()
  for at, retraction in holds {
    invariant every done in holds[..at] {
      if done.checksum == checksums.exact and done.span.end <= words.size {
        has_each_return(returning, done)
      }
    }

    (start, end) = bounds_in_copy(retraction, checksums, positions) else continue

    // Other words can have the same checksum, and may be fewer.
    if not (start < end <= words.size) { continue }
    (place, is_keepers) = (Span { start, end }, retraction.hold == :keeper)
    found = old_saves.stamps_of(retraction, holds).map(stamp => Return { stamp, place, is_keepers })
    prove found[0].place == place
    returning.extend(found)
  }

  returning
}

// Where a retraction starts and ends in a text that has these checksums, and its visible words at
// `positions`. It's none if the text has other words.
fn bounds_in_copy(
  retraction: Retraction,
  checksums: Checksums,
  positions: [Size],
) -> (Size, Size)? {
  if retraction.checksum == checksums.exact { return (retraction.span.start, retraction.span.end) }
  if old_saves.spelling_checksum(retraction) != checksums.spelling { return none }
  if old_saves.is_before_holds(retraction) { return old_saves.guess_bounds(retraction, positions) }
  visible = try retraction.visible
  (try positions.get(visible.start), (try positions.get(visible.end - 1)) + 1)
}

// Those that have the same place become one.
fn withdrawals_for(returning: [Return], today: Date) -> List<Mark> {
  claim every due in returning {
    any mark in result { mark.span == due.place and mark.stamps.has(due.stamp) }
  }

  claim every mark in result {
    withdraws_wholly(mark)
      and (any due in returning { due.place == mark.span })
      and every stamp in mark.stamps {
        any due in returning { due.stamp == stamp }
      }
  }

  withdrawn = returning.filter(due => not due.is_keepers).map(due => due.place)
  in_care = returning.filter(due => due.is_keepers).map(due => due.place)
  places = Set.of(withdrawn + in_care).keys()
  prove every due in returning { places.has(due.place) }
  places.map(span => {
    wish = Wish { uses: Use.all, by: "", note: note_for(withdrawn.has(span), in_care.has(span)) }
    Mark { span, kind: :withdrawal(wish), recorded: today, stamps: stamps_at(span, returning) }
  })
}

fn stamps_at(place: Span, returning: [Return]) -> List<Stamp> {
  claim every stamp: Stamp {
    result.has(stamp) == any due in returning { (due.place, due.stamp) == (place, stamp) }
  }

  Set.of(returning.filter(due => due.place == place).map(due => due.stamp)).keys()
}

table note_for(was_withdrawn: Bool, was_in_care: Bool) -> Str {
  _     | false => "The family had withdrawn these words from an earlier copy of this transcript, which was deleted."
  false | true  => "These words were in someone’s care in an earlier copy of this transcript, which was deleted."
  true  | true  => "These words were withdrawn, and in someone’s care, in an earlier copy of this transcript, which was deleted."
}

// A withdrawal comes back, and so does a keeper's passage, and anything from before holds were
// saved.
pub spec fn comes_back(retraction: Retraction) -> Bool {
  retraction.hold is :withdrawal | :keeper | :unrecorded
}

// It's one of those, and the transcript has exactly the text that it's about.
pub spec fn comes_back_to(transcript: Transcript, retraction: Retraction) -> Bool {
  comes_back(retraction)
    and retraction.checksum == checksum_of(transcript.words)
    and retraction.span.end <= transcript.words.size
}

// Each withdrawal or keeper's passage of a deleted copy of these words stands on them among
// `marks`, unless that very one has been lifted there. This leaves out those from before there were
// stamps.
pub spec fn brings_back_each_stamp(
  retractions: [Retraction],
  transcript: Transcript,
  marks: [Mark],
) -> Bool {
  every retraction in retractions {
    if comes_back_to(transcript, retraction) {
      every stamp in retraction.stamps {
        stamp is not :drawn(_) or any mark in marks {
          mark.stamps.has(stamp)
            and (mark.lifted is not none or mark.span.contains(retraction.span))
        }
      }
    }
  }
}

// None of the new marks stands for one that has been lifted.
pub spec fn respects_liftings(added: [Mark], marks: [Mark]) -> Bool {
  every mark in added {
    every stamp in mark.stamps {
      every had in marks { had.lifted is none or not had.stamps.has(stamp) }
    }
  }
}

pub spec fn withdraws_wholly(mark: Mark) -> Bool {
  mark.lifted is none and mark.kind is :withdrawal(wish) and wish.uses == Use.all and wish.by == ""
}

spec fn has_each_return(returning: [Return], retraction: Retraction) -> Bool {
  (any due in returning { due.place == retraction.span }) and every stamp in retraction.stamps {
    any due in returning { due.place == retraction.span and due.stamp == stamp }
  }
}

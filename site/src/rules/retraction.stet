// What's kept when a transcript is deleted while some of its words were held back. Without it, a
// backup from before they were would bring those words back as agreed, and so would pasting them
// again.
import crc
import time { Date }
import ./marks { Mark, Use, Wish }
import ./span { Span }
import ./transcript { Transcript }
import ./words { spelling_of, visible_positions }

// How a mark held words back. An earlier release didn't record that, and kept only withdrawals and
// lifted agreements.
pub type Hold = withdrawal | lifted_agreement | keeper | unrecorded

fn hold_of(mark: Mark) -> Hold? {
  match mark.kind {
    :withdrawal(_) if mark.stands() => Hold.withdrawal
    :agreement(_) if not mark.stands() => Hold.lifted_agreement
    :whole(_) if mark.stands() and mark.has_keeper() => Hold.keeper
    else => none
  }
}

// This says where such a mark was, and has no words, names or notes. The checksum is needed because
// another browser may have given the same id to other words. `spelling` finds the words however
// they were pasted, and is none in what an earlier release saved.
pub data Retraction {
  transcript: Int,
  checksum: u32,
  spelling: u32? = none,
  position: Size,
  span: Span,
  hold: Hold = :unrecorded,

  // The span, counting only the words that can be seen. It's none if there are none in it.
  visible: Span? = none,
}

pub fn checksum_of(words: [Text]) -> u32 { crc.crc32(0, words.join("")) }

pub fn spelling_checksum_of(words: [Text]) -> u32 { crc.crc32(0, spelling_of(words)) }

// These are saved, so they mustn't change from one release to the next.
expect (checksum_of(["Kia  ", "ora\n"]), spelling_checksum_of(["Kia  ", "ora\n"]))
  == (918927124, 2496435979)

pub fn retractions_of(id: Int, transcript: Transcript) -> List<Retraction> {
  claim every retraction in result { retraction.transcript == id and retraction.fits(transcript) }

  claim every position, mark in transcript.marks {
    if hold_of(mark) is some(hold) {
      result.has(Retraction {
        transcript: id,
        checksum: checksum_of(transcript.words),
        spelling: spelling_checksum_of(transcript.words),
        position,
        span: mark.span,
        hold,
        visible: visible_span(mark.span, visible_positions(transcript.words)),
      })
    }
  }

  (checksum, spelling) = (checksum_of(transcript.words), spelling_checksum_of(transcript.words))
  positions = visible_positions(transcript.words)
  var retractions = List<Retraction>()
  for position, mark in transcript.marks {
    if hold_of(mark) is some(hold) {
      retractions.push(Retraction {
        transcript: id,
        checksum,
        spelling,
        position,
        span: mark.span,
        hold,
        visible: visible_span(mark.span, positions),
      })
    }
  }

  retractions
}

fn visible_span(span: Span, positions: [Size]) -> Span? {
  (start, end) = (positions.count(at => at < span.start), positions.count(at => at < span.end))
  if start < end { Span { start, end } } else { none }
}

// An earlier release didn't tell a withdrawal from a lifted agreement, so those count too.
fn Retraction.is_withdrawal(self) -> Bool { @hold is :withdrawal | :unrecorded }

// No keeper's name is kept, so their passage can only be held as a withdrawal is.
pub spec fn Retraction.comes_back(self) -> Bool { @hold is :withdrawal | :unrecorded | :keeper }

// A withdrawal for each place that stood withdrawn, or in someone's care, when the same words were
// deleted. A deletion doesn't keep which uses a withdrawal was from, or who made it.
pub fn withdrawn_again(
  transcript: Transcript,
  retractions: [Retraction],
  today: Date,
) -> List<Mark> {
  claim every mark in result {
    mark.span.end <= transcript.words.size and withdraws_wholly(mark)
  }

  claim every retraction in retractions {
    if retraction.comes_back() and retraction.is_about_exactly(transcript) {
      any mark in result { mark.span == retraction.span }
    }
  }

  withdrawn = places_in(transcript, retractions.filter(retraction => retraction.is_withdrawal()))
  in_care = places_in(transcript, retractions.filter(retraction => retraction.hold == :keeper))
  (withdrawn + in_care.filter(span => not withdrawn.has(span))).map(span => {
    note = note_for(withdrawn.has(span), in_care.has(span))
    Mark { span, kind: :withdrawal(Wish { uses: Use.all, by: "", note }), recorded: today }
  })
}

pub spec fn withdraws_wholly(mark: Mark) -> Bool {
  mark.lifted is none and mark.kind is :withdrawal(wish) and wish.uses == Use.all and wish.by == ""
}

table note_for(was_withdrawn: Bool, was_in_care: Bool) -> Str {
  _     | false => "The family had withdrawn these words from an earlier copy of this transcript, which was deleted."
  false | true  => "These words were in someone’s care in an earlier copy of this transcript, which was deleted."
  true  | true  => "These words were withdrawn, and in someone’s care, in an earlier copy of this transcript, which was deleted."
}

// The places that any of the retractions has in these words, once each.
fn places_in(transcript: Transcript, retractions: [Retraction]) -> List<Span> {
  claim every place in result { place.end <= transcript.words.size }
  claim every retraction in retractions {
    if retraction.is_about_exactly(transcript) { result.has(retraction.span) }
  }

  if retractions.is_empty() { return [] }
  (checksum, spelling) = (checksum_of(transcript.words), spelling_checksum_of(transcript.words))
  positions = visible_positions(transcript.words)
  var places = List<Span>()
  for retraction in retractions {
    (start, end) = if retraction.checksum == checksum {
      (retraction.span.start, retraction.span.end)
    } else if (retraction.spelling else retraction.checksum) == spelling {
      retraction.place_among(positions) else continue
    } else {
      continue
    }

    // Other words can have the same checksum, and may be fewer.
    place = transcript.span_at(start, end) else continue
    if not places.has(place) { places.push(place) }
  }

  places
}

pub spec fn Retraction.is_about_exactly(self, transcript: Transcript) -> Bool {
  @checksum == checksum_of(transcript.words) and @span.end <= transcript.words.size
}

// Where it starts and ends in a copy that's spaced differently, whose visible words are at
// `positions`.
fn Retraction.place_among(self, positions: [Size]) -> (Size, Size)? {
  if @hold != :unrecorded {
    visible = try @visible
    return (try positions.get(visible.start), (try positions.get(visible.end - 1)) + 1)
  }

  // An earlier release counted hidden words too. The deleted copy may have had this one's or none,
  // so the place covers both. If it runs past the end, that copy had more, and it's moved back.
  end = (positions.get(@span.end - 1) else try positions.last()) + 1
  (max(0, min(@span.start, end - @span.size())), end)
}

// Either the transcript is still gone, or it has come back with the mark that held the words back.
pub fn Retraction.is_honored_by(self, transcripts: Map<Int, Transcript>) -> Bool {
  transcript = transcripts.get(@transcript) else return true
  checksum_of(transcript.words) != @checksum or @fits(transcript)
}

// Whether a transcript, whatever its id, has the mark of each retraction that's about its words.
pub fn honors_all(id: Int, transcript: Transcript, retractions: [Retraction]) -> Bool {
  claim if result {
    every retraction in retractions { retraction.is_kept_to_by(transcript) }
  }

  (checksum, spelling) = (checksum_of(transcript.words), spelling_checksum_of(transcript.words))
  retractions.all(retraction => {
    is_about_it = retraction.checksum == checksum or retraction.spelling == spelling
    not is_about_it
      or if retraction.transcript == id {
        retraction.fits(transcript)
      } else {
        retraction.fits_another_pasting(transcript)
      }
  })
}

pub spec fn Retraction.is_kept_to_by(self, transcript: Transcript) -> Bool {
  @spelling != spelling_checksum_of(transcript.words) or @fits(transcript)
}

// Here the mark in the same place is a different one. No name is kept, so there's no telling
// whether it has the same keeper, and a withdrawal has to be one that holds the words for sure.
fn Retraction.fits_another_pasting(self, transcript: Transcript) -> Bool {
  if not @fits(transcript) { return false }
  mark = transcript.marks[@position]
  match @hold {
    :keeper => false
    :withdrawal => Use.all.all(use => mark.withdraws(@span.start, use))
    :lifted_agreement | :unrecorded => true
  }
}

fn Retraction.fits(self, transcript: Transcript) -> Bool {
  mark = transcript.marks.get(@position) else return false
  if mark.span != @span { return false }
  if @hold == :keeper {
    mark.has_keeper()
  } else {
    mark.kind is :withdrawal(_) or not mark.stands()
  }
}

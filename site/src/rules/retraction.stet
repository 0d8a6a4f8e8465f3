// What's kept when a transcript is deleted while some of its words were held back. Without it, a
// backup from before they were would bring those words back as agreed, and so would pasting them
// again. stale_copies.stet uses it to stop the one, and returning.stet to stop the other.
import crc
import json { Json }
import ./editions { traced_back }
import ./marks { Mark, Stamp, has_held_gap }
import ./span { Span }
import ./transcript { Transcript }
import ./words { spelling_of, visible_positions }

// How a mark held words back. It's `unrecorded` in data from before holds (old_saves.stet).
pub type Hold = withdrawal | lifted_agreement | keeper | rewording | unrecorded

fn hold_of(mark: Mark) -> Hold? {
  match mark.kind {
    :withdrawal(_) if mark.stands() => Hold.withdrawal
    :agreement(_) if not mark.stands() => Hold.lifted_agreement
    :whole(_) if mark.stands() and mark.has_keeper() => Hold.keeper
    else => none
  }
}

// Which edition a retraction counts its words in. A transcript that was never corrected has only
// one.
pub type WhichEdition = only | first | last

pub fn WhichEdition.words_of(self, transcript: Transcript) -> List<Text> {
  if self == :first and transcript.edition() > 0 {
    transcript.first_words()
  } else {
    transcript.words
  }
}

// Where a span of today's words was in this edition. In the first, a word stands for all those that
// it replaced.
pub fn WhichEdition.traced_back(self, span: Span, transcript: Transcript) -> Span {
  proved require span.end <= transcript.words.size

  if self == :first and transcript.edition() > 0 {
    traced_back(span, transcript.words, transcript.corrections)
  } else {
    span
  }
}

// This says where such a mark was, and has no words, names or notes. The checksum is needed because
// another browser may have given the same id to other words. `spelling` finds the words however
// they were pasted, and is none in data from before spellings. A rewording's position is among
// the corrections, and its span has the words that it replaced.
pub data Retraction {
  transcript: Int,
  checksum: u32,
  spelling: u32? = none,
  position: Size,
  span: Span,
  hold: Hold = :unrecorded,

  // The span, counting only the words that can be seen. It's none if there are none in it.
  visible: Span? = none,
  counted_in: WhichEdition = :only,
  stamps: List<Stamp> = [],
}

// `counted_in` keeps the name that it was first saved under.
pub Retraction is Json {
  omits_defaults = true
  counted_in as "wording"
}

// Two computers that record the same withdrawal stamp it differently, and still agree about it.
pub fn Retraction.is_among(self, retractions: [Retraction]) -> Bool {
  unstamped = Retraction { ..self, stamps: [] }
  retractions.any(other => Retraction { ..other, stamps: [] } == unstamped)
}

pub fn checksum_of(words: [Text]) -> u32 { crc.crc32(0, words.join("")) }

pub fn spelling_checksum_of(words: [Text]) -> u32 { crc.crc32(0, spelling_of(words)) }

pub data Checksums { exact: u32, spelling: u32 }

pub fn checksums_of(words: [Text]) -> Checksums {
  Checksums { exact: checksum_of(words), spelling: spelling_checksum_of(words) }
}

// These are saved, so they mustn't change from one release to the next.
expect (checksum_of(["Kia  ", "ora\n"]), spelling_checksum_of(["Kia  ", "ora\n"]))
  == (918927124, 2496435979)

pub fn retractions_of(id: Int, transcript: Transcript) -> List<Retraction> {
  claim every retraction in result {
    retraction.transcript == id and has_hold(transcript, retraction)
  }

  claim remembers(result, id, transcript)

  if transcript.edition() == 0 { return retractions_in(:only, id, transcript) }
  var retractions = retractions_in(:first, id, transcript) + retractions_in(:last, id, transcript)
  if transcript.holds_reworded_words() {
    retractions.push(last_rewording(id, transcript) else return retractions)
  }

  retractions
}

fn retractions_in(which: WhichEdition, id: Int, transcript: Transcript) -> List<Retraction> {
  claim every retraction in result {
    retraction.transcript == id and has_hold(transcript, retraction)
  }

  claim every position, mark in transcript.marks {
    if hold_of(mark) is some(hold) {
      (words, span) = (which.words_of(transcript), which.traced_back(mark.span, transcript))
      result.has(Retraction {
        transcript: id,
        checksum: checksum_of(words),
        spelling: spelling_checksum_of(words),
        position,
        span,
        hold,
        visible: visible_span(span, visible_positions(words)),
        counted_in: which,
        stamps: mark.stamps,
      })
    }
  }

  words = which.words_of(transcript)
  (checksum, spelling) = (checksum_of(words), spelling_checksum_of(words))
  positions = visible_positions(words)
  var retractions = List<Retraction>()
  for position, mark in transcript.marks {
    if hold_of(mark) is some(hold) {
      span = which.traced_back(mark.span, transcript)
      retractions.push(Retraction {
        transcript: id,
        checksum,
        spelling,
        position,
        span,
        hold,
        visible: visible_span(span, positions),
        counted_in: which,
        stamps: mark.stamps,
      })
    }
  }

  retractions
}

// A backup that has the last rewording has every other, and so all the gaps that they left.
fn last_rewording(id: Int, transcript: Transcript) -> Retraction? {
  position =
    try transcript.corrections.find_last_where(correction => correction.rewording is not none)
  rewording = try transcript.corrections[position].rewording
  words = transcript.first_words()
  Retraction {
    transcript: id,
    checksum: checksum_of(words),
    spelling: spelling_checksum_of(words),
    position,
    span: rewording.replaced(),
    hold: :rewording,
    counted_in: :first,
  }
}

fn visible_span(span: Span, positions: [Size]) -> Span? {
  (start, end) = (positions.count(at => at < span.start), positions.count(at => at < span.end))
  if start < end { Span { start, end } } else { none }
}

// Whether a transcript has a like mark or rewording, at the same point in its history.
pub fn has_hold(transcript: Transcript, retraction: Retraction) -> Bool {
  if retraction.hold == :rewording {
    return transcript.corrections.get(retraction.position)?.rewording?.replaced() == retraction.span
  }

  mark = transcript.marks.get(retraction.position) else return false
  if retraction.hold == :keeper {
    mark.has_keeper()
  } else {
    mark.kind is :withdrawal(_) or not mark.stands()
  }
}

pub spec fn remembers(retractions: [Retraction], id: Int, transcript: Transcript) -> Bool {
  (first, last) = (checksums_of(transcript.first_words()), checksums_of(transcript.words))
  records_each_hold(retractions, id, transcript, :first, first)
    and records_each_hold(retractions, id, transcript, :last, last)
    and records_rewordings(retractions, id, transcript, first)
}

// There's one for each mark that holds words back, with its place in that edition.
pub spec fn records_each_hold(
  retractions: [Retraction],
  id: Int,
  transcript: Transcript,
  which: WhichEdition,
  checksums: Checksums,
) -> Bool {
  every position, mark in transcript.marks {
    if hold_of(mark) is some(hold) {
      any retraction in retractions {
        (retraction.transcript, retraction.position, retraction.hold) == (id, position, hold)
          and (retraction.counted_in == which or retraction.counted_in == :only)
          and retraction.checksum == checksums.exact
          and retraction.spelling == checksums.spelling
          and retraction.span == which.traced_back(mark.span, transcript)
          and retraction.stamps == mark.stamps
      }
    }
  }
}

// If a reworded word is held, there's one for a correction that's no earlier than any rewording.
pub spec fn records_rewordings(
  retractions: [Retraction],
  id: Int,
  transcript: Transcript,
  checksums: Checksums,
) -> Bool {
  every position, correction in transcript.corrections {
    if correction.rewording is not none and has_held_gap(transcript.marks) {
      any retraction in retractions {
        (retraction.transcript, retraction.hold, retraction.counted_in) == (id, :rewording, :first)
          and retraction.position >= position
          and retraction.checksum == checksums.exact
      }
    }
  }
}

// What's kept when a transcript is deleted while some of its words were held back. Without it, a
// backup from before they were would bring those words back as agreed, and so would pasting them
// again.
import crc
import json { Json }
import ./editions { traced_back }
import ./marks { Mark, Stamp, Use, has_held_gap }
import ./span { Span }
import ./transcript { Transcript }
import ./words { spelling_of, visible_positions }

// How a mark held words back. It's `unrecorded` in data from before holds (old_saves.stet).
pub type Hold = withdrawal | lifted_agreement | keeper | rewording | unrecorded

// Which words a retraction counts in. A transcript that was never corrected has only one wording.
pub type Wording = only | first | last

fn hold_of(mark: Mark) -> Hold? {
  match mark.kind {
    :withdrawal(_) if mark.stands() => Hold.withdrawal
    :agreement(_) if not mark.stands() => Hold.lifted_agreement
    :whole(_) if mark.stands() and mark.has_keeper() => Hold.keeper
    else => none
  }
}

// This says where such a mark was, and has no words, names or notes. The checksum is needed because
// another browser may have given the same id to other words. `spelling` finds the words however
// they were pasted, and is none in data from before spellings. A rewording's position is among
// the corrections, and its span has the words that it replaced.
pub data Retraction {
  transcript: Int,
  checksum: u32,
  spelling: u32? = none,
  position: Size,
  span: Span,
  hold: Hold = :unrecorded,

  // The span, counting only the words that can be seen. It's none if there are none in it.
  visible: Span? = none,
  wording: Wording = :only,
  stamps: List<Stamp> = [],
}

pub Retraction is Json { omits_defaults = true }

pub fn checksum_of(words: [Text]) -> u32 { crc.crc32(0, words.join("")) }

pub fn spelling_checksum_of(words: [Text]) -> u32 { crc.crc32(0, spelling_of(words)) }

pub data Checksums { exact: u32, spelling: u32 }

pub fn checksums_of(words: [Text]) -> Checksums {
  Checksums { exact: checksum_of(words), spelling: spelling_checksum_of(words) }
}

// These are saved, so they mustn't change from one release to the next.
expect (checksum_of(["Kia  ", "ora\n"]), spelling_checksum_of(["Kia  ", "ora\n"]))
  == (918927124, 2496435979)

pub fn retractions_of(id: Int, transcript: Transcript) -> List<Retraction> {
  claim every retraction in result {
    retraction.transcript == id and retraction.is_held_by(transcript)
  }

  claim remembers(result, id, transcript)

  if transcript.edition() == 0 { return retractions_in(:only, id, transcript) }
  var retractions = retractions_in(:first, id, transcript) + retractions_in(:last, id, transcript)
  if transcript.holds_reworded_words() {
    retractions.push(last_rewording(id, transcript) else return retractions)
  }

  retractions
}

pub spec fn remembers(retractions: [Retraction], id: Int, transcript: Transcript) -> Bool {
  (first, last) = (checksums_of(transcript.first_words()), checksums_of(transcript.words))
  has_each_hold(retractions, id, transcript, :first, first)
    and has_each_hold(retractions, id, transcript, :last, last)
    and has_rewordings(retractions, id, transcript, first)
}

// There's one for each mark that holds words back, with its place in that wording.
pub spec fn has_each_hold(
  retractions: [Retraction],
  id: Int,
  transcript: Transcript,
  wording: Wording,
  checksums: Checksums,
) -> Bool {
  every position, mark in transcript.marks {
    if hold_of(mark) is some(hold) {
      any retraction in retractions {
        (retraction.transcript, retraction.position, retraction.hold) == (id, position, hold)
          and (retraction.wording == wording or retraction.wording == :only)
          and retraction.checksum == checksums.exact
          and retraction.spelling == checksums.spelling
          and retraction.span == wording.place_of(mark.span, transcript)
          and retraction.stamps == mark.stamps
      }
    }
  }
}

// If a reworded word is held, there's one for a correction that's no earlier than any rewording.
pub spec fn has_rewordings(
  retractions: [Retraction],
  id: Int,
  transcript: Transcript,
  checksums: Checksums,
) -> Bool {
  every position, correction in transcript.corrections {
    if correction.rewording is not none and has_held_gap(transcript.marks) {
      any retraction in retractions {
        (retraction.transcript, retraction.hold, retraction.wording) == (id, :rewording, :first)
          and retraction.position >= position
          and retraction.checksum == checksums.exact
      }
    }
  }
}

pub fn Wording.words_of(self, transcript: Transcript) -> List<Text> {
  if self == :first and transcript.edition() > 0 {
    transcript.first_words()
  } else {
    transcript.words
  }
}

// In the first wording, a word stands for all those that it replaced.
pub fn Wording.place_of(self, span: Span, transcript: Transcript) -> Span {
  proved require span.end <= transcript.words.size

  if self == :first and transcript.edition() > 0 {
    traced_back(span, transcript.words, transcript.corrections)
  } else {
    span
  }
}

fn retractions_in(wording: Wording, id: Int, transcript: Transcript) -> List<Retraction> {
  claim every retraction in result {
    retraction.transcript == id and retraction.is_held_by(transcript)
  }

  claim every position, mark in transcript.marks {
    if hold_of(mark) is some(hold) {
      (words, span) = (wording.words_of(transcript), wording.place_of(mark.span, transcript))
      result.has(Retraction {
        transcript: id,
        checksum: checksum_of(words),
        spelling: spelling_checksum_of(words),
        position,
        span,
        hold,
        visible: visible_span(span, visible_positions(words)),
        wording,
        stamps: mark.stamps,
      })
    }
  }

  words = wording.words_of(transcript)
  (checksum, spelling) = (checksum_of(words), spelling_checksum_of(words))
  positions = visible_positions(words)
  var retractions = List<Retraction>()
  for position, mark in transcript.marks {
    if hold_of(mark) is some(hold) {
      span = wording.place_of(mark.span, transcript)
      retractions.push(Retraction {
        transcript: id,
        checksum,
        spelling,
        position,
        span,
        hold,
        visible: visible_span(span, positions),
        wording,
        stamps: mark.stamps,
      })
    }
  }

  retractions
}

// A backup that has the last rewording has every other, and so all the gaps that they left.
fn last_rewording(id: Int, transcript: Transcript) -> Retraction? {
  position =
    try transcript.corrections.find_last_where(correction => correction.rewording is not none)
  rewording = try transcript.corrections[position].rewording
  words = transcript.first_words()
  Retraction {
    transcript: id,
    checksum: checksum_of(words),
    spelling: spelling_checksum_of(words),
    position,
    span: rewording.replaced(),
    hold: :rewording,
    wording: :first,
  }
}

fn visible_span(span: Span, positions: [Size]) -> Span? {
  (start, end) = (positions.count(at => at < span.start), positions.count(at => at < span.end))
  if start < end { Span { start, end } } else { none }
}

// Either the transcript is still gone, or it has come back with what held the words back. A mark of
// one that has been corrected may have moved, and `honors_all` checks its place.
pub fn Retraction.is_honored_by(self, transcripts: Map<Int, Transcript>) -> Bool {
  if not @is_honored_until_corrected(transcripts) { return false }
  transcript = transcripts.get(@transcript) else return true
  @wording == :last or @is_held_by(transcript) or checksum_of(transcript.first_words()) != @checksum
}

pub fn Retraction.is_honored_until_corrected(self, transcripts: Map<Int, Transcript>) -> Bool {
  transcript = transcripts.get(@transcript) else return true
  if transcript.edition() > 0 or @wording == :last { return true }
  checksum_of(transcript.words) != @checksum
    or (@is_held_by(transcript) and transcript.marks.get(@position)?.span == @span)
}

// Whether a transcript, whatever its id, has the mark of each retraction that's about its words, as
// they were first pasted or as they read now.
pub fn honors_all(id: Int, transcript: Transcript, retractions: [Retraction]) -> Bool {
  claim if result {
    every retraction in retractions { retraction.is_kept_to_by(transcript) }
  }

  last = checksums_of(transcript.words)
  first = if transcript.edition() == 0 { last } else { checksums_of(transcript.first_words()) }
  retractions.all(retraction => {
    (is_first, is_last) = (retraction.is_about(first), retraction.is_about(last))

    // Words that were corrected and then put back match both, and may have a different place in
    // each.
    needs_first = is_first and not (is_last and retraction.wording == :last)
    needs_last = is_last and not (is_first and retraction.wording == :first)
    (not needs_first or retraction.is_met_by(id, transcript, :first))
      and (not needs_last or retraction.is_met_by(id, transcript, :last))
  })
}

// Two computers that record the same withdrawal stamp it differently, and still agree about it.
pub fn Retraction.is_among(self, retractions: [Retraction]) -> Bool {
  unstamped = Retraction { ..self, stamps: [] }
  retractions.any(other => Retraction { ..other, stamps: [] } == unstamped)
}

fn Retraction.is_about(self, checksums: Checksums) -> Bool {
  @checksum == checksums.exact or @spelling == checksums.spelling
}

pub spec fn Retraction.is_kept_to_by(self, transcript: Transcript) -> Bool {
  @spelling != spelling_checksum_of(transcript.words) or @has_its_place_in(transcript)
}

pub spec fn Retraction.has_its_place_in(self, transcript: Transcript) -> Bool {
  @fits(transcript, :last) or (@wording == :first and @fits(transcript, :first))
}

// In another pasting, the mark in the same place is a different one. No name is kept, so there's no
// telling whether it has the same keeper, and a withdrawal has to be one that holds the words for
// sure.
fn Retraction.is_met_by(self, id: Int, transcript: Transcript, wording: Wording) -> Bool {
  if not @fits(transcript, wording) { return false }
  if id == @transcript { return true }
  match @hold {
    :keeper => false
    :withdrawal => {
      mark = transcript.marks[@position]
      Use.all.all(use => mark.withdraws(mark.span.start, use))
    }
    :lifted_agreement | :rewording | :unrecorded => true
  }
}

fn Retraction.fits(self, transcript: Transcript, wording: Wording) -> Bool {
  if not @is_held_by(transcript) { return false }
  if @hold == :rewording { return true }
  place = wording.place_of(transcript.marks[@position].span, transcript)

  // A later rewording can have made a mark stand for more of the first words.
  place == @span or (wording == :first and transcript.edition() > 0 and place.contains(@span))
}

pub fn Retraction.is_held_by(self, transcript: Transcript) -> Bool {
  if @hold == :rewording {
    return transcript.corrections.get(@position)?.rewording?.replaced() == @span
  }

  mark = transcript.marks.get(@position) else return false
  if @hold == :keeper {
    mark.has_keeper()
  } else {
    mark.kind is :withdrawal(_) or not mark.stands()
  }
}

// What's kept when a transcript is deleted while some of its words were held back. Without it, a
// backup from before they were would bring those words back as agreed, and so would pasting them
// again.
import crc
import json { Json }
import time { Date }
import ./editions { traced_back, words_before }
import ./marks { Mark, Stamp, Use, Wish, has_held_gap }
import ./span { Span }
import ./transcript { Transcript }
import ./words { spelling_of, visible_positions }

// How a mark held words back. An earlier release didn't record that, and kept only withdrawals and
// lifted agreements.
pub type Hold = withdrawal | lifted_agreement | keeper | rewording | unrecorded

// Which words a retraction counts in. A transcript that was never corrected has only one wording.
pub type Wording = only | first | last

fn hold_of(mark: Mark) -> Hold? {
  match mark.kind {
    :withdrawal(_) if mark.stands() => Hold.withdrawal
    :agreement(_) if not mark.stands() => Hold.lifted_agreement
    :whole(_) if mark.stands() and mark.has_keeper() => Hold.keeper
    else => none
  }
}

// This says where such a mark was, and has no words, names or notes. The checksum is needed because
// another browser may have given the same id to other words. `spelling` finds the words however
// they were pasted, and is none in what an earlier release saved. A rewording's position is among
// the corrections, and its span has the words that it replaced.
pub data Retraction {
  transcript: Int,
  checksum: u32,
  spelling: u32? = none,
  position: Size,
  span: Span,
  hold: Hold = :unrecorded,

  // The span, counting only the words that can be seen. It's none if there are none in it.
  visible: Span? = none,
  wording: Wording = :only,
  stamps: List<Stamp> = [],
}

pub Retraction is Json { omits_defaults = true }

pub fn checksum_of(words: [Text]) -> u32 { crc.crc32(0, words.join("")) }

pub fn spelling_checksum_of(words: [Text]) -> u32 { crc.crc32(0, spelling_of(words)) }

pub data Checksums { exact: u32, spelling: u32 }

pub fn checksums_of(words: [Text]) -> Checksums {
  Checksums { exact: checksum_of(words), spelling: spelling_checksum_of(words) }
}

// These are saved, so they mustn't change from one release to the next.
expect (checksum_of(["Kia  ", "ora\n"]), spelling_checksum_of(["Kia  ", "ora\n"]))
  == (918927124, 2496435979)

pub fn retractions_of(id: Int, transcript: Transcript) -> List<Retraction> {
  claim every retraction in result {
    retraction.transcript == id and retraction.is_held_by(transcript)
  }

  claim remembers(result, id, transcript)

  if transcript.edition() == 0 { return retractions_in(:only, id, transcript) }
  var retractions = retractions_in(:first, id, transcript) + retractions_in(:last, id, transcript)
  if transcript.holds_reworded_words() {
    retractions.push(last_rewording(id, transcript) else return retractions)
  }

  retractions
}

pub spec fn remembers(retractions: [Retraction], id: Int, transcript: Transcript) -> Bool {
  (first, last) = (checksums_of(transcript.first_words()), checksums_of(transcript.words))
  has_each_hold(retractions, id, transcript, :first, first)
    and has_each_hold(retractions, id, transcript, :last, last)
    and has_rewordings(retractions, id, transcript, first)
}

// There's one for each mark that holds words back, with its place in that wording.
pub spec fn has_each_hold(
  retractions: [Retraction],
  id: Int,
  transcript: Transcript,
  wording: Wording,
  checksums: Checksums,
) -> Bool {
  every position, mark in transcript.marks {
    if hold_of(mark) is some(hold) {
      any retraction in retractions {
        (retraction.transcript, retraction.position, retraction.hold) == (id, position, hold)
          and (retraction.wording == wording or retraction.wording == :only)
          and retraction.checksum == checksums.exact
          and retraction.spelling == checksums.spelling
          and retraction.span == wording.place_of(mark.span, transcript)
          and retraction.stamps == mark.stamps
      }
    }
  }
}

// If a reworded word is held, there's one for a correction that's no earlier than any rewording.
pub spec fn has_rewordings(
  retractions: [Retraction],
  id: Int,
  transcript: Transcript,
  checksums: Checksums,
) -> Bool {
  every position, correction in transcript.corrections {
    if correction.rewording is not none and has_held_gap(transcript.marks) {
      any retraction in retractions {
        (retraction.transcript, retraction.hold, retraction.wording) == (id, :rewording, :first)
          and retraction.position >= position
          and retraction.checksum == checksums.exact
      }
    }
  }
}

pub fn Wording.words_of(self, transcript: Transcript) -> List<Text> {
  if self == :first and transcript.edition() > 0 {
    transcript.first_words()
  } else {
    transcript.words
  }
}

// In the first wording, a word stands for all those that it replaced.
pub fn Wording.place_of(self, span: Span, transcript: Transcript) -> Span {
  proved require span.end <= transcript.words.size

  if self == :first and transcript.edition() > 0 {
    traced_back(span, transcript.words, transcript.corrections)
  } else {
    span
  }
}

fn retractions_in(wording: Wording, id: Int, transcript: Transcript) -> List<Retraction> {
  claim every retraction in result {
    retraction.transcript == id and retraction.is_held_by(transcript)
  }

  claim every position, mark in transcript.marks {
    if hold_of(mark) is some(hold) {
      (words, span) = (wording.words_of(transcript), wording.place_of(mark.span, transcript))
      result.has(Retraction {
        transcript: id,
        checksum: checksum_of(words),
        spelling: spelling_checksum_of(words),
        position,
        span,
        hold,
        visible: visible_span(span, visible_positions(words)),
        wording,
        stamps: mark.stamps,
      })
    }
  }

  words = wording.words_of(transcript)
  (checksum, spelling) = (checksum_of(words), spelling_checksum_of(words))
  positions = visible_positions(words)
  var retractions = List<Retraction>()
  for position, mark in transcript.marks {
    if hold_of(mark) is some(hold) {
      span = wording.place_of(mark.span, transcript)
      retractions.push(Retraction {
        transcript: id,
        checksum,
        spelling,
        position,
        span,
        hold,
        visible: visible_span(span, positions),
        wording,
        stamps: mark.stamps,
      })
    }
  }

  retractions
}

// A backup that has the last rewording has every other, and so all the gaps that they left.
fn last_rewording(id: Int, transcript: Transcript) -> Retraction? {
  position =
    try transcript.corrections.find_last_where(correction => correction.rewording is not none)
  rewording = try transcript.corrections[position].rewording
  words = transcript.first_words()
  Retraction {
    transcript: id,
    checksum: checksum_of(words),
    spelling: spelling_checksum_of(words),
    position,
    span: rewording.replaced(),
    hold: :rewording,
    wording: :first,
  }
}

fn visible_span(span: Span, positions: [Size]) -> Span? {
  (start, end) = (positions.count(at => at < span.start), positions.count(at => at < span.end))
  if start < end { Span { start, end } } else { none }
}

// No keeper's name is kept, so their passage can only be held as a withdrawal is. An earlier
// release didn't tell a withdrawal from a lifted agreement, so those count too.
pub spec fn Retraction.comes_back(self) -> Bool { @hold is :withdrawal | :unrecorded | :keeper }

// A withdrawal for each place that stood withdrawn, or in someone's care, when the same words were
// deleted. A deletion doesn't keep which uses a withdrawal was from, or who made it.
pub fn withdrawn_again(
  transcript: Transcript,
  retractions: [Retraction],
  today: Date,
) -> List<Mark> {
  claim every mark in result {
    mark.span.end <= transcript.words.size and withdraws_wholly(mark)
  }

  claim every retraction in retractions {
    if retraction.comes_back() and retraction.is_about_exactly(transcript) {
      any mark in result { mark.span == retraction.span }
    }
  }

  withdrawals_for(returns_in(transcript.words, retractions), today)
}

// The same for a transcript that has just been corrected. It leaves out each one that has been
// lifted there, or already stands on its words.
pub fn withdrawn_anew(
  id: Int,
  transcript: Transcript,
  retractions: [Retraction],
  today: Date,
) -> List<Mark> {
  claim every mark in result {
    mark.span.end <= transcript.words.size and withdraws_wholly(mark)
  }

  claim answers_for(retractions, transcript, transcript.marks + result)
  claim respects_liftings(result, transcript.marks)

  returning = returns_in(transcript.words, retractions)
  if returning.is_empty() { return [] }
  marks = stamped_marks(id, transcript, retractions)
  withdrawals_for(returning.filter(due => not marks.any(mark => due.is_settled_by(mark))), today)
}

// Each withdrawal or keeper's passage of a deleted copy of these words stands on them among
// `marks`, unless that very one has been lifted there. This leaves out those from before there were
// stamps.
pub spec fn answers_for(retractions: [Retraction], transcript: Transcript, marks: [Mark]) -> Bool {
  every retraction in retractions {
    if retraction.comes_back() and retraction.is_about_exactly(transcript) {
      every stamp in retraction.stamps {
        stamp is not :drawn(_) or any mark in marks {
          mark.stamps.has(stamp)
            and (mark.lifted is not none or mark.span.contains(retraction.span))
        }
      }
    }
  }
}

// None of the new marks stands for one that has been lifted.
pub spec fn respects_liftings(added: [Mark], marks: [Mark]) -> Bool {
  every mark in added {
    every stamp in mark.stamps {
      every had in marks { had.lifted is none or not had.stamps.has(stamp) }
    }
  }
}

// A deleted withdrawal or keeper's passage, at its place in a transcript that has the same words.
data Return { stamp: Stamp, place: Span, is_keepers: Bool }

fn Return.is_settled_by(self, mark: Mark) -> Bool {
  mark.stamps.has(@stamp) and (not mark.stands() or mark.span.contains(@place))
}

// Those that have the same place become one.
fn withdrawals_for(returning: [Return], today: Date) -> List<Mark> {
  claim every due in returning {
    any mark in result { mark.span == due.place and mark.stamps.has(due.stamp) }
  }

  claim every mark in result {
    withdraws_wholly(mark)
      and (any due in returning { due.place == mark.span })
      and every stamp in mark.stamps {
        any due in returning { due.stamp == stamp }
      }
  }

  withdrawn = returning.filter(due => not due.is_keepers).map(due => due.place)
  in_care = returning.filter(due => due.is_keepers).map(due => due.place)
  places = Set.of(withdrawn + in_care).keys()
  prove every due in returning { places.has(due.place) }
  places.map(span => {
    wish = Wish { uses: Use.all, by: "", note: note_for(withdrawn.has(span), in_care.has(span)) }
    Mark { span, kind: :withdrawal(wish), recorded: today, stamps: stamps_at(span, returning) }
  })
}

fn stamps_at(place: Span, returning: [Return]) -> List<Stamp> {
  claim every stamp: Stamp {
    result.has(stamp) == any due in returning { (due.place, due.stamp) == (place, stamp) }
  }

  Set.of(returning.filter(due => due.place == place).map(due => due.stamp)).keys()
}

pub spec fn withdraws_wholly(mark: Mark) -> Bool {
  mark.lifted is none and mark.kind is :withdrawal(wish) and wish.uses == Use.all and wish.by == ""
}

table note_for(was_withdrawn: Bool, was_in_care: Bool) -> Str {
  _     | false => "The family had withdrawn these words from an earlier copy of this transcript, which was deleted."
  false | true  => "These words were in someone’s care in an earlier copy of this transcript, which was deleted."
  true  | true  => "These words were withdrawn, and in someone’s care, in an earlier copy of this transcript, which was deleted."
}

fn returns_in(words: [Text], retractions: [Retraction]) -> List<Return> {
  claim every due in result {
    due.place.end <= words.size
      and (due.stamp is not :drawn(_)
        or any retraction in retractions { retraction.stamps.has(due.stamp) })
  }

  claim every retraction in retractions {
    if retraction.comes_back()
        and retraction.checksum == checksum_of(words)
        and retraction.span.end <= words.size {
      has_each_return(result, retraction)
    }
  }

  holds = retractions.filter(retraction => retraction.hold is :withdrawal | :unrecorded | :keeper)
  if holds.is_empty() { return [] }
  (checksums, positions) = (checksums_of(words), visible_positions(words))
  var returning = List<Return>()
  for at, retraction in holds {
    invariant every done in holds[..at] {
      if done.checksum == checksums.exact and done.span.end <= words.size {
        has_each_return(returning, done)
      }
    }

    (start, end) = if retraction.checksum == checksums.exact {
      (retraction.span.start, retraction.span.end)
    } else if (retraction.spelling else retraction.checksum) == checksums.spelling {
      retraction.place_among(positions) else continue
    } else {
      continue
    }

    // Other words can have the same checksum, and may be fewer.
    if not (start < end <= words.size) { continue }
    (place, is_keepers) = (Span { start, end }, retraction.hold == :keeper)
    found = stamps_of(retraction, holds).map(stamp => Return { stamp, place, is_keepers })
    prove found[0].place == place
    returning.extend(found)
  }

  returning
}

spec fn has_each_return(returning: [Return], retraction: Retraction) -> Bool {
  (any due in returning { due.place == retraction.span }) and every stamp in retraction.stamps {
    any due in returning { due.place == retraction.span and due.stamp == stamp }
  }
}

// A mark that had no stamp left a retraction in each wording, and the first gives its place. If
// several could be the first, there's no telling which, and the last counts as a mark of its own.
fn stamps_of(retraction: Retraction, retractions: [Retraction]) -> List<Stamp> {
  claim not result.is_empty()
  claim if retraction.stamps.is_empty() {
    every stamp in result { stamp is not :drawn(_) }
  } else {
    result == retraction.stamps
  }

  if not retraction.stamps.is_empty() { return retraction.stamps }
  firsts = retractions.filter(other => {
    (retraction.wording, other.wording) == (:last, :first)
      and (other.transcript, other.position) == (retraction.transcript, retraction.position)
  })

  stamps = Set.of(firsts.map(first => first.placed())).keys()
  if stamps.size == 1 { stamps } else { [retraction.placed()] }
}

fn Retraction.placed(self) -> Stamp { :placed(@transcript, @checksum, @position, @span) }

// A transcript's marks, with the stamps that can be worked out for those that have none.
fn stamped_marks(id: Int, transcript: Transcript, retractions: [Retraction]) -> List<Mark> {
  claim result.size == transcript.marks.size and every position, mark in transcript.marks {
    stamped = result[position]
    (stamped.span, stamped.lifted) == (mark.span, mark.lifted)
      and if mark.stamps.is_empty() {
        every stamp in stamped.stamps { stamp is not :drawn(_) }
      } else {
        stamped.stamps == mark.stamps
      }
  }

  checksum = checksum_of(transcript.first_words())
  has_old_return = transcript.marks.any(mark => mark.stamps.is_empty() and mark.has_come_back())
  earlier = if has_old_return { earlier_returns(transcript, retractions) } else { [] }
  List.filled_by(transcript.marks.size, position => {
    mark = transcript.marks[position]
    if not mark.stamps.is_empty() { return mark }
    own = Stamp.placed(id, checksum, position, Wording.first.place_of(mark.span, transcript))

    // An earlier release didn't record which one had come back, so that's known only if no other
    // could have.
    sources = Set.of(earlier.filter(due => due.place == mark.span).map(due => due.stamp)).keys()
    Mark {
      ..mark,
      stamps: if mark.has_come_back() and sources.size == 1 { [own] + sources } else { [own] },
    }
  })
}

// All that an earlier release could have brought back before the last correction, at today's
// places.
fn earlier_returns(transcript: Transcript, retractions: [Retraction]) -> List<Return> {
  claim every due in result { due.stamp is not :drawn(_) }

  unstamped = retractions.filter(retraction => retraction.stamps.is_empty())
  var returning = List<Return>()
  for edition in 0..transcript.edition() {
    for due in returns_in(transcript.words_in(edition), unstamped) {
      returning.push(Return { ..due, place: transcript.place_of(due.place, edition) })
    }
  }

  returning
}

pub spec fn Retraction.is_about_exactly(self, transcript: Transcript) -> Bool {
  @checksum == checksum_of(transcript.words) and @span.end <= transcript.words.size
}

// Where it starts and ends in a copy that's spaced differently, whose visible words are at
// `positions`.
fn Retraction.place_among(self, positions: [Size]) -> (Size, Size)? {
  if @hold != :unrecorded {
    visible = try @visible
    return (try positions.get(visible.start), (try positions.get(visible.end - 1)) + 1)
  }

  // An earlier release counted hidden words too. The deleted copy may have had this one's or none,
  // so the place covers both. If it runs past the end, that copy had more, and it's moved back.
  end = (positions.get(@span.end - 1) else try positions.last()) + 1
  (max(0, min(@span.start, end - @span.size())), end)
}

// Either the transcript is still gone, or it has come back with what held the words back. A mark of
// one that has been corrected may have moved, and `honors_all` checks its place.
pub fn Retraction.is_honored_by(self, transcripts: Map<Int, Transcript>) -> Bool {
  if not @is_honored_until_corrected(transcripts) { return false }
  transcript = transcripts.get(@transcript) else return true
  @wording == :last or @is_held_by(transcript) or checksum_of(transcript.first_words()) != @checksum
}

pub fn Retraction.is_honored_until_corrected(self, transcripts: Map<Int, Transcript>) -> Bool {
  transcript = transcripts.get(@transcript) else return true
  if transcript.edition() > 0 or @wording == :last { return true }
  checksum_of(transcript.words) != @checksum
    or (@is_held_by(transcript) and transcript.marks.get(@position)?.span == @span)
}

// Whether a transcript, whatever its id, has the mark of each retraction that's about its words, as
// they were first pasted or as they read now.
pub fn honors_all(id: Int, transcript: Transcript, retractions: [Retraction]) -> Bool {
  claim if result {
    every retraction in retractions { retraction.is_kept_to_by(transcript) }
  }

  last = checksums_of(transcript.words)
  first = if transcript.edition() == 0 { last } else { checksums_of(transcript.first_words()) }
  retractions.all(retraction => {
    (is_first, is_last) = (retraction.is_about(first), retraction.is_about(last))

    // Words that were corrected and then put back match both, and may have a different place in
    // each.
    needs_first = is_first and not (is_last and retraction.wording == :last)
    needs_last = is_last and not (is_first and retraction.wording == :first)
    (not needs_first or retraction.is_met_by(id, transcript, :first))
      and (not needs_last or retraction.is_met_by(id, transcript, :last))
  })
}

// Two computers that record the same withdrawal stamp it differently, and still agree about it.
pub fn Retraction.is_among(self, retractions: [Retraction]) -> Bool {
  unstamped = Retraction { ..self, stamps: [] }
  retractions.any(other => Retraction { ..other, stamps: [] } == unstamped)
}

fn Retraction.is_about(self, checksums: Checksums) -> Bool {
  @checksum == checksums.exact or @spelling == checksums.spelling
}

pub spec fn Retraction.is_kept_to_by(self, transcript: Transcript) -> Bool {
  @spelling != spelling_checksum_of(transcript.words) or @has_its_place_in(transcript)
}

pub spec fn Retraction.has_its_place_in(self, transcript: Transcript) -> Bool {
  @fits(transcript, :last) or (@wording == :first and @fits(transcript, :first))
}

// In another pasting, the mark in the same place is a different one. No name is kept, so there's no
// telling whether it has the same keeper, and a withdrawal has to be one that holds the words for
// sure.
fn Retraction.is_met_by(self, id: Int, transcript: Transcript, wording: Wording) -> Bool {
  if not @fits(transcript, wording) { return false }
  if id == @transcript { return true }
  match @hold {
    :keeper => false
    :withdrawal => {
      mark = transcript.marks[@position]
      Use.all.all(use => mark.withdraws(mark.span.start, use))
    }
    :lifted_agreement | :rewording | :unrecorded => true
  }
}

fn Retraction.fits(self, transcript: Transcript, wording: Wording) -> Bool {
  if not @is_held_by(transcript) { return false }
  if @hold == :rewording { return true }
  place = wording.place_of(transcript.marks[@position].span, transcript)

  // A later rewording can have made a mark stand for more of the first words.
  place == @span or (wording == :first and transcript.edition() > 0 and place.contains(@span))
}

pub fn Retraction.is_held_by(self, transcript: Transcript) -> Bool {
  if @hold == :rewording {
    return transcript.corrections.get(@position)?.rewording?.replaced() == @span
  }

  mark = transcript.marks.get(@position) else return false
  if @hold == :keeper {
    mark.has_keeper()
  } else {
    mark.kind is :withdrawal(_) or not mark.stands()
  }
}

// Everything that the trust keeps. Only this module can add a handout, so its claims cover them
// all.
import json { Json }
import time { Date }
import ./correction { Account, Slip, correction_of }
import ./editions { descends_from, had_word, undone, undone_in_turn }
import ./handout { Draft, Extract, Handout, Quote, are_apart, extract_from, has_word, quote_from }
import ./marks { Kind, Lifting, Mark, Stamp, Use, has_each_keepers_yes, is_agreed }
import ./retraction { Retraction, remembers, retractions_of }
import ./returning { comes_back_to, withdrawals_after_correction, withdrawals_after_paste }
import ./span { Span }
import ./stale_copies { uncorrected_original_keeps_hold }
import ./transcript { Details, Transcript }
import ./words { runs_of, spelling_of }

part archive/specs, archive/proofs

pub type Refusal =
  | no_extracts
  | not_agreed
  | missing
  | already_kept(Int)
  | near_copy(Int)
  | quoted
  | nearly_full
  | words_changed
  | slip(Slip)

pub type Archive {
  pub readonly transcripts: Map<Int, Transcript>,
  pub readonly handouts: List<Handout>,
  pub readonly retractions: List<Retraction> = [],
  pub readonly next_id: Int,
  pub readonly next_number: Int,
}
  claim every id, _ in @transcripts { id < @next_id }
  claim every handout in @handouts { handout.number < @next_number }

  // No two handouts share a number, so the one on a stray copy leads to its own record.
  claim every at in 1..@handouts.size { @handouts[at - 1].number < @handouts[at].number }

  // A handout's words and labels are always those of a transcript that's still here, letter for
  // letter as it read then, and a quote counts as a sample only if that transcript is one.
  // allow(slow-guard): each printed word takes one step for each correction since it was printed.
  claim every handout in @handouts {
    every quote in handout.quotes { is_faithful(quote, @transcripts) }
  }

  // A deleted transcript is never here again without the marks that held its words back. Once
  // it's back, its marks follow its corrections.
  claim every retraction in @retractions {
    retraction.transcript < @next_id and uncorrected_original_keeps_hold(@transcripts, retraction)
  }

  claim every method {
    every retraction in old @retractions { @retractions.has(retraction) }
  }

  // No method erases a mark or a correction, or changes a transcript's words off the record.
  claim every method {
    every id, earlier in old @transcripts {
      if @transcripts.get(id) is some(later) { later.continues(earlier) }
    }
  }

  claim every method except [correct] {
    every id, earlier in old @transcripts {
      if @transcripts.get(id) is some(later) {
        (later.words, later.corrections) == (earlier.words, earlier.corrections)
      }
    }
  }

  // No wish is recorded or lifted as a side effect of something else.
  claim every method except [add_mark, lift_mark, correct] {
    every id, earlier in old @transcripts {
      if @transcripts.get(id) is some(later) { later.marks == earlier.marks }
    }
  }

  // A real transcript goes only when it's deleted by name.
  claim every method except [remove_transcript] {
    every id, earlier in old @transcripts { earlier.details.is_sample or @transcripts.has(id) }
  }

  // Whichever method adds a handout, now or in future, it keeps the families' wishes.
  claim every method {
    every handout in @handouts {
      if not (old @handouts).any(earlier => earlier.is_same_as(handout)) {
        every quote in handout.quotes {
          may_release(@transcripts, quote.extract, handout.use)
            and is_as_marked(quote, @transcripts, handout.use)
        }
      }
    }
  }

  // And no word is in two of its extracts.
  claim every method {
    every handout in @handouts {
      (old @handouts).any(earlier => earlier.is_same_as(handout))
        or are_apart(handout.quotes.map(quote => quote.extract))
    }
  }

  // No method forgets a real handout, or changes what it said.
  claim every method {
    every earlier in old @handouts {
      earlier.is_sample() or any kept in @handouts { earlier.is_same_as(kept) }
    }
  }

  // Nothing is issued, or taken off the list of those to recall, as a side effect.
  claim every method except [issue, set_recalled, remove_samples] { @handouts == old @handouts }

pub Archive is Json

fn is_faithful(quote: Quote, transcripts: Map<Int, Transcript>) -> Bool {
  claim result
    == (transcripts.get(quote.extract.transcript) is some(source) and is_quoted_from(quote, source))

  transcript = transcripts.get(quote.extract.transcript) else return false
  (span, edition) = (quote.extract.span, quote.extract.edition)
  if edition > transcript.edition() or quote.words.size != span.size() { return false }
  since = transcript.corrections_since(edition)
  proof undone_in_turn(transcript.words, transcript.corrections[..edition], since)
  spec printed = undone(transcript.words, since) else []
  for at, word in quote.words {
    invariant span.start + at <= printed.size or at == 0
    invariant every done in 0..at { printed[span.start + done] == quote.words[done] }

    if not had_word(transcript.words, since, span.start + at, word) { return false }
  }

  if quote.label is some(label)
      and not had_word(transcript.words, since, label.position, label.word) {
    return false
  }

  quote.is_sample == transcript.details.is_sample
}

pub fn Archive.new() -> Archive {
  Archive { transcripts: Map(), handouts: [], next_id: 1, next_number: 1 }
}

// A second copy is refused, and so is a near one, since a withdrawal from one copy would miss the
// handouts made from the other. If the words were deleted, what stood withdrawn or in someone's
// care is withdrawn again.
pub fn Archive.add_transcript(edit self, take transcript: Transcript, today: Date) -> Int {
  claim fails == any _, kept in old @transcripts {
    kept.has_read_as(spelling_of((old transcript).words))
      or kept.has_most_of(runs_of((old transcript).words))
  }

  claim if fails { identical(self, old self) }
  claim if succeeds {
    (given, kept) = (old transcript, @transcripts[result])
    not (old @transcripts).has(result)
      and (kept.details, kept.words) == (given.details, given.words)
      and kept.marks == given.marks + withdrawals_after_paste(given, @retractions, today)
  }

  // That goes for any deletion of the same text, however long ago.
  claim every retraction in @retractions {
    if succeeds and comes_back_to(old transcript, retraction) {
      is_withdrawn_wholly(@transcripts[result].marks, retraction.span)
    }
  }

  spelling = spelling_of(transcript.words)
  for id, kept in @transcripts {
    if kept.has_read_as(spelling) { fail Refusal.already_kept(id) }
  }

  runs = runs_of(transcript.words)
  for id, kept in @transcripts {
    if kept.has_most_of(runs) { fail Refusal.near_copy(id) }
  }

  transcript.add_marks(withdrawals_after_paste(transcript, @retractions, today))
  @transcripts[@next_id] = transcript
  @next_id += 1
  @next_id - 1
}

pub fn Archive.set_details(edit self, id: Int, details: Details) {
  claim succeeds == (old @transcripts).has(id)
  claim if succeeds {
    is_sample = (old @transcripts)[id].details.is_sample
    @transcripts[id].details == Details { ..details, is_sample }
  }

  edit transcript = @transcripts.get(id) else fail Refusal.missing
  transcript.set_details(details)
}

pub fn Archive.is_quoted(self, id: Int) -> Bool {
  @handouts.any(handout => handout.quotes.any(quote => quote.extract.transcript == id))
}

// A transcript stays for as long as a handout quotes it, or that handout could never be traced.
pub fn Archive.remove_transcript(edit self, id: Int) {
  claim fails == any handout in old @handouts {
    any quote in handout.quotes { quote.extract.transcript == id }
  }

  claim if fails { identical(self, old self) } else { not @transcripts.has(id) }
  claim is_same_apart_from(id, old @transcripts, @transcripts)
  claim if succeeds and (old @transcripts).get(id) is some(gone) and not gone.details.is_sample {
    @retractions == old @retractions + retractions_of(id, gone)
  }

  claim if succeeds and (old @transcripts).get(id) is some(gone) and not gone.details.is_sample {
    remembers(@retractions, id, gone)
  }

  if @is_quoted(id) { fail Refusal.quoted }
  if @transcripts.get(id) is some(transcript) and not transcript.details.is_sample {
    @retractions.append(retractions_of(id, transcript))
  }

  @transcripts.retain((other, _) => other != id)
}

// A backup takes on the retractions of the archive that it replaces, or else restoring two backups
// in turn would get around them. It also skips the numbers that were given out there.
pub fn Archive.inherit_from(edit self, earlier: Archive) {
  proved require every retraction in earlier.retractions {
    uncorrected_original_keeps_hold(@transcripts, retraction)
  }

  claim every retraction in earlier.retractions { @retractions.has(retraction) }
  claim identical(@transcripts, old @transcripts)

  @next_id = max(@next_id, earlier.next_id)
  @next_number = max(@next_number, earlier.next_number)
  @retractions.append(earlier.retractions.filter(retraction => not @retractions.has(retraction)))
}

pub fn Archive.has_samples(self) -> Bool {
  @transcripts.any((_, transcript) => transcript.details.is_sample)
}

pub fn Archive.remove_samples(edit self) {
  claim @handouts == (old @handouts).filter(handout => not handout.is_sample())

  @handouts.retain(handout => not handout.is_sample())
  for id in @transcripts.keys() {
    is_sample = @transcripts.get(id)?.details.is_sample else false
    if is_sample and not @is_quoted(id) {
      @remove_transcript(id) catch _ { panic("it isn't quoted") }
    }
  }
}

// Whether those words are here, and no correction has been made since they were chosen.
pub fn Archive.has(self, extract: Extract) -> Bool {
  // The claims on `add_mark` and `issue` rest on this one to say that they don't refuse everything.
  claim result == any id, transcript in @transcripts {
    id == extract.transcript
      and extract.edition == transcript.corrections.size
      and extract.span.end <= transcript.words.size
  }

  @transcripts.get(extract.transcript) is some(transcript)
    and extract.edition == transcript.edition()
    and extract.span.end <= transcript.words.size
}

fn Archive.why_lacking(self, passage: Extract) -> Refusal {
  if @transcripts.has(passage.transcript) { :words_changed } else { :missing }
}

// The same words in today's edition. An extract that can't be placed stays as it is.
pub fn Archive.followed(self, extract: Extract) -> Extract {
  claim result.transcript == extract.transcript
  claim if @transcripts.get(extract.transcript) is some(source)
      and extract.edition <= source.edition() {
    result.edition == source.edition() and every word: Int {
      result.span.has(word)
        == descends_from(extract.span, word, source.corrections_since(extract.edition))
    }
  }

  transcript = @transcripts.get(extract.transcript) else return extract
  if extract.edition > transcript.edition() { return extract }
  extract_from(extract.transcript, transcript, transcript.followed(extract.span, extract.edition))
}

pub fn Archive.followed_draft(self, draft: Draft) -> Draft {
  Draft { ..draft, extracts: draft.extracts.map(extract => @followed(extract)) }
}

// The transcript as it would be with `text` in the place of a passage. If that gives it the words
// of a deleted one, what was withdrawn there comes back, just as if they had been pasted.
pub fn Archive.corrected(self, passage: Extract, text: Str, account: Account) -> Transcript {
  claim succeeds
    == (@has(passage)
      and correction_of(
        @transcripts[passage.transcript].words,
        passage.span,
        text,
        account,
      ) succeeds)
  claim if succeeds {
    is_corrected_from(result, @transcripts[passage.transcript], passage.span, text, account)
  }

  claim if succeeds {
    withdraws_again(result, @transcripts[passage.transcript], @retractions)
  }

  if not @has(passage) { fail @why_lacking(passage) }
  var transcript = @transcripts[passage.transcript]
  correction = correction_of(transcript.words, passage.span, text, account) catch slip {
    fail Refusal.slip(slip)
  }

  transcript.correct(correction)
  spec moved = transcript.marks
  transcript.add_marks(
    withdrawals_after_correction(passage.transcript, transcript, @retractions, account.date)
  )
  proof withdrawing_releases_nothing(moved, transcript.marks)
  transcript
}

pub fn Archive.correct(edit self, passage: Extract, text: Str, account: Account) {
  claim succeeds
    == ((old self).corrected(passage, text, account) returns corrected
      and (old self).refuse_new_copy(passage.transcript, corrected.words) succeeds)
  claim if fails { identical(self, old self) } else { old @has(passage) }
  claim is_same_apart_from(passage.transcript, old @transcripts, @transcripts)

  claim if succeeds {
    is_corrected_from(
      @transcripts[passage.transcript],
      (old @transcripts)[passage.transcript],
      passage.span,
      text,
      account,
    )
  }

  claim if succeeds {
    withdraws_again(
      @transcripts[passage.transcript],
      (old @transcripts)[passage.transcript],
      @retractions,
    )
  }

  corrected = @corrected(passage, text, account)
  proof quotes_outlast_corrections(@transcripts[passage.transcript], corrected)
  @refuse_new_copy(passage.transcript, corrected.words)
  @transcripts[passage.transcript] = corrected
}

// A transcript that's already like another can still be corrected. A short one may have been pasted
// before the long one that it's part of.
fn Archive.refuse_new_copy(self, id: Int, words: [Text]) {
  require @transcripts.has(id)
  claim fails == any other, kept in @transcripts {
    earlier = @transcripts[id].words
    other != id
      and ((kept.has_read_as(spelling_of(words)) and not kept.has_read_as(spelling_of(earlier)))
        or (kept.has_most_of(runs_of(words)) and not kept.has_most_of(runs_of(earlier))))
  }

  before = @transcripts[id].words
  spelling = spelling_of(words)
  for other, kept in @transcripts {
    if other != id and kept.has_read_as(spelling) and not kept.has_read_as(spelling_of(before)) {
      fail Refusal.already_kept(other)
    }
  }

  // A respelling seldom changes a run, and comparing them all is slow.
  (runs, runs_before) = (runs_of(words), runs_of(before))
  if runs == runs_before { return }
  for other, kept in @transcripts {
    if other != id and kept.has_most_of(runs) and not kept.has_most_of(runs_before) {
      fail Refusal.near_copy(other)
    }
  }
}

pub fn Archive.add_mark(
  edit self,
  passage: Extract,
  kind: Kind,
  today: Date,
  stamps: [Stamp] = [],
) {
  claim succeeds == old @has(passage)
  claim if fails { identical(self, old self) }
  claim is_same_apart_from(passage.transcript, old @transcripts, @transcripts)
  claim if succeeds {
    mark = Mark { span: passage.span, kind, recorded: today, stamps }
    @transcripts[passage.transcript].marks == (old @transcripts)[passage.transcript].marks + [mark]
  }

  if not @has(passage) { fail @why_lacking(passage) }
  @transcripts[passage.transcript].add_mark(passage.span, kind, today, stamps)
}

pub fn Archive.lift_mark(edit self, id: Int, position: Size, lifting: Lifting) {
  claim succeeds == ((old @transcripts).get(id) is some(had) and position < had.marks.size)
  claim if fails { identical(self, old self) }
  claim is_same_apart_from(id, old @transcripts, @transcripts)
  claim if succeeds {
    (earlier, later) = ((old @transcripts)[id].marks, @transcripts[id].marks)
    later.size == earlier.size and every at, mark in earlier {
      is_lifted_now = at == position and mark.lifted is none
      later[at] == if is_lifted_now { Mark { ..mark, lifted: lifting } } else { mark }
    }
  }

  edit transcript = @transcripts.get(id) else fail Refusal.missing
  if position >= transcript.marks.size { fail Refusal.missing }
  transcript.lift_mark(position, lifting)
}

// What a handout for this use would print for a selection, or none if it may not be released.
pub fn Archive.release(self, selection: Extract, use: Use) -> Quote? {
  claim (result is not none) == @is_ready(selection, use)
  claim if result is some(quote) {
    may_release(@transcripts, quote.extract, use)
      and is_faithful(quote, @transcripts)
      and quote.extract.transcript == selection.transcript
      and quote.extract.span == @transcripts[selection.transcript].widened(selection.span)
  }

  claim if result is some(quote) { is_as_marked(quote, @transcripts, use) }

  // The glossary prints an elder's words too, and never one that hasn't been agreed to.
  claim if result is some(quote) {
    transcript = @transcripts[selection.transcript]
    every gloss in quote.glossary {
      any mark in transcript.marks {
        gloss.phrase == transcript.words[mark.span.start..mark.span.end].join("")
          and every word in mark.span.start..mark.span.end {
            is_agreed(transcript.marks, word, use)
          }
      }
    }
  }

  // Nothing that a family has taken back goes out, whatever else has been agreed.
  claim if result is some(quote) {
    every mark in @transcripts[selection.transcript].marks {
      if mark.lifted is none and mark.kind is :withdrawal(wish) and wish.uses.has(use) {
        not quote.extract.span.overlaps(mark.span)
      }
    }
  }

  // A keeper's silence is never agreement, whoever else has said yes.
  claim if result is some(quote) {
    has_each_keepers_yes(@transcripts[selection.transcript].marks, quote.extract.span, use)
  }

  // A label is one of the family's words too, so it never goes out without their yes, or apart from
  // a passage that it belongs to.
  claim if result is some(quote) and quote.label is some(label) {
    may_release(@transcripts, Extract { ..selection, span: Span.of_word(label.position) }, use)
  }

  if not @has(selection) { return none }
  transcript = @transcripts[selection.transcript]
  span = transcript.widened(selection.span)
  if not transcript.is_cleared(span, use) { return none }
  quote_from(transcript, Extract { ..selection, span }, use)
}

// The draft as it would be printed today. A passage may have been protected since it was begun, and
// extracts that grow into each other become one. An extract goes when its transcript is deleted.
pub fn Archive.widened(self, draft: Draft) -> Draft {
  claim result.heading == draft.heading and result.use == draft.use
  claim are_apart(result.extracts) and every extract in result.extracts { @is_whole(extract) }
  claim every id: Int, word: Int {
    has_word(result.extracts, id, word) == @takes_in(draft.extracts, id, word)
  }

  var whole = Draft { ..draft, extracts: [] }
  for at, extract in draft.extracts {
    invariant whole.heading == draft.heading and whole.use == draft.use
    invariant are_apart(whole.extracts) and every kept in whole.extracts { @is_whole(kept) }
    invariant every id: Int, word: Int {
      has_word(whole.extracts, id, word) == @takes_in(draft.extracts[..at], id, word)
    }

    if not @has(extract) { continue }
    whole.add(Extract { ..extract, span: @transcripts[extract.transcript].widened(extract.span) })
  }

  whole
}

// Returns the new handout's number.
pub fn Archive.issue(edit self, draft: Draft, today: Date) -> Int {
  spec is_all_ready = every extract in draft.extracts { (old self).is_ready(extract, draft.use) }
  claim succeeds == (is_all_ready and not draft.extracts.is_empty())
  claim if fails { identical(self, old self) }
  claim if succeeds {
    @handouts.last() is some(issued)
      and @handouts == old @handouts + [issued]
      and issued.number == result
      and issued.heading == draft.heading
      and issued.use == draft.use
      and issued.issued == today
      and issued.recalled is none
      and issued.quotes.map(quote => quote.extract) == (old self).widened(draft).extracts
  }

  claim if succeeds and @handouts.last() is some(issued) {
    every i, extract in (old self).widened(draft).extracts {
      (old self).release(extract, draft.use) == issued.quotes[i]
    }
  }

  if draft.extracts.is_empty() { fail Refusal.no_extracts }
  if not draft.extracts.all(extract => @has(extract)) { fail Refusal.not_agreed }
  extracts = @widened(draft).extracts
  proof joining_keeps_readiness(self, draft, extracts)

  var quotes = List<Quote>()
  for at, extract in extracts {
    invariant quotes.size == at and every i in 0..at {
      quotes[i].extract == extracts[i] and @release(extracts[i], draft.use) == quotes[i]
    }

    quotes.push(@release(extract, draft.use) else fail Refusal.not_agreed)
  }

  number = @next_number
  @handouts.push(Handout { number, heading: draft.heading, use: draft.use, issued: today, quotes })
  @next_number += 1
  number
}

// `date` is when the copies were taken back, or none if they turn out to be still out.
pub fn Archive.set_recalled(edit self, number: Int, date: Date?) {
  claim succeeds == (any handout in old @handouts { handout.number == number })
  claim @handouts.size == old @handouts.size and every at, handout in old @handouts {
    @handouts[at]
      == if handout.number == number { Handout { ..handout, recalled: date } } else { handout }
  }

  position = @handouts.find_where(handout => handout.number == number) else fail Refusal.missing
  @handouts[position].recalled = date
}

// The handouts that have any word of a passage, in any edition, whatever their use, and even if
// they're recalled. A printed label is one of a handout's words. The passage counts today's words.
pub fn Archive.handouts_with(self, passage: Extract) -> List<Handout> {
  claim result == @handouts.filter(handout => @shares_a_word(handout, passage))

  @handouts.filter(handout => handout.quotes.any(quote => @has_any_of(quote, passage)))
}

fn Archive.has_any_of(self, quote: Quote, passage: Extract) -> Bool {
  claim if @transcripts.get(quote.extract.transcript) is some(source)
      and quote.extract.edition <= source.edition() {
    result == is_printed_in(passage, quote, source)
  }

  if quote.extract.transcript != passage.transcript { return false }
  if @followed(quote.extract).overlaps(passage) { return true }
  label = quote.label else return false
  @followed(Extract { ..quote.extract, span: Span.of_word(label.position) }).overlaps(passage)
}

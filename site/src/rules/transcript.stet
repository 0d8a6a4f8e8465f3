// An interview's words, and the marks that have been made on them.
import json { Json }
import time { Date }
import ./correction { Correction }
import ./editions {
  size_before, descends_from, followed, origin_of, undone, undone_in_turn, words_before,
}
import ./marks {
  Consent, Kind, Lifting, Mark, Stamp, Use, consent_for, has_each_keepers_yes, has_held_gap,
  is_agreed, is_intact, moved_marks, is_withdrawn, keeps_history, only_wishes_count,
  agreement_has_each_yes,
}
import ./span { Span, widen }
import ./words { runs_of, spelling_of, split_words }

pub data Details {
  title: Text,
  speaker: Text,
  dialect: Text = "",
  contact: Text,
  how_to_reach: Text = "",
  is_sample: Bool = false,
}

// A form that began with `opened` changes only the fields that were edited in it, since another tab
// may have changed the rest.
pub fn Details.with_edits(self, opened: Details, edited: Details) -> Details {
  Details {
    ..self,
    title: newest(@title, opened.title, edited.title),
    speaker: newest(@speaker, opened.speaker, edited.speaker),
    dialect: newest(@dialect, opened.dialect, edited.dialect),
    contact: newest(@contact, opened.contact, edited.contact),
    how_to_reach: newest(@how_to_reach, opened.how_to_reach, edited.how_to_reach),
  }
}

fn newest(saved: Text, opened: Text, edited: Text) -> Text {
  if edited == opened { saved } else { edited }
}

// `words` are as they read today. A mark is known by its position in `marks`, which never changes.
pub type Transcript {
  pub readonly details: Details,
  pub readonly words: List<Text>,
  pub readonly marks: List<Mark>,
  pub readonly corrections: List<Correction> = [],
}
  claim not @words.is_empty()
  claim every mark in @marks { mark.span.end <= @words.size }

  // The corrections can always be undone, back to the text as it was first pasted.
  claim size_before(@words, @corrections) is not none

  claim every method { @continues(old self) }

pub Transcript is Json { omits_defaults = true }

// Words change only by corrections, which stay on record. Marks are lifted and never erased. And a
// real transcript never turns into a sample, which could be thrown away.
pub spec fn Transcript.continues(self, earlier: Transcript) -> Bool {
  since = @corrections_since(earlier.edition())
  @corrections == earlier.corrections + since
    and undone(@words, since) == some(earlier.words[..])
    and keeps_history(earlier.marks, @marks, since)
    and @details.is_sample == earlier.details.is_sample
}

// Returns none if there's no text.
pub fn Transcript.from_text(details: Details, text: Str) -> Transcript? {
  claim (result is none) == text.is_empty()
  claim if result is some(made) { made.words.join("") == text and made.marks.is_empty() }
  claim if result is some(made) { made.details == details and made.corrections.is_empty() }

  words = split_words(text)
  if words.is_empty() { return none }
  Transcript { details, words, marks: [] }
}

pub fn Transcript.edition(self) -> Size { @corrections.size }

pub fn Transcript.corrections_since(self, edition: Size) -> [Correction] {
  if edition < @corrections.size { @corrections[edition..] } else { [] }
}

pub fn Transcript.first_words(self) -> List<Text> {
  claim never panics
  claim some(result[..]) == undone(@words, @corrections)

  words_before(@words, @corrections) else panic("a transcript's corrections can be undone")
}

// Where the words that a span had in an earlier edition are today.
pub fn Transcript.followed(self, span: Span, edition: Size) -> Span {
  claim every word: Int {
    result.has(word) == descends_from(span, word, @corrections_since(edition))
  }

  claim if edition == @edition() { result == span }

  followed(span, @corrections_since(edition))
}

pub fn Transcript.all(self) -> Span { Span { start: 0, end: @words.size } }

pub fn Transcript.words_in(self, edition: Size) -> List<Text> {
  words_before(@words, @corrections_since(edition))
    else panic("a transcript's corrections can be undone")
}

pub fn Transcript.size_in(self, edition: Size) -> Size {
  size_before(@words, @corrections_since(edition))
    else panic("a transcript's corrections can be undone")
}

// Today's place for those words of an earlier edition, or none if it had no such words.
pub fn Transcript.span_from(self, start: Int, end: Int, edition: Size) -> Span? {
  if edition > @edition() or not (0 <= start < end <= @size_in(edition)) { return none }
  @followed(Span { start, end }, edition)
}

// Whether a correction since that edition has touched any of today's words in a span.
pub fn Transcript.has_changed_in(self, span: Span, edition: Size) -> Bool {
  for at in edition..@edition() {
    correction = @corrections[at]
    if @followed(Span { start: correction.start, end: correction.new_end() }, at + 1)
        .overlaps(span) {
      return true
    }
  }

  false
}

pub fn Transcript.text_of(self, span: Span) -> Text {
  require span.end <= @words.size

  @words[span.start..span.end].join("")
}

pub fn Transcript.has_same_words(self, other: Transcript) -> Bool {
  spelling_of(@words) == spelling_of(other.words)
}

// The checks for copies know a transcript as it reads today, and as it was first pasted.
pub fn Transcript.has_read_as(self, spelling: Text) -> Bool {
  spelling_of(@words) == spelling or (@edition() > 0 and spelling_of(@first_words()) == spelling)
}

pub fn Transcript.has_most_of(self, runs: [Text]) -> Bool {
  are_mostly_in(runs, @words) or (@edition() > 0 and are_mostly_in(runs, @first_words()))
}

// Whether more than half of one text's runs of words are in another too.
fn are_mostly_in(runs: [Text], words: [Text]) -> Bool {
  spec shared = runs.count(run => runs_of(words).has(run))
  claim result == (shared > runs.size - shared)

  own = Set.of(runs_of(words))
  2 * runs.count(run => own.has(run)) > runs.size
}

// Whether it's a sample was settled when it was made, whatever `details` says.
pub fn Transcript.set_details(edit self, details: Details) {
  claim @details == Details { ..details, is_sample: old @details.is_sample }

  @details = Details { ..details, is_sample: @details.is_sample }
}

pub fn Transcript.add_mark(edit self, span: Span, kind: Kind, today: Date, stamps: [Stamp] = []) {
  require span.end <= @words.size
  claim @marks == old @marks + [Mark { span, kind, recorded: today, stamps }]

  @marks.push(Mark { span, kind, recorded: today, stamps })
}

pub fn Transcript.add_marks(edit self, marks: [Mark]) {
  require every mark in marks { mark.span.end <= @words.size }
  claim @marks == old @marks + marks

  @marks.extend(marks)
}

// A mark that's already lifted keeps its first date and reason.
pub fn Transcript.lift_mark(edit self, position: Size, lifting: Lifting) {
  require position < @marks.size
  claim @marks.size == old @marks.size and not @marks[position].stands()
  claim every other in 0..@marks.size { other == position or @marks[other] == (old @marks)[other] }

  if @marks[position].stands() { @marks[position].lifted = lifting }
}

pub fn Transcript.correct(edit self, correction: Correction) {
  require correction.applies_to(@words)
  claim @details == old @details and @corrections == old @corrections + [correction]
  claim @words
    == (old @words)[..correction.start]
      + correction.new_words
      + (old @words)[correction.old_end()..]

  // The text as first pasted is still there to be given back, letter for letter.
  claim undone(@words, @corrections) == undone(old @words, old @corrections)

  // No mark is added, and none is lifted but a phrase that had a replaced word.
  claim @marks.size == old @marks.size and every position, mark in old @marks {
    is_spoiled = mark.kind is :phrase(_)
      and correction.rewording is some(rewording)
      and mark.span.overlaps(rewording.replaced())
    @marks[position].stands() == (mark.stands() and not is_spoiled)
      and @marks[position].stamps == mark.stamps
  }

  // No word that was held is released, and nor is a reworded one. Every other stays agreed.
  claim every word: Int, use: Use {
    is_agreed(@marks, word, use)
      == (origin_of(word, [correction]) is some(origin) and is_agreed(old @marks, origin, use))
  }

  // What was withdrawn stays withdrawn, in whatever words stand for it.
  claim every word: Int, use: Use {
    is_withdrawn(@marks, word, use) == any mark in old @marks {
      mark.lifted is none
        and mark.kind is :withdrawal(wish)
        and wish.uses.has(use)
        and descends_from(mark.span, word, [correction])
    }
  }

  spec (words, corrections) = (@words, @corrections)
  @words.replace_range(correction.start, correction.old_end(), correction.new_words)
  @marks = moved_marks(@marks, correction)
  @corrections.push(correction)
  prove undone(@words, [correction]) == some(words[..])
  proof undone_in_turn(@words, corrections, [correction])
}

// The standing marks that touch a span.
pub fn Transcript.marks_on(self, span: Span) -> List<Mark> {
  @marks.filter(mark => mark.stands() and mark.span.overlaps(span))
}

// Those of them that consent depends on. Most marks are phrases, so leaving those out makes a long
// passage much quicker to check.
pub fn Transcript.wishes_on(self, span: Span) -> List<Mark> {
  @marks.filter(mark => {
    mark.stands()
      and mark.span.overlaps(span)
      and (mark.has_keeper() or mark.kind is :agreement(_) | :withdrawal(_))
  })
}

pub fn Transcript.consent(self, word: Int, use: Use) -> Consent { consent_for(@marks, word, use) }

pub fn Transcript.is_cleared(self, span: Span, use: Use) -> Bool {
  claim result == (every word in span.start..span.end { is_agreed(@marks, word, use) })

  // Silence is never agreement: each word lies inside a yes that somebody recorded.
  claim if result {
    every word in span.start..span.end {
      any mark in @marks { mark.agrees_to(word, use) }
    }
  }

  claim if result { has_each_keepers_yes(@marks, span, use) }

  wishes = @wishes_on(span)
  for word in span.start..span.end {
    proof only_wishes_count(@marks, wishes, word, use)
    if consent_for(wishes, word, use) != :agreed { return false }
  }

  proof agreement_has_each_yes(@marks, span, use)
  true
}

// Whether a standing agreement has lost a word to a rewording, and that word is still held.
pub fn Transcript.holds_reworded_words(self) -> Bool {
  claim result == has_held_gap(@marks)

  @marks.any(mark => {
    :agreement(wish) = mark.kind else return false
    mark.stands() and mark.gaps.any(gap => wish.uses.any(use => not @is_cleared(gap, use)))
  })
}

pub fn Transcript.keeps_whole(self, span: Span) -> Bool {
  claim result == is_intact(@marks, span)

  not @marks.any(mark => mark.protects() and span.cuts(mark.span))
}

// The shortest extract that has the selection and cuts no protected passage.
pub fn Transcript.widened(self, selection: Span) -> Span {
  claim result.contains(selection) and @keeps_whole(result)
  claim every other: Span {
    if other.contains(selection) and @keeps_whole(other) { other.contains(result) }
  }

  claim if selection.end <= @words.size { result.end <= @words.size }

  widen(selection, @marks.filter(mark => mark.protects()).map(mark => mark.span))
}

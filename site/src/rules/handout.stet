// A handout, from the draft that a teacher gathers to the record of what went out.
import json { Json }
import time { Date }
import unicode
import ./editions { descends_from }
import ./labels { is_label_for, label_before }
import ./marks { Mark, Use, is_agreed, is_intact }
import ./span { Span }
import ./transcript { Transcript }

// The span counts the words of that edition of the transcript, so a correction can't make it mean
// others.
pub data Extract { transcript: Int, span: Span, edition: Size = 0 }
pub Extract is Json { omits_defaults = true }

pub fn extract_from(id: Int, transcript: Transcript, span: Span) -> Extract {
  Extract { transcript: id, span, edition: transcript.edition() }
}

pub fn Extract.overlaps(self, other: Extract) -> Bool {
  @transcript == other.transcript and @span.overlaps(other.span)
}

pub data Heading { title: Text = "", teacher: Text = "", audience: Text = "" }

pub fn Heading.trimmed(self) -> Heading {
  Heading {
    title: unicode.trim(@title),
    teacher: unicode.trim(@teacher),
    audience: unicode.trim(@audience),
  }
}

// A draft is only a request. Nothing in it is released until the archive issues it.
pub data Draft {
  heading: Heading = Heading {},
  use: Use = :classroom,
  extracts: List<Extract> = [],
}

pub Draft is Json

pub fn Draft.has(self, extract: Extract) -> Bool {
  @extracts.any(kept => kept.transcript == extract.transcript and kept.span.contains(extract.span))
}

// Extracts that overlap become one, in the place of the first, so that no words are printed twice.
pub fn Draft.add(edit self, extract: Extract) {
  claim @heading == old @heading and @use == old @use

  // The draft gains the words that were chosen and no others, and loses none.
  claim every id: Int, word: Int {
    has_word(@extracts, id, word)
      == (has_word(old @extracts, id, word)
        or (id == extract.transcript and extract.span.has(word)))
  }

  claim if are_apart(old @extracts) { are_apart(@extracts) }
  claim @has(extract)
  claim every kept in @extracts { has_ends_from(kept, old @extracts + [extract]) }
  claim every kept in @extracts {
    (old @extracts).has(kept)
      or (kept.transcript, kept.edition) == (extract.transcript, extract.edition)
  }

  claim @extracts.filter(kept => not kept.overlaps(extract))
    == (old @extracts).filter(kept => not kept.overlaps(extract))

  place = @extracts.find_where(kept => kept.overlaps(extract)) else @extracts.size
  merged = Extract { ..extract, span: span_joining(extract, @extracts) }
  @extracts.retain(kept => not kept.overlaps(extract))
  spec others = @extracts
  @extracts.insert(place, merged)
  prove @extracts[place] == merged
  prove @extracts == others[..place] + [merged] + others[place..]
}

// The shortest span that has an extract, and each of the others that overlaps it.
fn span_joining(extract: Extract, others: [Extract]) -> Span {
  claim result.contains(extract.span)
  claim every other in others {
    if other.overlaps(extract) { result.contains(other.span) }
  }

  claim result.start == extract.span.start
    or any other in others { other.overlaps(extract) and other.span.start == result.start }
  claim result.end == extract.span.end
    or any other in others { other.overlaps(extract) and other.span.end == result.end }

  var span = extract.span
  for other in others {
    if other.overlaps(extract) { span = span.joined(other.span) }
  }

  span
}

pub spec fn has_word(extracts: [Extract], id: Int, word: Int) -> Bool {
  any extract in extracts {
    extract.transcript == id and extract.span.start <= word < extract.span.end
  }
}

// It begins where one of the others does, and ends where one of them does.
spec fn has_ends_from(extract: Extract, others: [Extract]) -> Bool {
  (id, span) = (extract.transcript, extract.span)
  has_start = any other in others { other.transcript == id and other.span.start == span.start }
  has_start and any other in others { other.transcript == id and other.span.end == span.end }
}

pub spec fn are_apart(extracts: [Extract]) -> Bool {
  every i, a in extracts {
    every j, b in extracts {
      i == j
        or a.transcript != b.transcript
        or a.span.end <= b.span.start
        or b.span.end <= a.span.start
    }
  }
}

pub data Gloss { phrase: Text, meaning: Text }

// A line's label, with its spacing. Its position counts the same edition as its quote's extract.
pub data Label { position: Size, word: Text }

// An extract as it was printed.
pub data Quote {
  extract: Extract,
  words: List<Text>,
  title: Text,
  speaker: Text,
  is_sample: Bool,
  acknowledgments: List<Text>,
  glossary: List<Gloss>,
  label: Label? = none,
} where is_in_front(label, extract.span)

fn is_in_front(label: Label?, span: Span) -> Bool { (label?.position else -1) < span.start }

// A handout from before there were labels takes no more room than it did.
pub Quote is Json { omits_defaults = true }

// What's printed in front of its words. Dots stand for any that were left out after the label.
pub fn Quote.lead_in(self) -> Text {
  label = @label else return ""
  unicode.trim(label.word) + if label.position + 1 == @extract.span.start { " " } else { " … " }
}

// Where its words are today.
pub fn Quote.place_in(self, transcript: Transcript) -> Span {
  transcript.followed(@extract.span, @extract.edition)
}

pub fn Quote.label_place_in(self, transcript: Transcript) -> Span? {
  transcript.followed(Span.of_word((try @label).position), @extract.edition)
}

// Where all that it prints is today, including its label.
pub fn Quote.places_in(self, transcript: Transcript) -> List<Span> {
  spec since = transcript.corrections_since(@extract.edition)
  claim every word: Int {
    (any place in result { place.has(word) })
      == (descends_from(@extract.span, word, since)
        or (@label is some(label) and descends_from(Span.of_word(label.position), word, since)))
  }

  places_of(@place_in(transcript), @label_place_in(transcript))
}

// And where it was when it was printed.
pub spec fn Quote.printed_places(self) -> List<Span> {
  places_of(@extract.span, @label.map(label => Span.of_word(label.position)))
}

// A label that's next to its extract is one place with it, since a passage may be whole across
// them.
pub fn places_of(span: Span, label: Span?) -> List<Span> {
  claim every word: Int {
    (any place in result { place.has(word) }) == (span.has(word) or (label?.has(word) else false))
  }

  claim every a in result {
    every b in result { a == b or a.end < b.start or b.end < a.start }
  }

  place = label else return [span]
  if place.end < span.start or span.end < place.start {
    [place, span]
  } else {
    [place.joined(span)]
  }
}

// It names the speaker as the family does, with the acknowledgments that touch its places and no
// others.
pub spec fn Quote.credits(self, transcript: Transcript, places: [Span]) -> Bool {
  @speaker == transcript.details.speaker
    and are_acknowledgments_of(@acknowledgments, transcript.marks, places)
}

spec fn are_acknowledgments_of(texts: [Text], marks: [Mark], places: [Span]) -> Bool {
  has_each = every mark in marks {
    if touches(mark, places) and mark.kind is :acknowledgment(text) { texts.has(text) }
  }

  has_each and every text in texts {
    any mark in marks {
      touches(mark, places) and mark.kind is :acknowledgment(said) and said == text
    }
  }
}

spec fn touches(mark: Mark, places: [Span]) -> Bool {
  mark.lifted is none
    and any place in places { mark.span.start < place.end and place.start < mark.span.end }
}

// It has the label of the line where it starts, letter for letter, just if that may be released.
pub spec fn Quote.is_labelled_from(self, transcript: Transcript, use: Use) -> Bool {
  label = @label
    else return every first: Size { not may_label(transcript, first, @extract.span, use) }

  may_label(transcript, label.position, @extract.span, use)
    and label.word == transcript.words[label.position]
}

spec fn may_label(transcript: Transcript, first: Size, span: Span, use: Use) -> Bool {
  is_label_for(transcript.words, first, span.start)
    and is_agreed(transcript.marks, first, use)
    and is_intact(transcript.marks, Span.of_word(first))
}

// Its glossary has the phrases that lie wholly inside it, letter for letter, and nothing else.
pub spec fn Quote.explains(self, transcript: Transcript) -> Bool {
  is_glossary_of(@glossary, transcript, @extract.span)
}

spec fn is_glossary_of(glossary: [Gloss], transcript: Transcript, span: Span) -> Bool {
  has_each = every mark in transcript.marks {
    if lies_in(mark, span) and mark.kind is :phrase(_) {
      any gloss in glossary { is_gloss_of(gloss, mark, transcript) }
    }
  }

  has_each and every gloss in glossary {
    any mark in transcript.marks { lies_in(mark, span) and is_gloss_of(gloss, mark, transcript) }
  }
}

spec fn lies_in(mark: Mark, span: Span) -> Bool {
  mark.lifted is none and span.start <= mark.span.start and mark.span.end <= span.end
}

spec fn is_gloss_of(gloss: Gloss, mark: Mark, transcript: Transcript) -> Bool {
  mark.span.end <= transcript.words.size
    and gloss.phrase == transcript.words[mark.span.start..mark.span.end].join("")
    and mark.kind is :phrase(meaning)
    and gloss.meaning == meaning
}

pub data Handout {
  key number: Int,
  heading: Heading,
  use: Use,
  issued: Date,
  quotes: List<Quote>,
  recalled: Date? = none,
}

// Whether it has been recalled doesn't count.
pub fn Handout.is_same_as(self, other: Handout) -> Bool {
  claim result == (Handout { ..self, recalled: none } == Handout { ..other, recalled: none })

  Handout { ..self, recalled: other.recalled } == other
}

pub fn Handout.is_sample(self) -> Bool {
  // One real extract makes it a real handout.
  claim result == not (any quote in @quotes { not quote.is_sample })

  @quotes.all(quote => quote.is_sample)
}

pub fn quote_from(transcript: Transcript, extract: Extract, use: Use) -> Quote {
  require extract.span.end <= transcript.words.size
  claim result.extract == extract
  claim result.words == transcript.words[extract.span.start..extract.span.end]
  claim result.title == transcript.details.title
  claim result.is_sample == transcript.details.is_sample
  claim result.credits(transcript, result.printed_places()) and result.explains(transcript)
  claim result.is_labelled_from(transcript, use)

  label = label_for(transcript, extract.span, use)
  Quote {
    extract,
    words: transcript.words[extract.span.start..extract.span.end],
    title: transcript.details.title,
    speaker: transcript.details.speaker,
    is_sample: transcript.details.is_sample,
    acknowledgments: acknowledgments_for(transcript, places_of(extract.span, label)),
    glossary: glossary_for(transcript, extract.span),
    label: label.map(place => Label { position: place.start, word: transcript.words[place.start] }),
  }
}

// The label to print in front of an extract. It's a word like any other, so it's left off if it
// isn't agreed, or if it has to stay with other words.
pub fn label_for(transcript: Transcript, span: Span, use: Use) -> Span? {
  place = Span.of_word(try label_before(transcript.words, span.start))
  if transcript.is_cleared(place, use) and transcript.keeps_whole(place) { place } else { none }
}

// An acknowledgment goes with any word of its passage.
pub fn acknowledgments_for(transcript: Transcript, places: [Span]) -> List<Text> {
  claim are_acknowledgments_of(result, transcript.marks, places)

  var texts = List<Text>()
  for mark in transcript.marks {
    if mark.stands() and mark.kind is :acknowledgment(text) {
      is_touched = places.any(place => place.overlaps(mark.span))
      if is_touched and not texts.has(text) { texts.push(text) }
    }
  }

  texts
}

// A phrase that runs past the extract is left out, since its other words weren't checked.
fn glossary_for(transcript: Transcript, span: Span) -> List<Gloss> {
  claim is_glossary_of(result, transcript, span)

  inside = transcript.marks.filter(mark => mark.stands() and span.contains(mark.span))
  inside.sorted_by(mark => mark.span.start).filter_map(mark => {
    :phrase(meaning) = mark.kind else return none
    Gloss { phrase: transcript.text_of(mark.span), meaning }
  })
}

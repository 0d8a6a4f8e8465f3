// A handout, from the draft that a teacher gathers to the record of what went out.
import json { Json }
import time { Date }
import unicode
import ./marks { Use }
import ./span { Span }
import ./transcript { Transcript }

pub data Extract { transcript: Int, span: Span }

pub fn Extract.overlaps(self, other: Extract) -> Bool {
  @transcript == other.transcript and @span.overlaps(other.span)
}

pub data Heading { title: Text = "", teacher: Text = "", audience: Text = "" }

pub fn Heading.trimmed(self) -> Heading {
  Heading {
    title: unicode.trim(@title),
    teacher: unicode.trim(@teacher),
    audience: unicode.trim(@audience),
  }
}

// A draft is only a request. Nothing in it is released until the archive issues it.
pub data Draft {
  heading: Heading = Heading {},
  use: Use = :classroom,
  extracts: List<Extract> = [],
}

pub Draft is Json

pub fn Draft.has(self, extract: Extract) -> Bool {
  @extracts.any(kept => kept.transcript == extract.transcript and kept.span.contains(extract.span))
}

// Extracts that overlap become one, in the place of the first, so that no words are printed twice.
pub fn Draft.add(edit self, extract: Extract) {
  place = @extracts.find_where(kept => kept.overlaps(extract)) else @extracts.size
  var span = extract.span
  for kept in @extracts {
    if kept.overlaps(extract) { span = span.joined(kept.span) }
  }

  @extracts.retain(kept => not kept.overlaps(extract))
  @extracts.insert(place, Extract { ..extract, span })
}

pub data Gloss { phrase: Text, meaning: Text }

// An extract as it was printed.
pub data Quote {
  extract: Extract,
  words: List<Text>,
  title: Text,
  speaker: Text,
  is_sample: Bool,
  acknowledgments: List<Text>,
  glossary: List<Gloss>,
}

pub data Handout {
  key number: Int,
  heading: Heading,
  use: Use,
  issued: Date,
  quotes: List<Quote>,
  recalled: Date? = none,
}

// Whether it has been recalled doesn't count.
pub fn Handout.is_same_as(self, other: Handout) -> Bool {
  claim result == (Handout { ..self, recalled: none } == Handout { ..other, recalled: none })

  Handout { ..self, recalled: other.recalled } == other
}

pub fn Handout.is_sample(self) -> Bool {
  // One real extract makes it a real handout.
  claim result == not (any quote in @quotes { not quote.is_sample })

  @quotes.all(quote => quote.is_sample)
}

pub fn Handout.has_any_of(self, passage: Extract) -> Bool {
  @quotes.any(quote => quote.extract.overlaps(passage))
}

pub fn quote_from(transcript: Transcript, extract: Extract) -> Quote {
  require extract.span.end <= transcript.words.size
  claim result.extract == extract
  claim result.words == transcript.words[extract.span.start..extract.span.end]
  claim result.acknowledgments == acknowledgments_for(transcript, extract.span)

  Quote {
    extract,
    words: transcript.words[extract.span.start..extract.span.end],
    title: transcript.details.title,
    speaker: transcript.details.speaker,
    is_sample: transcript.details.is_sample,
    acknowledgments: acknowledgments_for(transcript, extract.span),
    glossary: glossary_for(transcript, extract.span),
  }
}

// An acknowledgment goes with any word of its passage.
pub fn acknowledgments_for(transcript: Transcript, span: Span) -> List<Text> {
  claim every mark in transcript.marks {
    if mark.stands() and span.overlaps(mark.span) and mark.kind is :acknowledgment(wording) {
      result.has(wording)
    }
  }

  var wordings = List<Text>()
  for mark in transcript.marks {
    if mark.stands() and span.overlaps(mark.span) and mark.kind is :acknowledgment(wording) {
      if not wordings.has(wording) { wordings.push(wording) }
    }
  }

  wordings
}

// A phrase that runs past the extract is left out, since its other words weren't checked.
fn glossary_for(transcript: Transcript, span: Span) -> List<Gloss> {
  inside = transcript.marks.filter(mark => mark.stands() and span.contains(mark.span))
  inside.sorted_by(mark => mark.span.start).filter_map(mark => {
    :phrase(meaning) = mark.kind else return none
    Gloss { phrase: transcript.text_of(mark.span), meaning }
  })
}

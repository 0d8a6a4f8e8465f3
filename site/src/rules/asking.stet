// Whom to ask about the words of an extract that aren't agreed.
import ./marks { Consent, Mark, Use, is_agreed }
import ./span { Span }
import ./transcript { Transcript }

pub data Ask { person: Text, consent: Consent, passages: List<Span> }

// People are listed in the order that their words come.
pub fn whom_to_ask(transcript: Transcript, extract: Span, use: Use) -> List<Ask> {
  var asks = Map<(Text, Consent), List<Span>>()
  for word in extract.start..extract.end {
    consent = transcript.consent(word, use)
    for person in people_for(transcript, word, use) {
      add_word(edit asks.get_or_insert((person, consent), []), word)
    }
  }

  asks.map(((person, consent), passages) => Ask { person, consent, passages })
}

// A withdrawn word is for whoever withdrew it. Any other is for the keepers of the protected
// passages that it's in, or else for the family's contact.
fn people_for(transcript: Transcript, word: Int, use: Use) -> List<Text> {
  claim result.is_empty() == is_agreed(transcript.marks, word, use)

  match transcript.consent(word, use) {
    :agreed => []
    :withdrawn => transcript.marks.filter(mark => mark.withdraws(word, use)).map(person_named)
    :silent => {
      passages = transcript.marks.filter(mark => mark.protects() and mark.span.has(word))
      keepers = passages.map(person_named).filter(keeper => not keeper.is_empty())
      if keepers.is_empty() { [transcript.details.contact] } else { keepers }
    }
  }
}

fn person_named(mark: Mark) -> Text {
  match mark.kind {
    :whole(protection) => protection.keeper
    :agreement(wish) | :withdrawal(wish) => wish.by
    :phrase(_) | :acknowledgment(_) => ""
  }
}

fn add_word(edit passages: List<Span>, word: Size) {
  if edit passages.last() is some(last) and last.end >= word {
    last.end = word + 1
  } else {
    passages.push(Span.of_word(word))
  }
}

// Everyone whose standing agreement to this use covers some of the extract.
pub fn who_agreed(transcript: Transcript, extract: Span, use: Use) -> List<Text> {
  agreements = transcript.marks_on(extract)
    .filter(mark => { mark.kind is :agreement(wish) and wish.uses.has(use) })

  distinct(agreements.map(person_named))
}

// The keepers of the protected passages that a span touches.
pub fn keepers_of(transcript: Transcript, span: Span) -> List<Text> {
  keepers = transcript.marks_on(span).filter(mark => mark.protects()).map(person_named)
  distinct(keepers.filter(keeper => not keeper.is_empty()))
}

// Everyone that a transcript names, beginning with the family's contact.
pub fn people_of(transcript: Transcript) -> List<Text> {
  named = transcript.marks.map(person_named).filter(name => not name.is_empty())
  distinct([transcript.details.contact, transcript.details.speaker] + named)
}

fn distinct(names: [Text]) -> List<Text> { Map.of(names, name => (name, true)).keys() }

// Whom to ask about the words of an extract that aren't agreed.
import unicode
import ./marks { Consent, Mark, Use, has_said_yes, is_agreed, is_same_name, is_withdrawn }
import ./span { Span }
import ./transcript { Transcript }

pub data Ask { person: Text, consent: Consent, passages: List<Span> }

type Asks = Map<(Text, Consent), List<Span>>

// People are listed in the order that their words come.
pub fn whom_to_ask(transcript: Transcript, extract: Span, use: Use) -> List<Ask> {
  // Nobody is asked about a word that isn't theirs to answer for, and none is called silent if
  // it's withdrawn, since that would offer a request for it.
  claim every ask in result {
    every word: Int {
      if covers(ask.passages, word) {
        extract.has(word)
          and answers_for(ask.person, transcript, word, use)
          and ask.consent == transcript.consent(word, use)
      }
    }
  }

  // Nobody who answers for a word is passed over.
  claim every word in extract.start..extract.end {
    every person: Text {
      if answers_for(person, transcript, word, use) {
        any ask in result { ask.person == person and covers(ask.passages, word) }
      }
    }
  }

  // There's always someone to ask about a word that's held.
  claim every word in extract.start..extract.end {
    is_agreed(transcript.marks, word, use) or any ask in result { covers(ask.passages, word) }
  }

  var asks = Asks()
  for word in extract.start..extract.end {
    invariant every earlier in extract.start..word {
      is_agreed(transcript.marks, earlier, use)
        or any person: Text { answers_for(person, transcript, earlier, use) }
    }

    invariant every person: Text, consent: Consent, earlier: Int {
      is_listed(asks, (person, consent), earlier)
        == (extract.start <= earlier < word
          and consent == transcript.consent(earlier, use)
          and answers_for(person, transcript, earlier, use))
    }

    people = people_for(transcript, word, use)
    prove people.is_empty() or answers_for(people[0], transcript, word, use)
    list_word(edit asks, word, transcript.consent(word, use), people)
  }

  asks.map(((person, consent), passages) => Ask { person, consent, passages })
}

fn list_word(edit asks: Asks, word: Size, consent: Consent, people: [Text]) {
  proved require ends_by(asks, word + 1)
  claim ends_by(asks, word + 1)
  claim every key: (Text, Consent), other: Int {
    is_new = other == word and key.1 == consent and people.has(key.0)
    is_listed(asks, key, other) == (is_new or is_listed(old asks, key, other))
  }

  for at, person in people {
    invariant ends_by(asks, word + 1)
    invariant every key: (Text, Consent), other: Int {
      is_new = other == word and key.1 == consent and people[..at].has(key.0)
      is_listed(asks, key, other) == (is_new or is_listed(old asks, key, other))
    }

    add_word(edit asks.get_or_insert((person, consent), []), word)
  }
}

spec fn is_listed(asks: Asks, key: (Text, Consent), word: Int) -> Bool {
  asks.get(key) is some(passages) and covers(passages, word)
}

spec fn ends_by(asks: Asks, end: Int) -> Bool {
  every _, passages in asks {
    every passage in passages { passage.end <= end }
  }
}

spec fn covers(passages: [Span], word: Int) -> Bool {
  any passage in passages { passage.start <= word < passage.end }
}

// A withdrawn word is for whoever withdrew it, or the family's contact if that isn't known. Any
// other that isn't agreed is for those of its keepers who haven't said yes, or for the family's
// contact if it has no keeper. A name is given in one form, so that nobody is listed twice for how
// their macrons were typed.
spec fn answers_for(person: Text, transcript: Transcript, word: Int, use: Use) -> Bool {
  marks = transcript.marks
  if is_agreed(marks, word, use) { return false }
  if is_withdrawn(marks, word, use) {
    return any mark in marks {
      is_on(mark, word)
        and mark.kind is :withdrawal(wish)
        and wish.uses.has(use)
        and person == unicode.nfc(if wish.by == "" { transcript.details.contact } else { wish.by })
    }
  }

  has_keeper = any mark in marks {
    is_on(mark, word) and mark.kind is :whole(protection) and protection.keeper != ""
  }

  if not has_keeper { return person == unicode.nfc(transcript.details.contact) }
  any mark in marks {
    is_on(mark, word)
      and mark.kind is :whole(protection)
      and protection.keeper != ""
      and unicode.nfc(protection.keeper) == person
      and not has_said_yes(protection.keeper, marks, word, use)
  }
}

spec fn is_on(mark: Mark, word: Int) -> Bool {
  mark.lifted is none and mark.span.start <= word < mark.span.end
}

fn people_for(transcript: Transcript, word: Int, use: Use) -> List<Text> {
  claim result.is_empty() == is_agreed(transcript.marks, word, use)
  claim every person: Text {
    result.has(person) == answers_for(person, transcript, word, use)
  }

  marks = transcript.marks
  holding: List<Mark> = match transcript.consent(word, use) {
    :agreed => return []
    :withdrawn => marks.filter(mark => mark.withdraws(word, use))
    :silent => marks.filter(mark => mark.awaits_keeper(marks, word, use))
  }

  contact = transcript.details.contact
  if holding.is_empty() { return [unicode.nfc(contact)] }
  holding.map(mark => unicode.nfc(if mark.person() == "" { contact } else { mark.person() }))
}

fn add_word(edit passages: List<Span>, word: Size) {
  proved require every passage in passages { passage.end <= word + 1 }
  claim every passage in passages { passage.end <= word + 1 }
  claim every other: Int {
    covers(passages, other) == (other == word or covers(old passages, other))
  }

  if edit passages.last() is some(last) and last.end >= word {
    last.end = word + 1
  } else {
    passages.push(Span.of_word(word))
  }
}

// Everyone whose standing agreement to this use counts for some of the extract.
pub fn who_agreed(transcript: Transcript, extract: Span, use: Use) -> List<Text> {
  marks = transcript.marks_on(extract)
  agreements = marks.filter(mark => counts_in(extract, mark, marks, use))
  distinct(agreements.map(mark => mark.person()))
}

fn counts_in(extract: Span, agreement: Mark, marks: [Mark], use: Use) -> Bool {
  for word in extract.start..extract.end {
    if not agreement.agrees_to(word, use) { continue }
    keepers = marks.filter(mark => mark.has_keeper() and mark.span.has(word))
    is_keeper = keepers.any(mark => is_same_name(mark.person(), agreement.person()))
    if keepers.is_empty() or is_keeper { return true }
  }

  false
}

// The keepers of the protected passages that a span touches.
pub fn keepers_of(transcript: Transcript, span: Span) -> List<Text> {
  keepers = transcript.marks_on(span).filter(mark => mark.protects()).map(mark => mark.person())
  distinct(keepers.filter(keeper => not keeper.is_empty()))
}

// Everyone that a transcript names, beginning with the family's contact.
pub fn people_of(transcript: Transcript) -> List<Text> {
  named = transcript.marks.map(mark => mark.person()).filter(name => not name.is_empty())
  distinct([transcript.details.contact, transcript.details.speaker] + named)
}

pub fn distinct(names: [Text]) -> List<Text> { Set.of(names.map(name => unicode.nfc(name))).keys() }

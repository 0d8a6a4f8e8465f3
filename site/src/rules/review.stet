// Checks a handout that has gone out against the families' wishes as they are today.
import unicode
import ./archive { Archive }
import ./handout { Handout, Quote, acknowledgments_for }
import ./labels { is_label_for, label_before }
import ./marks { Consent, Mark, Use, has_each_keepers_yes, is_agreed, is_intact, is_withdrawn }
import ./span { Span }
import ./transcript { Transcript }
import ./words { is_same_word }

pub table Concern | label: Str {
  withdrawn       | "It has words that were withdrawn."
  unagreed        | "It has words whose agreement no longer stands."
  cut             | "It cuts a passage that must now stay whole."
  miscredited     | "Its acknowledgments or its speaker’s name are out of date."
  retitled        | "It gives a transcript’s old title."
  corrected       | "Its words have since been corrected in the transcript."
  mislabelled     | "It has a speaker’s label from another line."
}

pub table Status | label: Str {
  to_recall      | "Needs recall"
  in_use         | "In use"
  recalled       | "Recalled"
}

pub fn status_of(archive: Archive, handout: Handout) -> Status {
  // A handout is only ever shown as in use if it could be issued again today.
  claim if result == :in_use {
    every quote in handout.quotes { is_still_right(archive, quote, handout.use) }
  }

  // And nobody is told to recall one that's still right.
  claim if result == :to_recall {
    any quote in handout.quotes { not is_still_right(archive, quote, handout.use) }
  }

  // Not one word that a family has taken back from this use stays in circulation unnoticed.
  claim if result == :in_use {
    every quote in handout.quotes {
      source = archive.transcripts[quote.extract.transcript]
      every mark in source.marks {
        if mark.lifted is none and mark.kind is :withdrawal(wish) and wish.uses.has(handout.use) {
          every place in quote.places_in(source) { not place.overlaps(mark.span) }
        }
      }
    }
  }

  // Nor does one whose keeper hasn't agreed to it, even if they were named after it went out.
  claim if result == :in_use {
    every quote in handout.quotes {
      source = archive.transcripts[quote.extract.transcript]
      every place in quote.places_in(source) {
        has_each_keepers_yes(source.marks, place, handout.use)
      }
    }
  }

  // It puts no words in the mouth of someone whose line they aren't on.
  claim if result == :in_use {
    every quote in handout.quotes {
      if quote.label is some(label) {
        source = archive.transcripts[quote.extract.transcript]
        is_on_a_line_of(label.word, source.words, quote.place_in(source).start)
      }
    }
  }

  // It prints no detail of a transcript that a handout issued today wouldn't.
  claim if result == :in_use {
    every quote in handout.quotes {
      details = archive.transcripts[quote.extract.transcript].details
      (quote.title, quote.speaker) == (details.title, details.speaker)
    }
  }

  claim (result == :recalled) == (handout.recalled is not none)

  if handout.recalled is not none { return :recalled }
  if concerns_of(archive, handout).is_empty() { :in_use } else { :to_recall }
}

// This calls none of the code that it judges, but for finding the places, which has its own claims.
spec fn is_still_right(archive: Archive, quote: Quote, use: Use) -> Bool {
  transcript = archive.transcripts.get(quote.extract.transcript) else return false
  places = quote.places_in(transcript)
  are_agreed(transcript.marks, places, use)
    and (every place in places { is_intact(transcript.marks, place) })
    and quote.credits(transcript, places)
    and quote.title == transcript.details.title
    and is_as_printed(transcript, quote)
}

spec fn are_agreed(marks: [Mark], places: [Span], use: Use) -> Bool {
  claim if result {
    every place in places {
      has_each_keepers_yes(marks, place, use)
        and every word in place.start..place.end { not is_withdrawn(marks, word, use) }
    }
  }

  every place in places {
    every word in place.start..place.end { is_agreed(marks, word, use) }
  }
}

spec fn is_as_printed(transcript: Transcript, quote: Quote) -> Bool {
  place = quote.place_in(transcript)
  has_words_at(transcript, place, quote.words)
    and if quote.label is some(label) and quote.label_place_in(transcript) is some(label_place) {
      has_words_at(transcript, label_place, [label.word])
        and is_on_a_line_of(label.word, transcript.words, place.start)
    }
}

spec fn has_words_at(transcript: Transcript, place: Span, words: [Text]) -> Bool {
  place.end <= transcript.words.size and place.size() == words.size and every at, word in words {
    unicode.trim(word) == unicode.trim(transcript.words[place.start + at])
  }
}

spec fn is_on_a_line_of(label: Text, words: [Text], position: Int) -> Bool {
  any first in 0..words.size {
    is_label_for(words, first, position) and unicode.trim(words[first]) == unicode.trim(label)
  }
}

pub fn concerns_of(archive: Archive, handout: Handout) -> List<Concern> {
  Concern.all.filter(concern => {
    handout.quotes.any(quote => {
      transcript =
        archive.transcripts.get(quote.extract.transcript) else return concern == :unagreed
      has_concern(transcript, quote, handout.use, concern)
    })
  })
}

fn has_concern(transcript: Transcript, quote: Quote, use: Use, concern: Concern) -> Bool {
  spec marks = transcript.marks
  spec places = quote.places_in(transcript)

  // The reason that staff are given is the true one.
  claim result == match concern {
    :withdrawn => any place in places {
      any word in place.start..place.end { is_withdrawn(marks, word, use) }
    }
    :unagreed => any place in places {
      any word in place.start..place.end {
        not is_agreed(marks, word, use) and not is_withdrawn(marks, word, use)
      }
    }
    :cut => any place in places { not is_intact(marks, place) }
    :miscredited => not quote.credits(transcript, places)
    :retitled => quote.title != transcript.details.title
    :corrected => not is_as_printed(transcript, quote) and not was_mislabelled(transcript, quote)
    :mislabelled => not is_as_printed(transcript, quote) and was_mislabelled(transcript, quote)
  }

  match concern {
    :withdrawn => has_word_that_is(:withdrawn, transcript, quote.places_in(transcript), use)
    :unagreed => has_word_that_is(:silent, transcript, quote.places_in(transcript), use)
    :cut => quote.places_in(transcript).any(place => not transcript.keeps_whole(place))
    :miscredited => not is_credited(transcript, quote.places_in(transcript), quote)
    :retitled => quote.title != transcript.details.title
    :corrected => not reads_as_printed(transcript, quote) and not was_mislabelled(transcript, quote)
    :mislabelled => not reads_as_printed(transcript, quote) and was_mislabelled(transcript, quote)
  }
}

// Whether its label was wrong on the day that it was issued. That could happen while only a newline
// ended a line.
fn was_mislabelled(transcript: Transcript, quote: Quote) -> Bool {
  label = quote.label else return false
  words = transcript.words_in(quote.extract.edition)
  first = label_before(words, quote.extract.span.start) else return true
  not is_same_word(label.word, words[first])
}

fn has_word_that_is(consent: Consent, transcript: Transcript, places: [Span], use: Use) -> Bool {
  claim result == any place in places {
    any word in place.start..place.end {
      is_agreed(transcript.marks, word, use) == (consent == :agreed)
        and is_withdrawn(transcript.marks, word, use) == (consent == :withdrawn)
    }
  }

  for place in places {
    for word in place.start..place.end {
      if transcript.consent(word, use) == consent { return true }
    }
  }

  false
}

fn reads_as_printed(transcript: Transcript, quote: Quote) -> Bool {
  claim result == is_as_printed(transcript, quote)

  place = quote.place_in(transcript)
  if not reads_as(transcript, place, quote.words) { return false }
  (some(label), some(label_place)) =
    (quote.label, quote.label_place_in(transcript)) else return true

  // A correction that touches neither of them can still put the extract on someone else's line.
  reads_as(transcript, label_place, [label.word])
    and label_before(transcript.words, place.start) is some(first)
    and is_same_word(label.word, transcript.words[first])
}

fn reads_as(transcript: Transcript, place: Span, words: [Text]) -> Bool {
  claim result == has_words_at(transcript, place, words)

  if place.end > transcript.words.size or place.size() != words.size { return false }
  for at, word in words {
    if not is_same_word(word, transcript.words[place.start + at]) { return false }
  }

  true
}

// A family may ask for an acknowledgment to be dropped as well as added, or for the speaker to be
// named differently.
fn is_credited(transcript: Transcript, places: [Span], quote: Quote) -> Bool {
  claim result == quote.credits(transcript, places)

  wanted = acknowledgments_for(transcript, places)
  quote.speaker == transcript.details.speaker
    and wanted.all(text => quote.acknowledgments.has(text))
    and quote.acknowledgments.all(text => wanted.has(text))
}

pub fn handouts_to_recall(archive: Archive) -> List<Handout> {
  claim result == archive.handouts.filter(handout => needs_recall(archive, handout))

  archive.handouts.filter(handout => status_of(archive, handout) == :to_recall)
}

spec fn needs_recall(archive: Archive, handout: Handout) -> Bool {
  handout.recalled is none
    and any quote in handout.quotes { not is_still_right(archive, quote, handout.use) }
}

// The handouts that a correction would leave in need of recall. One that needs it already is left
// out, unless the correction is to its own words.
pub fn recalls_after(archive: Archive, id: Int, corrected: Transcript) -> List<Handout> {
  correction = corrected.corrections.last() else return []
  changed = Span { start: correction.start, end: correction.new_end() }
  archive.handouts.filter(handout => {
    flagged = handout.quotes.filter(quote => {
      quote.extract.transcript == id
        and Concern.all.any(concern => has_concern(corrected, quote, handout.use, concern))
    })

    handout.recalled is none
      and not flagged.is_empty()
      and (flagged.any(quote => quote.places_in(corrected).any(place => place.overlaps(changed)))
        or status_of(archive, handout) == :in_use)
  })
}

// The words of a quote that aren't agreed for its use any more, by the positions that they had when
// it was issued.
pub fn unagreed_words(archive: Archive, quote: Quote, use: Use) -> Set<Int> {
  claim if archive.transcripts.get(quote.extract.transcript) is some(source) {
    every word: Size {
      result.has(word)
        == (prints(quote, word) and not is_still_agreed(source, word, quote.extract.edition, use))
    }
  }

  claim every word in result { prints(quote, word) }

  var positions = Set<Int>()
  for word in quote.extract.span.start..quote.extract.span.end {
    invariant every other in positions { quote.extract.span.start <= other < word }
    invariant if archive.transcripts.get(quote.extract.transcript) is some(source) {
      every done in quote.extract.span.start..word {
        positions.has(done) != is_still_agreed(source, done, quote.extract.edition, use)
      }
    }

    if not is_still_cleared(archive, quote, word, use) { positions.add(word) }
  }

  if quote.label is some(label) and not is_still_cleared(archive, quote, label.position, use) {
    positions.add(label.position)
  }

  positions
}

fn is_still_cleared(archive: Archive, quote: Quote, printed: Size, use: Use) -> Bool {
  claim if archive.transcripts.get(quote.extract.transcript) is some(source) {
    result == is_still_agreed(source, printed, quote.extract.edition, use)
  }

  archive.transcripts.get(quote.extract.transcript) is some(source)
    and source.is_cleared(source.followed(Span.of_word(printed), quote.extract.edition), use)
}

spec fn prints(quote: Quote, word: Int) -> Bool {
  quote.extract.span.has(word) or (quote.label is some(label) and label.position == word)
}

spec fn is_still_agreed(transcript: Transcript, printed: Size, edition: Size, use: Use) -> Bool {
  place = transcript.followed(Span.of_word(printed), edition)
  every word in place.start..place.end { is_agreed(transcript.marks, word, use) }
}

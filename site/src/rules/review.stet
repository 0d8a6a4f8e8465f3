// Checks a handout that has gone out against the families' wishes as they are today.
import ./archive { Archive }
import ./handout { Handout, Quote, acknowledgments_for }
import ./marks { Consent, Use, has_each_keepers_yes, is_agreed, is_intact, is_withdrawn }
import ./transcript { Transcript }

pub table Concern | label: Str {
  withdrawn       | "It has words that were withdrawn."
  unagreed        | "It has words whose agreement no longer stands."
  cut             | "It cuts a passage that must now stay whole."
  miscredited     | "Its acknowledgments or its speaker’s name are out of date."
  retitled        | "It gives a transcript’s old title."
}

pub table Status | label: Str {
  to_recall      | "Needs recall"
  in_use         | "In use"
  recalled       | "Recalled"
}

pub fn status_of(archive: Archive, handout: Handout) -> Status {
  // A handout is only ever shown as in use if it could be issued again today.
  claim if result == :in_use {
    every quote in handout.quotes { is_still_right(archive, quote, handout.use) }
  }

  // And nobody is told to recall one that's still right.
  claim if result == :to_recall {
    any quote in handout.quotes { not is_still_right(archive, quote, handout.use) }
  }

  // Not one word that a family has taken back from this use stays in circulation unnoticed.
  claim if result == :in_use {
    every quote in handout.quotes {
      every mark in archive.transcripts[quote.extract.transcript].marks {
        if mark.lifted is none and mark.kind is :withdrawal(wish) and wish.uses.has(handout.use) {
          not quote.extract.span.overlaps(mark.span)
        }
      }
    }
  }

  // Nor does one whose keeper hasn't agreed to it, even if they were named after it went out.
  claim if result == :in_use {
    every quote in handout.quotes {
      marks = archive.transcripts[quote.extract.transcript].marks
      has_each_keepers_yes(marks, quote.extract.span, handout.use)
    }
  }

  // It prints no detail of a transcript that a handout issued today wouldn't.
  claim if result == :in_use {
    every quote in handout.quotes {
      details = archive.transcripts[quote.extract.transcript].details
      (quote.title, quote.speaker) == (details.title, details.speaker)
    }
  }

  claim (result == :recalled) == (handout.recalled is not none)

  if handout.recalled is not none { return :recalled }
  if concerns_of(archive, handout).is_empty() { :in_use } else { :to_recall }
}

// This calls none of the code that it judges.
spec fn is_still_right(archive: Archive, quote: Quote, use: Use) -> Bool {
  transcript = archive.transcripts.get(quote.extract.transcript) else return false
  span = quote.extract.span
  is_all_agreed = every word in span.start..span.end { is_agreed(transcript.marks, word, use) }
  is_all_agreed
    and is_intact(transcript.marks, span)
    and quote.credits(transcript)
    and quote.title == transcript.details.title
}

pub fn concerns_of(archive: Archive, handout: Handout) -> List<Concern> {
  Concern.all.filter(concern => {
    handout.quotes.any(quote => has_concern(archive, quote, handout.use, concern))
  })
}

fn has_concern(archive: Archive, quote: Quote, use: Use, concern: Concern) -> Bool {
  // The reason that staff are given is the true one.
  claim if archive.transcripts.get(quote.extract.transcript) is some(source) {
    (marks, span) = (source.marks, quote.extract.span)
    result == match concern {
      :withdrawn => any word in span.start..span.end { is_withdrawn(marks, word, use) }
      :unagreed => any word in span.start..span.end {
        not is_agreed(marks, word, use) and not is_withdrawn(marks, word, use)
      }
      :cut => not is_intact(marks, span)
      :miscredited => not quote.credits(source)
      :retitled => quote.title != source.details.title
    }
  }

  transcript = archive.transcripts.get(quote.extract.transcript) else return concern == :unagreed
  match concern {
    :withdrawn => has_word_that_is(:withdrawn, transcript, quote, use)
    :unagreed => has_word_that_is(:silent, transcript, quote, use)
    :cut => not transcript.keeps_whole(quote.extract.span)
    :miscredited => not is_credited(transcript, quote)
    :retitled => quote.title != transcript.details.title
  }
}

fn has_word_that_is(consent: Consent, transcript: Transcript, quote: Quote, use: Use) -> Bool {
  span = quote.extract.span
  for word in span.start..span.end {
    if transcript.consent(word, use) == consent { return true }
  }

  false
}

// A family may ask for an acknowledgment to be dropped as well as added, or for the speaker to be
// named differently.
fn is_credited(transcript: Transcript, quote: Quote) -> Bool {
  claim result == quote.credits(transcript)

  wanted = acknowledgments_for(transcript, quote.extract.span)
  quote.speaker == transcript.details.speaker
    and wanted.all(wording => quote.acknowledgments.has(wording))
    and quote.acknowledgments.all(wording => wanted.has(wording))
}

pub fn handouts_to_recall(archive: Archive) -> List<Handout> {
  claim result == archive.handouts.filter(handout => needs_recall(archive, handout))

  archive.handouts.filter(handout => status_of(archive, handout) == :to_recall)
}

spec fn needs_recall(archive: Archive, handout: Handout) -> Bool {
  handout.recalled is none
    and any quote in handout.quotes { not is_still_right(archive, quote, handout.use) }
}

// The positions of the words in a quote that aren't agreed for its use any more.
pub fn unagreed_words(archive: Archive, quote: Quote, use: Use) -> Set<Int> {
  claim if archive.transcripts.get(quote.extract.transcript) is some(source) {
    every word: Int {
      result.has(word) == (quote.extract.span.has(word) and not is_agreed(source.marks, word, use))
    }
  }

  transcript: read Transcript? = archive.transcripts.get(quote.extract.transcript)
  var positions = Set<Int>()
  for word in quote.extract.span.start..quote.extract.span.end {
    if transcript?.consent(word, use) is not some(:agreed) { positions.add(word) }
  }

  positions
}

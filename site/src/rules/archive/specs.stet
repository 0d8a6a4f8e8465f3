// What the archive's claims mean. None of this runs.
part of archive

import ../editions { origin_of, reaches }
import ../marks { is_intact }
import ../returning { brings_back_each_stamp, respects_liftings, withdraws_wholly }
import ../words { retyped }

spec fn is_quoted_from(quote: Quote, transcript: Transcript) -> Bool {
  (span, edition) = (quote.extract.span, quote.extract.edition)
  edition <= transcript.edition()
    and undone(transcript.words, transcript.corrections[edition..]) is some(words)
    and span.end <= words.size
    and quote.words == words[span.start..span.end]
    and quote.is_sample == transcript.details.is_sample
    and if quote.label is some(label) { label.word == words[label.position] }
}

// Every word has agreement for this use, and every protected passage is all in or all out.
spec fn may_release(transcripts: Map<Int, Transcript>, extract: Extract, use: Use) -> Bool {
  transcript = transcripts.get(extract.transcript) else return false
  span = extract.span
  is_all_agreed = every word in span.start..span.end { is_agreed(transcript.marks, word, use) }
  extract.edition == transcript.edition() and is_all_agreed and is_intact(transcript.marks, span)
}

spec fn is_as_marked(quote: Quote, transcripts: Map<Int, Transcript>, use: Use) -> Bool {
  transcript = transcripts.get(quote.extract.transcript) else return false
  quote.credits(transcript, quote.printed_places())
    and quote.explains(transcript)
    and quote.is_labelled_from(transcript, use)
}

spec fn is_same_apart_from(
  id: Int,
  earlier: Map<Int, Transcript>,
  later: Map<Int, Transcript>,
) -> Bool {
  every other: Int { other == id or later.get(other) == earlier.get(other) }
}

spec fn is_withdrawn_wholly(marks: [Mark], place: Span) -> Bool {
  any mark in marks { mark.span == place and withdraws_wholly(mark) }
}

spec fn is_corrected_from(
  later: Transcript,
  earlier: Transcript,
  span: Span,
  text: Str,
  account: Account,
) -> Bool {
  correction = later.corrections.last() else return false
  typed = retyped(earlier.words[span.start..span.end], text)
  is_recorded =
    later.corrections == earlier.corrections + [correction] and correction.account == account
  is_as_typed = later.words == earlier.words[..span.start] + typed + earlier.words[span.end..]

  // No word that was held is released, and nor is a reworded one.
  releases_nothing = every word: Int, use: Use {
    if is_agreed(later.marks, word, use) {
      origin_of(word, [correction]) is some(origin) and is_agreed(earlier.marks, origin, use)
    }
  }

  later.continues(earlier)
    and later.details == earlier.details
    and is_recorded
    and is_as_typed
    and releases_nothing
}

// What was withdrawn from a deleted copy of the new words stands again, unless it was lifted here.
spec fn withdraws_again(later: Transcript, earlier: Transcript, retractions: [Retraction]) -> Bool {
  added = later.marks[earlier.marks.size..]
  brings_back_each_stamp(retractions, later, later.marks)
    and (every mark in added { withdraws_wholly(mark) })
    and respects_liftings(added, later.marks[..earlier.marks.size])
    and every position, mark in earlier.marks { later.marks[position].stamps == mark.stamps }
}

pub spec fn Archive.is_ready(self, selection: Extract, use: Use) -> Bool {
  if not @has(selection) { return false }
  span = @transcripts[selection.transcript].widened(selection.span)
  may_release(@transcripts, Extract { ..selection, span }, use)
}

spec fn Archive.is_whole(self, extract: Extract) -> Bool {
  @has(extract) and is_intact(@transcripts[extract.transcript].marks, extract.span)
}

// The word is in one of the extracts, or has to stay with one.
spec fn Archive.takes_in(self, extracts: [Extract], id: Int, word: Int) -> Bool {
  any extract in extracts {
    extract.transcript == id and @has(extract) and @transcripts[id].widened(extract.span).has(word)
  }
}

spec fn Archive.shares_a_word(self, handout: Handout, passage: Extract) -> Bool {
  any quote in handout.quotes {
    @transcripts.get(quote.extract.transcript) is some(source)
      and is_printed_in(passage, quote, source)
  }
}

spec fn is_printed_in(passage: Extract, quote: Quote, source: Transcript) -> Bool {
  since = source.corrections_since(quote.extract.edition)
  has_label =
    quote.label is some(label) and reaches(Span.of_word(label.position), passage.span, since)
  quote.extract.transcript == passage.transcript
    and (has_label or reaches(quote.extract.span, passage.span, since))
}

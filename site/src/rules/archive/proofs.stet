// The lemmas behind the archive's claims. The page calls none of this.
//
// A claim can't make a call that edits its argument. So a rule about two changes in turn is the
// claim of an ordinary function that makes both, such as `paste_after_deleting`.
part of archive

import ../marks { is_in_care, is_withdrawn }
import ../retraction { WhichEdition, checksums_of, records_each_hold }
import ../returning { comes_back }

// Deleting a transcript and pasting it again undoes no withdrawal, and gets around no keeper.
pub fn paste_after_deleting(
  take archive: Archive,
  id: Int,
  again: Transcript,
  today: Date,
) -> Transcript {
  claim if succeeds and (old archive).transcripts.get(id) is some(gone) {
    if again.words == gone.words and not gone.details.is_sample {
      every word: Int, use: Use, other: Use {
        if is_withdrawn(gone.marks, word, use) or is_in_care(gone.marks, word) {
          is_withdrawn(result.marks, word, other)
        }
      }
    }
  }

  // In the first edition, that goes for every word that such a word stands for.
  claim if succeeds and (old archive).transcripts.get(id) is some(gone) {
    if again.words == gone.first_words() and not gone.details.is_sample {
      every mark in gone.marks {
        if mark.stands() and (mark.kind is :withdrawal(_) or mark.has_keeper()) {
          every first: Span, use: Use {
            if first.size() == 1 and reaches(first, mark.span, gone.corrections) {
              is_withdrawn(result.marks, first.start, use)
            }
          }
        }
      }
    }
  }

  before = copy archive.transcripts
  archive.remove_transcript(id)
  spec retractions = archive.retractions
  new_id = archive.add_transcript(again, today)
  pasted = archive.transcripts[new_id]
  gone = before.get(id) else return pasted
  if gone.details.is_sample { return pasted }

  // The prover knows nothing about a call that might not return, and these build lists, so they
  // could run out of memory. Making them as code, and not as `spec`, shows that they have returned
  // by the next line. The steps below can then use their answers.
  first_words = gone.first_words()
  (first, last, given) =
    (checksums_of(first_words), checksums_of(gone.words), checksums_of(again.words))
  prove records_each_hold(retractions, id, gone, :first, first)
    and records_each_hold(retractions, id, gone, :last, last)
  prove every retraction in retractions {
    if comes_back(retraction)
        and retraction.checksum == given.exact
        and retraction.span.end <= again.words.size {
      is_withdrawn_wholly(pasted.marks, retraction.span)
    }
  }

  prove every mark in gone.marks {
    if again.words == gone.words
        and mark.stands()
        and (mark.kind is :withdrawal(_) or mark.has_keeper()) {
      is_withdrawn_wholly(pasted.marks, mark.span)
    }
  }

  prove every mark in gone.marks {
    if again.words == first_words
        and mark.stands()
        and (mark.kind is :withdrawal(_) or mark.has_keeper()) {
      is_withdrawn_wholly(pasted.marks, WhichEdition.first.traced_back(mark.span, gone))
    }
  }

  pasted
}

proof fn withdrawing_releases_nothing(earlier: [Mark], later: [Mark]) {
  require earlier.size <= later.size and later[..earlier.size] == earlier
  require every at in earlier.size..later.size { later[at].kind is :withdrawal(_) }
  claim every word: Int, use: Use {
    if is_agreed(later, word, use) { is_agreed(earlier, word, use) }
  }
}

proof fn quotes_outlast_corrections(earlier: Transcript, later: Transcript) {
  require later.continues(earlier)
  claim every quote: Quote {
    if is_quoted_from(quote, earlier) { is_quoted_from(quote, later) }
  }

  since = later.corrections_since(earlier.edition())
  prove every edition in 0..=earlier.edition() {
    undone(later.words, later.corrections[edition..])
      == undone(earlier.words, earlier.corrections[edition..])
  } by {
    undone_in_turn(later.words, earlier.corrections[edition..], since)
  }
}

// The joined extracts have the same words as the widened ones, so they need the same agreement.
proof fn joining_keeps_readiness(archive: Archive, draft: Draft, joined: [Extract]) {
  require every extract in draft.extracts { archive.has(extract) }
  require every extract in joined { archive.is_whole(extract) }
  require every id: Int, word: Int {
    has_word(joined, id, word) == archive.takes_in(draft.extracts, id, word)
  }

  claim every extract in joined {
    archive.transcripts[extract.transcript].widened(extract.span) == extract.span
  }

  claim (every extract in joined { archive.is_ready(extract, draft.use) })
    == (every extract in draft.extracts { archive.is_ready(extract, draft.use) })

  prove every extract in joined {
    archive.transcripts[extract.transcript].widened(extract.span) == extract.span
  }

  prove every extract in joined {
    every word in extract.span.start..extract.span.end {
      archive.takes_in(draft.extracts, extract.transcript, word)
    }
  }

  prove every extract in draft.extracts {
    span = archive.transcripts[extract.transcript].widened(extract.span)
    every word in span.start..span.end { has_word(joined, extract.transcript, word) }
  }
}

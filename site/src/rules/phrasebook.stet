// The useful phrases of every transcript.
import unicode
import ./archive { Archive }
import ./handout { Extract, extract_from }
import ./marks { Use, is_agreed }
import ./span { Span }
import ./transcript { Transcript }

// `uses` has those that the phrase would be released for, along with all that must stay with it.
pub data Phrase {
  extract: Extract,
  text: Text,
  meaning: Text,
  speaker: Text,
  uses: List<Use>,
  is_in_passage: Bool,
}

pub fn phrases_in(archive: Archive) -> List<Phrase> {
  // A phrase is offered for just the uses that the archive would release it for.
  claim every phrase in result { has_its_uses(phrase, archive) }

  var phrases = List<Phrase>()
  for id, transcript in archive.transcripts {
    invariant every phrase in phrases { has_its_uses(phrase, archive) }

    // Hundreds of phrases may have to stay with one long passage, so each is checked just once.
    var checked = Map<Span, List<Use>>()
    for mark in transcript.marks_on(transcript.all()).sorted_by(mark => mark.span.start) {
      invariant every phrase in phrases { has_its_uses(phrase, archive) }
      invariant every span, uses in checked { are_agreed_uses(uses, transcript, span) }

      :phrase(meaning) = mark.kind else continue
      widened = transcript.widened(mark.span)
      if not checked.has(widened) {
        checked[widened] = Use.all.filter(use => transcript.is_cleared(widened, use))
      }

      prove are_agreed_uses(checked[widened], transcript, widened)
      phrases.push(Phrase {
        extract: extract_from(id, transcript, mark.span),
        text: unicode.trim(transcript.text_of(mark.span)),
        meaning,
        speaker: transcript.details.speaker,
        uses: checked[widened],
        is_in_passage: widened != mark.span,
      })
    }
  }

  phrases
}

spec fn has_its_uses(phrase: Phrase, archive: Archive) -> Bool {
  every use: Use {
    phrase.uses.has(use) == archive.is_ready(phrase.extract, use)
  }
}

spec fn are_agreed_uses(uses: [Use], transcript: Transcript, span: Span) -> Bool {
  every use: Use {
    uses.has(use) == every word in span.start..span.end { is_agreed(transcript.marks, word, use) }
  }
}

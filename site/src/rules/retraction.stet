// What's kept when a transcript is deleted after its family took words back. Without it, a backup
// from before they did would bring those words back as agreed.
import crc
import ./span { Span }
import ./transcript { Transcript }

// This says where a withdrawal or a lifted agreement was, and has no words, names or notes. The
// checksum is needed because another browser may have given the same id to other words.
pub data Retraction { transcript: Int, checksum: u32, position: Size, span: Span }

pub fn checksum_of(words: [Text]) -> u32 { crc.crc32(0, words.join("")) }

pub fn retractions_of(id: Int, transcript: Transcript) -> List<Retraction> {
  claim every retraction in result { retraction.transcript == id and retraction.fits(transcript) }

  claim every position, mark in transcript.marks {
    if mark.took_words_back() {
      result.has(Retraction {
        transcript: id,
        checksum: checksum_of(transcript.words),
        position,
        span: mark.span,
      })
    }
  }

  checksum = checksum_of(transcript.words)
  var retractions = List<Retraction>()
  for position, mark in transcript.marks {
    if mark.took_words_back() {
      retractions.push(Retraction { transcript: id, checksum, position, span: mark.span })
    }
  }

  retractions
}

// Either the transcript is still gone, or it has come back with the mark that took the words back.
pub fn Retraction.is_honored_by(self, transcripts: Map<Int, Transcript>) -> Bool {
  transcript = transcripts.get(@transcript) else return true
  checksum_of(transcript.words) != @checksum or @fits(transcript)
}

fn Retraction.fits(self, transcript: Transcript) -> Bool {
  mark = transcript.marks.get(@position) else return false
  mark.span == @span and (mark.kind is :withdrawal(_) or not mark.stands())
}

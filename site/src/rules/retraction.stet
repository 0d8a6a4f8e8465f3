// What's kept when a transcript is deleted after its family took words back. Without it, a backup
// from before they did would bring those words back as agreed.
import crc
import ./span { Span }
import ./transcript { Transcript }
import ./words { spelling_of }

// This says where a withdrawal or a lifted agreement was, and has no words, names or notes. The
// checksum is needed because another browser may have given the same id to other words. `spelling`
// finds the words however they were pasted, and is none in what an earlier release saved.
pub data Retraction {
  transcript: Int,
  checksum: u32,
  spelling: u32? = none,
  position: Size,
  span: Span,
}

pub fn checksum_of(words: [Text]) -> u32 { crc.crc32(0, words.join("")) }

fn spelling_checksum_of(words: [Text]) -> u32 { crc.crc32(0, spelling_of(words)) }

// These are saved, so they mustn't change from one release to the next.
expect (checksum_of(["Kia  ", "ora\n"]), spelling_checksum_of(["Kia  ", "ora\n"]))
  == (918927124, 2496435979)

pub fn retractions_of(id: Int, transcript: Transcript) -> List<Retraction> {
  claim every retraction in result { retraction.transcript == id and retraction.fits(transcript) }

  claim every position, mark in transcript.marks {
    if mark.took_words_back() {
      result.has(Retraction {
        transcript: id,
        checksum: checksum_of(transcript.words),
        spelling: spelling_checksum_of(transcript.words),
        position,
        span: mark.span,
      })
    }
  }

  (checksum, spelling) = (checksum_of(transcript.words), spelling_checksum_of(transcript.words))
  var retractions = List<Retraction>()
  for position, mark in transcript.marks {
    if mark.took_words_back() {
      retractions.push(Retraction { transcript: id, checksum, spelling, position, span: mark.span })
    }
  }

  retractions
}

// Either the transcript is still gone, or it has come back with the mark that took the words back.
pub fn Retraction.is_honored_by(self, transcripts: Map<Int, Transcript>) -> Bool {
  transcript = transcripts.get(@transcript) else return true
  checksum_of(transcript.words) != @checksum or @fits(transcript)
}

// Whether a transcript, whatever its id, has the mark of each retraction that's about its words.
pub fn honors_all(transcript: Transcript, retractions: [Retraction]) -> Bool {
  (checksum, spelling) = (checksum_of(transcript.words), spelling_checksum_of(transcript.words))
  retractions.all(retraction => {
    is_about_it = retraction.checksum == checksum or retraction.spelling == spelling
    not is_about_it or retraction.fits(transcript)
  })
}

fn Retraction.fits(self, transcript: Transcript) -> Bool {
  mark = transcript.marks.get(@position) else return false
  mark.span == @span and (mark.kind is :withdrawal(_) or not mark.stands())
}

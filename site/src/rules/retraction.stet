// What's kept when a transcript is deleted while some of its words were held back. Without it, a
// backup from before they were would bring those words back as agreed.
import crc
import ./marks { Mark }
import ./span { Span }
import ./transcript { Transcript }
import ./words { spelling_of }

// How a mark held words back. An earlier release didn't record that, and kept only withdrawals and
// lifted agreements.
pub type Hold = withdrawal | lifted_agreement | keeper | unrecorded

fn hold_of(mark: Mark) -> Hold? {
  match mark.kind {
    :withdrawal(_) if mark.stands() => Hold.withdrawal
    :agreement(_) if not mark.stands() => Hold.lifted_agreement
    :whole(_) if mark.stands() and mark.has_keeper() => Hold.keeper
    else => none
  }
}

// This says where such a mark was, and has no words, names or notes. The
// checksum is needed because another browser may have given the same id to other words. `spelling`
// finds the words however they were pasted, and is none in what an earlier release saved.
pub data Retraction {
  transcript: Int,
  checksum: u32,
  spelling: u32? = none,
  position: Size,
  span: Span,
  hold: Hold = :unrecorded,
}

pub fn checksum_of(words: [Text]) -> u32 { crc.crc32(0, words.join("")) }

fn spelling_checksum_of(words: [Text]) -> u32 { crc.crc32(0, spelling_of(words)) }

// These are saved, so they mustn't change from one release to the next.
expect (checksum_of(["Kia  ", "ora\n"]), spelling_checksum_of(["Kia  ", "ora\n"]))
  == (918927124, 2496435979)

pub fn retractions_of(id: Int, transcript: Transcript) -> List<Retraction> {
  claim every retraction in result { retraction.transcript == id and retraction.fits(transcript) }

  claim every position, mark in transcript.marks {
    if hold_of(mark) is some(hold) {
      result.has(Retraction {
        transcript: id,
        checksum: checksum_of(transcript.words),
        spelling: spelling_checksum_of(transcript.words),
        position,
        span: mark.span,
        hold,
      })
    }
  }

  (checksum, spelling) = (checksum_of(transcript.words), spelling_checksum_of(transcript.words))
  var retractions = List<Retraction>()
  for position, mark in transcript.marks {
    if hold_of(mark) is some(hold) {
      retractions.push(Retraction {
        transcript: id,
        checksum,
        spelling,
        position,
        span: mark.span,
        hold,
      })
    }
  }

  retractions
}

// Either the transcript is still gone, or it has come back with the mark that held the words back.
pub fn Retraction.is_honored_by(self, transcripts: Map<Int, Transcript>) -> Bool {
  transcript = transcripts.get(@transcript) else return true
  checksum_of(transcript.words) != @checksum or @fits(transcript)
}

// Whether a transcript, whatever its id, has the mark of each retraction that's about its words.
pub fn honors_all(id: Int, transcript: Transcript, retractions: [Retraction]) -> Bool {
  (checksum, spelling) = (checksum_of(transcript.words), spelling_checksum_of(transcript.words))
  retractions.all(retraction => {
    is_about_it = retraction.checksum == checksum or retraction.spelling == spelling

    // No name is kept, so there's no telling whether another pasting names the same keeper.
    is_comparable = retraction.transcript == id or retraction.hold != :keeper
    not is_about_it or (is_comparable and retraction.fits(transcript))
  })
}

fn Retraction.fits(self, transcript: Transcript) -> Bool {
  mark = transcript.marks.get(@position) else return false
  if mark.span != @span { return false }
  if @hold == :keeper {
    mark.has_keeper()
  } else {
    mark.kind is :withdrawal(_) or not mark.stands()
  }
}

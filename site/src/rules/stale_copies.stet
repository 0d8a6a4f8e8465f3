// Whether a backup has a deleted transcript's words without what was holding them back. The
// *original* is whichever transcript has the deleted one's id and text. A *copy* has its words
// under any id, and may be another pasting.
import ./marks { Use }
import ./retraction {
  Checksums, Retraction, WhichEdition, checksum_of, checksums_of, has_hold, spelling_checksum_of,
}
import ./transcript { Transcript }

// Either the original is still gone, or it has come back with the hold. If it has been corrected,
// its mark may have moved, and `copy_keeps_holds` checks the place.
pub fn original_keeps_hold(transcripts: Map<Int, Transcript>, retraction: Retraction) -> Bool {
  if not uncorrected_original_keeps_hold(transcripts, retraction) { return false }
  transcript = transcripts.get(retraction.transcript) else return true
  retraction.counted_in == :last
    or has_hold(transcript, retraction)
    or checksum_of(transcript.first_words()) != retraction.checksum
}

// This is the part that no later correction can make false, so every archive keeps to it.
pub fn uncorrected_original_keeps_hold(
  transcripts: Map<Int, Transcript>,
  retraction: Retraction,
) -> Bool {
  transcript = transcripts.get(retraction.transcript) else return true
  if transcript.edition() > 0 or retraction.counted_in == :last { return true }
  checksum_of(transcript.words) != retraction.checksum
    or (has_hold(transcript, retraction)
      and transcript.marks.get(retraction.position)?.span == retraction.span)
}

// Whether a transcript has the hold of each retraction that's about its words, as they were first
// pasted or as they read now.
pub fn copy_keeps_holds(id: Int, transcript: Transcript, retractions: [Retraction]) -> Bool {
  claim if result {
    every retraction in retractions { has_hold_if_same_words(transcript, retraction) }
  }

  last = checksums_of(transcript.words)
  first = if transcript.edition() == 0 { last } else { checksums_of(transcript.first_words()) }
  retractions.all(retraction => {
    (is_first, is_last) = (is_about(retraction, first), is_about(retraction, last))

    // Words that were corrected and then put back match both, and may have a different place in
    // each.
    needs_first = is_first and not (is_last and retraction.counted_in == :last)
    needs_last = is_last and not (is_first and retraction.counted_in == :first)
    (not needs_first or has_sure_hold(id, transcript, retraction, :first))
      and (not needs_last or has_sure_hold(id, transcript, retraction, :last))
  })
}

fn is_about(retraction: Retraction, checksums: Checksums) -> Bool {
  retraction.checksum == checksums.exact or retraction.spelling == checksums.spelling
}

// In another pasting, the mark in the same place is a different one. No name is kept, so there's no
// telling whether it has the same keeper, and a withdrawal has to be one that holds the words for
// sure.
fn has_sure_hold(
  id: Int,
  transcript: Transcript,
  retraction: Retraction,
  which: WhichEdition,
) -> Bool {
  if not has_hold_in_place(transcript, retraction, which) { return false }
  if id == retraction.transcript { return true }
  match retraction.hold {
    :keeper => false
    :withdrawal => {
      mark = transcript.marks[retraction.position]
      Use.all.all(use => mark.withdraws(mark.span.start, use))
    }
    :lifted_agreement | :rewording | :unrecorded => true
  }
}

// It has the hold, and on the same words.
fn has_hold_in_place(transcript: Transcript, retraction: Retraction, which: WhichEdition) -> Bool {
  if not has_hold(transcript, retraction) { return false }
  if retraction.hold == :rewording { return true }
  place = which.traced_back(transcript.marks[retraction.position].span, transcript)

  // A later rewording can have made a mark stand for more of the first words.
  place == retraction.span
    or (which == :first and transcript.edition() > 0 and place.contains(retraction.span))
}

pub spec fn has_hold_if_same_words(transcript: Transcript, retraction: Retraction) -> Bool {
  retraction.spelling != spelling_checksum_of(transcript.words)
    or has_hold_in_first_or_last(transcript, retraction)
}

pub spec fn has_hold_in_first_or_last(transcript: Transcript, retraction: Retraction) -> Bool {
  has_hold_in_place(transcript, retraction, :last)
    or (retraction.counted_in == :first and has_hold_in_place(transcript, retraction, :first))
}

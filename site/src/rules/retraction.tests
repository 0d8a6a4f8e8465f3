import random
import ./archive { Archive }
import ./helpers { counting, extract, no, pasted, span, today, yes }
import ./marks { Lifting, Use }

const lifting = Lifting { date: today, reason: "The family asked" }

// These are the same words by the check for copies, but a hidden character by itself takes a place.
fn respaced(edit rng: random.Rng) -> Transcript {
  gaps: List<Text> = [" ", " ", "\n", " \u{200b} ", " \u{ad}\n\u{200b} "]
  var text = if rng.below(3) == 0 { "\u{200b}\n" } else { "" }
  for word in counting().words { text += word.trim() + gaps[rng.below(gaps.size)] }
  pasted(text)
}

fn place_of(transcript: Transcript, first: Int, last: Int) -> Span {
  [start, end] = [first, last].map(number => {
    word = counting().words[number].trim()
    transcript.words.find_where(other => other.contains(word)) else panic("it has every word")
  }) else panic("there are two")

  span(start, end + 1)
}

test "a new pasting has just the places that stood withdrawn at any deletion, once each" (
  seed: u32,
) {
  var rng = random.new(seed), archive = Archive(), lost = List<(Int, Int)>()
  for _ in 0..5 {
    transcript = respaced(edit rng)
    id = archive.add_transcript(transcript)
    marks = copy archive.transcripts[id].marks
    expect marks.map(mark => mark.span) == lost.map(((a, b)) => place_of(transcript, a, b))
    for mark in marks {
      expect mark.stands() and mark.kind is :withdrawal(wish) and wish.uses == Use.all
    }

    if not marks.is_empty() { archive.lift_mark(id, rng.below(marks.size), lifting) }
    for _ in 0..rng.below(4) {
      first = rng.below(9)
      (last, is_no, is_lifted) = (first + rng.below(2), rng.below(3) > 0, rng.below(3) == 0)
      place = place_of(transcript, first, last)
      kind = if is_no { no([:online]) } else { yes([:online]) }
      archive.add_mark(extract(place.start, place.end, transcript: id), kind, today)
      if is_lifted {
        archive.lift_mark(id, archive.transcripts[id].marks.size - 1, lifting)
      }

      if is_no and not is_lifted and not lost.has((first, last)) { lost.push((first, last)) }
    }

    archive.remove_transcript(id)
  }

  other = archive.add_transcript(pasted("mā whero kākāriki pango kōwhai a e i o u"))
  expect archive.transcripts[other].marks.is_empty()
}

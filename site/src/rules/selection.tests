import ./archive { Refusal }
import ./helpers { agreed_archive, correct, extract, no, span, today, whole }

fn choice_after(pinned: Pinned, transcript: Transcript) -> Choice {
  pinned.choice_in(transcript) else panic("its words are there")
}

test "a selection follows its words past a correction, closes, and can still be marked" {
  var archive = agreed_archive()
  pinned = after_click(none, 6, false).pinned_to(archive.transcripts[1])
  expect pinned.followed(archive.transcripts[1])?.is_open == true
  correct(edit archive, 2, 3, "e rua")
  expect pinned.followed(archive.transcripts[1]) == Selection { anchor: 7, focus: 7 }

  choice = choice_after(pinned, archive.transcripts[1])
  expect choice.span == span(7, 8) and not choice.is_outdated
  archive.add_mark(choice.to_record(1, choice.span), no([:online]), today)
}

test "it's outdated, and is refused, once a word that it has or that must stay with it is corrected" {
  var archive = agreed_archive()
  archive.add_mark(extract(6, 8), whole(), today)
  pinned = Selection.of(span(6, 7)).pinned_to(archive.transcripts[1])
  word = Size(each(6, 7))
  correct(edit archive, word, word + 1, "tekau")

  choice = choice_after(pinned, archive.transcripts[1])
  expect choice.extract == span(6, 8) and choice.is_outdated
  expect archive.add_mark(
    choice.to_record(1, choice.span),
    no([:online]),
    today,
  ) fails Refusal.words_changed
}

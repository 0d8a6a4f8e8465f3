import ./helpers { counting, no, span, today, whole, yes }
import ./marks { Wish }

test "each person is asked about just their own words" {
  var transcript = counting()
  transcript.add_mark(span(1, 2), yes([:home]), today)
  transcript.add_mark(span(3, 7), whole(keeper: "Mere"), today)
  transcript.add_mark(span(5, 7), whole(keeper: "Tama"), today)
  transcript.add_mark(span(6, 8), no([:home]), today)
  transcript.add_mark(span(8, 10), whole(), today)
  expect whom_to_ask(transcript, transcript.all(), :home) == [
    Ask { person: "Hine", consent: :silent, passages: [span(0, 1), span(2, 3), span(8, 10)] },
    Ask { person: "Mere", consent: :silent, passages: [span(3, 6)] },
    Ask { person: "Tama", consent: :silent, passages: [span(5, 6)] },
    Ask { person: "Rangi", consent: :withdrawn, passages: [span(6, 8)] },
  ]
}

test "someone who withdrew the same words twice is asked once" {
  var transcript = counting()
  transcript.add_mark(span(2, 4), no([:home]), today)
  transcript.add_mark(span(2, 4), no([:home, :online]), today)
  expect whom_to_ask(transcript, span(2, 4), :home)
    == [Ask { person: "Rangi", consent: :withdrawn, passages: [span(2, 4)] }]
}

test "an agreement to another use, or to other words, isn't credited" {
  var transcript = counting()
  transcript.add_mark(span(0, 4), yes([:home]), today)
  transcript.add_mark(span(2, 6), yes([:home]), today)
  expect who_agreed(transcript, span(1, 5), :home) == ["Hine"]
  expect who_agreed(transcript, span(1, 5), :online).is_empty()
  expect who_agreed(transcript, span(6, 8), :home).is_empty()
}

test "a keeper's name matches letter for letter, however its macrons were typed" {
  for (by, is_theirs) in [
    ("Hēmi", true),
    ("He\u{304}mi", true),
    ("Hemi", false),
    ("hēmi", false),
    ("Heemi", false),
  ] {
    var transcript = counting()
    transcript.add_mark(span(1, 3), whole(keeper: "Hēmi"), today)
    transcript.add_mark(span(2, 4), whole(keeper: "He\u{304}mi"), today)
    transcript.add_mark(span(0, 10), :agreement(Wish { uses: [:home], by, note: "" }), today)
    asked = whom_to_ask(transcript, span(0, 10), :home).map(ask => (ask.person, ask.passages))
    expect transcript.is_cleared(span(0, 10), :home) == is_theirs
    expect asked == if is_theirs { [] } else { [("Hēmi", [span(1, 4)])] }
  }
}

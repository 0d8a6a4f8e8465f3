import ./helpers { extract }

test "extracts that overlap in a draft become one, and others stay apart" {
  var draft = Draft {}
  for added in [extract(6, 9), extract(2, 7, transcript: 2), extract(0, 3), extract(9, 10)] {
    draft.add(added)
  }

  draft.add(extract(2, 7))
  expect draft.extracts == [extract(0, 9), extract(2, 7, transcript: 2), extract(9, 10)]
}

import ./helpers { span }

test "a selection inside a passage grows to all of it" {
  expect widen(span(4, 5), [span(2, 8)]) == span(2, 8)
}

test "a passage that only touches the selection is left out" {
  expect widen(span(4, 6), [span(0, 4), span(6, 9)]) == span(4, 6)
}

test "passages that overlap pull each other in, whatever their order" {
  expect widen(span(9, 10), [span(0, 3), span(2, 6), span(5, 10), span(12, 14)]) == span(0, 10)
}

test "both ends can grow" {
  expect widen(span(3, 7), [span(6, 9), span(1, 4)]) == span(1, 9)
}

// A run of words in one transcript, and how a selection is widened to keep passages whole.
import json { Json }

// The words from `start` up to, but not including, `end`. A span is never empty.
pub data Span { start: Size, end: Size } where start < end
pub Span is Json

pub fn Span.of_word(word: Size) -> Span { Span { start: word, end: word + 1 } }

pub fn Span.size(self) -> Int { @end - @start }

pub fn Span.has(self, word: Int) -> Bool { @start <= word < @end }

pub fn Span.contains(self, other: Span) -> Bool {
  claim result == (every word in other.start..other.end { @has(word) })

  @start <= other.start and other.end <= @end
}

pub fn Span.overlaps(self, other: Span) -> Bool {
  claim result == (any word in other.start..other.end { @has(word) })

  @start < other.end and other.start < @end
}

// Whether this has some of a passage's words, but not all of them.
pub fn Span.cuts(self, passage: Span) -> Bool {
  spec has_some = any word in passage.start..passage.end { @has(word) }
  spec has_all = every word in passage.start..passage.end { @has(word) }
  claim result == (has_some and not has_all)

  @overlaps(passage) and not @contains(passage)
}

// The shortest span that contains both.
pub fn Span.joined(self, other: Span) -> Span {
  Span { start: min(@start, other.start), end: max(@end, other.end) }
}

// The words that both have, if there are any.
pub fn Span.shared_with(self, other: Span) -> Span? {
  if not @overlaps(other) { return none }
  Span { start: max(@start, other.start), end: min(@end, other.end) }
}

// Taking in one passage can cut into another, so this goes on until none is cut.
pub fn widen(selection: Span, passages: [Span]) -> Span {
  claim result.contains(selection)
  claim every passage in passages { not result.cuts(passage) }

  // It takes no word that it could have done without.
  claim every other: Span {
    if other.contains(selection) and passages.all(passage => not other.cuts(passage)) {
      other.contains(result)
    }
  }

  claim terminates

  var extract = selection
  loop {
    decreases passages.count(passage => not extract.contains(passage))

    cut = passages.first_where(passage => extract.cuts(passage)) else return extract
    extract = extract.joined(cut)
  }
}

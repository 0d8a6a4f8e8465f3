// Where words go as corrections are made, and what they were before. A transcript's edition is the
// number of corrections that it has had. Lists of corrections have the oldest first.
import ./correction { Correction }
import ./span { Span }

// Whether a word stands, after the corrections, for any word that a span had before them. This is
// the rule itself, a word at a time: each word of a rewording stands for all that it replaced.
pub spec fn descends_from(span: Span, word: Int, corrections: [Correction]) -> Bool {
  last = corrections.last() else return span.start <= word < span.end
  earlier = corrections[..corrections.size - 1]
  rewording = last.rewording else return descends_from(span, word, earlier)
  if word < rewording.start { return descends_from(span, word, earlier) }
  if word >= rewording.new_end {
    return descends_from(span, word - rewording.new_end + rewording.old_end, earlier)
  }

  any replaced in rewording.start..rewording.old_end { descends_from(span, replaced, earlier) }
}

// Where a word was before the corrections, or none if one of them reworded it.
pub spec fn origin_of(word: Int, corrections: [Correction]) -> Int? {
  last = corrections.last() else return word
  earlier = corrections[..corrections.size - 1]
  rewording = last.rewording else return origin_of(word, earlier)
  if word < rewording.start { return origin_of(word, earlier) }
  if word < rewording.new_end { return none }
  origin_of(word - rewording.new_end + rewording.old_end, earlier)
}

pub fn find_origin(word: Int, corrections: [Correction]) -> Int? {
  claim result == origin_of(word, corrections)

  var at = word
  for correction in reverse corrections {
    rewording = correction.rewording else continue
    if rewording.written().has(at) { return none }
    if at >= rewording.new_end { at = at - rewording.new_end + rewording.old_end }
  }

  at
}

pub fn followed(span: Span, corrections: [Correction]) -> Span {
  claim every word: Int { result.has(word) == descends_from(span, word, corrections) }

  var place = span
  for correction in corrections { place = correction.moved(place) }
  place
}

// All the words that a span's words stand for, as they were before the corrections.
pub fn traced_back(span: Span, corrections: [Correction]) -> Span {
  var place = span
  for correction in reverse corrections {
    if correction.rewording is some(rewording) { place = rewording.reversed().moved(place) }
  }

  place
}

// The words before the corrections, or none if those couldn't have led to these words.
pub spec fn undone(words: [Text], corrections: [Correction]) -> [Text]? {
  first = corrections.first() else return words
  later = try undone(words, corrections[1..])
  end = first.start + first.new_words.size
  if end > later.size or later[first.start..end] != first.new_words { return none }
  later[..first.start] + first.old_words + later[end..]
}

pub fn words_before(words: [Text], corrections: [Correction]) -> List<Text>? {
  claim result == undone(words, corrections)

  var earlier: List<Text> = words
  for correction in reverse corrections {
    (start, end) = (correction.start, correction.new_end())
    if end > earlier.size or earlier[start..end] != correction.new_words { return none }
    earlier.replace_range(start, end, correction.old_words)
  }

  earlier
}

// One of those words, which is far quicker to find than all of them.
pub fn word_before(words: [Text], corrections: [Correction], position: Size) -> Text? {
  claim if undone(words, corrections) is some(earlier) { result == earlier.get(position) }

  var at: Int = position
  for correction in corrections {
    if at >= correction.old_end() {
      at = try (at - correction.old_end()).checked_add(correction.new_end())
    } else if at >= correction.start {
      return correction.old_words[at - correction.start]
    }
  }

  words.get(at)
}

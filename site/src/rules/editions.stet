// Where words go as corrections are made, and what they were before. A transcript's edition is the
// number of corrections that it has had. Lists of corrections have the oldest first.
import ./correction { Correction }
import ./span { Span }

// Whether a word stands, after the corrections, for any word that a span had before them. This is
// the rule itself, a word at a time: each word of a rewording stands for all that it replaced.
pub spec fn descends_from(span: Span, word: Int, corrections: [Correction]) -> Bool {
  last = corrections.last() else return span.start <= word < span.end
  earlier = corrections[..corrections.size - 1]
  rewording = last.rewording else return descends_from(span, word, earlier)
  if word < rewording.start { return descends_from(span, word, earlier) }
  if word >= rewording.new_end {
    return descends_from(span, word - rewording.new_end + rewording.old_end, earlier)
  }

  any replaced in rewording.start..rewording.old_end { descends_from(span, replaced, earlier) }
}

// Where a word was before the corrections, or none if one of them reworded it.
pub spec fn origin_of(word: Int, corrections: [Correction]) -> Int? {
  last = corrections.last() else return word
  earlier = corrections[..corrections.size - 1]
  rewording = last.rewording else return origin_of(word, earlier)
  if word < rewording.start { return origin_of(word, earlier) }
  if word < rewording.new_end { return none }
  origin_of(word - rewording.new_end + rewording.old_end, earlier)
}

pub fn find_origin(word: Int, corrections: [Correction]) -> Int? {
  claim result == origin_of(word, corrections)

  var at = word
  for correction in reverse corrections {
    rewording = correction.rewording else continue
    if rewording.written().has(at) { return none }
    if at >= rewording.new_end { at = at - rewording.new_end + rewording.old_end }
  }

  at
}

// Unlike an Int, this has no limit, so it's still one after it has been moved.
spec data Position { at: Int }

pub fn followed(span: Span, corrections: [Correction]) -> Span {
  claim every word: Int { result.has(word) == descends_from(span, word, corrections) }

  var place = span
  for at, correction in corrections {
    // The place has just the words that stand for the span after the corrections so far.
    invariant every word: Position {
      (place.start <= word.at < place.end) == descends_from(span, word.at, corrections[..at])
    }

    proof moving_follows(span, place, corrections[..at], correction)
    prove corrections[..at + 1] == corrections[..at] + [correction]
    place = correction.moved(place)
  }

  place
}

proof fn moving_follows(span: Span, place: Span, earlier: [Correction], last: Correction) {
  require every word: Position {
    (place.start <= word.at < place.end) == descends_from(span, word.at, earlier)
  }

  claim every word: Position {
    descends_from(span, word.at, earlier + [last])
      == if last.rewording is some(made) and word.at >= made.start {
        if word.at < made.new_end {
          place.overlaps(made.replaced())
        } else {
          place.start <= word.at - made.new_end + made.old_end < place.end
        }
      } else {
        place.start <= word.at < place.end
      }
  }
}

// All the words that a span's words stand for, as they were before the corrections.
pub fn traced_back(span: Span, words: [Text], corrections: [Correction]) -> Span {
  proved require span.end <= words.size and undone(words, corrections) is not none
  claim never panics
  claim undone(words, corrections) is some(earlier) and result.end <= earlier.size
  claim every first: Span {
    if reaches(first, span, corrections) { result.overlaps(first) }
  }

  var place = span
  for at, correction in reverse corrections {
    invariant every first: Span {
      if reaches(first, span, corrections) { reaches(first, place, corrections[..at]) }
    }

    invariant undone(words, corrections[at..]) is some(earlier)
      and place.end <= earlier.size <= Size.largest()

    proof undone_in_turn(words, corrections[..at], corrections[at..])
    prove corrections == corrections[..at] + corrections[at..]
    if correction.rewording is some(rewording) { place = rewording.reversed().moved(place) }
  }

  place
}

// Whether any of the later words stands for any of the earlier ones.
pub spec fn reaches(earlier: Span, later: Span, corrections: [Correction]) -> Bool {
  any word in later.start..later.end { descends_from(earlier, word, corrections) }
}

pub proof fn descends_from_more(part: Span, whole: Span, word: Int, corrections: [Correction]) {
  claim if whole.contains(part) and descends_from(part, word, corrections) {
    descends_from(whole, word, corrections)
  }

  last = corrections.last() else return
  earlier = corrections[..corrections.size - 1]
  descends_from_more(part, whole, word, earlier)
  made = last.rewording else return
  descends_from_more(part, whole, word - made.new_end + made.old_end, earlier)
  prove every replaced in made.start..made.old_end {
    if whole.contains(part) and descends_from(part, replaced, earlier) {
      descends_from(whole, replaced, earlier)
    }
  } by {
    descends_from_more(part, whole, replaced, earlier)
  }
}

pub proof fn descends_from_its_origin(word: Int, corrections: [Correction]) {
  claim if origin_of(word, corrections) is some(origin) {
    every span: Span {
      descends_from(span, word, corrections) == (span.start <= origin < span.end)
    }
  } else {
    any correction in corrections { correction.rewording is not none }
  }

  last = corrections.last() else return
  earlier = corrections[..corrections.size - 1]
  descends_from_its_origin(word, earlier)
  if last.rewording is some(made) {
    descends_from_its_origin(word - made.new_end + made.old_end, earlier)
  }
}

// The words before the corrections, or none if one of those lies outside the text.
pub spec fn undone(words: [Text], corrections: [Correction]) -> [Text]? {
  first = corrections.first() else return words
  later = try undone(words, corrections[1..])
  end = first.start + first.new_words.size
  if end > later.size or later.size - first.new_words.size + first.old_words.size > Size.largest() {
    return none
  }

  later[..first.start] + first.old_words + later[end..]
}

pub proof fn undone_in_turn(words: [Text], earlier: [Correction], later: [Correction]) {
  claim undone(words, earlier + later)
    == if undone(words, later) is some(between) { undone(between, earlier) } else { none }

  if not earlier.is_empty() { undone_in_turn(words, earlier[1..], later) }
}

pub fn words_before(words: [Text], corrections: [Correction]) -> List<Text>? {
  claim result == undone(words, corrections)

  var earlier: List<Text> = words
  for correction in reverse corrections {
    if correction.new_end() > earlier.size { return none }
    earlier.replace_range(correction.start, correction.new_end(), correction.old_words)
  }

  earlier
}

// How many those words are. Saved data is checked by this and the next, so they build nothing.
pub fn size_before(words: [Text], corrections: [Correction]) -> Size? {
  claim never panics
  claim result
    == if undone(words, corrections) is some(earlier) { some(earlier.size) } else { none }

  var size: Size = words.size
  for at, correction in reverse corrections {
    invariant undone(words, corrections[at..]) is some(later) and later.size == size

    if correction.new_end() > size { return none }
    size = try Size.of(size - correction.new_end() + correction.old_end())
  }

  size
}

// Whether one of those words is this one.
pub fn had_word(words: [Text], corrections: [Correction], position: Int, word: Str) -> Bool {
  claim never panics
  claim if undone(words, corrections) is some(earlier) {
    result == (earlier.get(position) is some(had) and had == word)
  }

  var at = Size.of(position) else return false
  for done, correction in corrections {
    invariant if undone(words, corrections) is some(earlier) {
      undone(words, corrections[done..]) is some(later) and later.get(at) == earlier.get(position)
    }

    if at >= correction.old_end() {
      at = Size.of(at - correction.old_end() + correction.new_end()) else return false
    } else if at >= correction.start {
      return correction.old_words[at - correction.start] == word
    }
  }

  at < words.size and words[at] == word
}

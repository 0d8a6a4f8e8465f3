// Where a line ends, and which word is its label.
import unicode

// The position of the label of the line that a word is on. It's none if that line has no label, or
// if the word is the label itself.
pub fn label_before(words: [Text], position: Size) -> Size? {
  require position <= words.size
  claim every first in 0..words.size { (result == first) == is_label_for(words, first, position) }
  claim if result is some(first) { first < position }

  first = (words[..position].find_last_where(word => ends_line(word)) else -1) + 1
  if first < position and ends_in_colon(words[first]) { first } else { none }
}

pub fn ends_in_colon(word: Str) -> Bool { unicode.trim(word).ends_with(":") }

// The first word also holds any blank lines that come before it, and those end nothing.
pub fn ends_line(word: Str) -> Bool {
  (before, _) = unicode.split_suffix_where(word, c => not is_line_end(c))
  not unicode.trim(before).is_empty()
}

// A word processor may write any of these where someone began a new line.
pub fn is_line_end(c: Char) -> Bool {
  c is '\n' | '\u{b}' | '\u{c}' | '\u{85}' | '\u{2028}' | '\u{2029}'
}

// The word at `first` begins a line and ends in a colon, and the other is later on that line.
pub spec fn is_label_for(words: [Text], first: Int, position: Int) -> Bool {
  0 <= first < position <= words.size
    and (first == 0 or ends_line(words[first - 1]))
    and unicode.trim(words[first]).ends_with(":")
    and every between in first..position { not ends_line(words[between]) }
}

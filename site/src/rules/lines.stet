// A transcript laid out in lines, with all that's drawn on each word.
import unicode
import ./marks { Consent, Mark, Use, consent_for }
import ./span { Span }
import ./transcript { Transcript }

pub data Word {
  key position: Size,
  text: Text,
  consent: Consent,
  is_speaker: Bool,
  is_phrase: Bool,
  is_protected: Bool,
  opens_passage: Bool,
  closes_passage: Bool,
}

// `marks` has the standing marks that begin on this line.
pub data Line { key number: Int, span: Span, words: List<Word>, marks: List<Mark> }

pub fn lines_of(transcript: Transcript, use: Use) -> List<Line> {
  var lines = List<Line>()
  for span in line_spans(transcript.words) {
    marks = transcript.marks_on(span)
    var words = List<Word>()
    for position in span.start..span.end {
      words.push(describe(transcript.words[position], position, position == span.start, marks, use))
    }

    beginning = marks.filter(mark => span.has(mark.span.start)).sorted_by(mark => mark.span.start)
    lines.push(Line { number: lines.size + 1, span, words, marks: beginning })
  }

  lines
}

fn line_spans(words: [Text]) -> List<Span> {
  var spans = List<Span>(), start = 0
  for position, word in words {
    if ends_line(word) or position == words.size - 1 {
      spans.push(Span { start, end: position + 1 })
      start = position + 1
    }
  }

  spans
}

// A word processor may write any of these where someone began a new line.
fn is_line_end(c: Char) -> Bool {
  c is '\n' | '\u{b}' | '\u{c}' | '\u{85}' | '\u{2028}' | '\u{2029}'
}

// Words as they're shown or copied. A browser breaks a line only at a newline.
pub fn with_newlines(text: Str) -> Text {
  var shown = ""
  for c in text.chars {
    shown.push_char(if is_line_end(c) { '\n' } else { c })
  }

  shown
}

// The first word also holds any blank lines that come before it, and those end nothing.
fn ends_line(word: Str) -> Bool {
  (before, _) = unicode.split_suffix_where(word, c => not is_line_end(c))
  not unicode.trim(before).is_empty()
}

fn ends_in_colon(word: Str) -> Bool { unicode.trim(word).ends_with(":") }

// The position of the label of the line that a word is on. It's none if that line has no label, or
// if the word is the label itself.
pub fn label_before(words: [Text], position: Size) -> Size? {
  require position <= words.size
  claim every first in 0..words.size { (result == first) == is_label_for(words, first, position) }
  claim if result is some(first) { first < position }

  first = (words[..position].find_last_where(word => ends_line(word)) else -1) + 1
  if first < position and ends_in_colon(words[first]) { first } else { none }
}

// The word at `first` begins a line and ends in a colon, and the other is later on that line.
pub spec fn is_label_for(words: [Text], first: Int, position: Int) -> Bool {
  0 <= first < position <= words.size
    and (first == 0 or ends_line(words[first - 1]))
    and unicode.trim(words[first]).ends_with(":")
    and every between in first..position { not ends_line(words[between]) }
}

fn describe(word: Str, position: Size, is_first: Bool, marks: [Mark], use: Use) -> Word {
  passages = marks.filter(mark => mark.protects()).map(mark => mark.span)
  Word {
    position,
    text: unicode.trim(word),
    consent: consent_for(marks, position, use),
    is_speaker: is_first and ends_in_colon(word),
    is_phrase: marks.any(mark => mark.kind is :phrase(_) and mark.span.has(position)),
    is_protected: passages.any(passage => passage.has(position)),
    opens_passage: passages.any(passage => passage.start == position),
    closes_passage: passages.any(passage => passage.end == position + 1),
  }
}

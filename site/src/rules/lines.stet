// A transcript laid out in lines, with all that's drawn on each word.
import unicode
import ./labels { ends_in_colon, ends_line, is_line_end }
import ./marks { Consent, Mark, Use, consent_for }
import ./span { Span }
import ./transcript { Transcript }

pub data Word {
  key position: Size,
  text: Text,
  consent: Consent,
  is_speaker: Bool,
  is_phrase: Bool,
  is_protected: Bool,
  opens_passage: Bool,
  closes_passage: Bool,
}

// `marks` has the standing marks that begin on this line.
pub data Line { key number: Int, span: Span, words: List<Word>, marks: List<Mark> }

pub fn lines_of(transcript: Transcript, use: Use) -> List<Line> {
  var lines = List<Line>()
  for span in line_spans(transcript.words) {
    marks = transcript.marks_on(span)
    var words = List<Word>()
    for position in span.start..span.end {
      words.push(describe(transcript.words[position], position, position == span.start, marks, use))
    }

    beginning = marks.filter(mark => span.has(mark.span.start)).sorted_by(mark => mark.span.start)
    lines.push(Line { number: lines.size + 1, span, words, marks: beginning })
  }

  lines
}

fn line_spans(words: [Text]) -> List<Span> {
  var spans = List<Span>(), start = 0
  for position, word in words {
    if ends_line(word) or position == words.size - 1 {
      spans.push(Span { start, end: position + 1 })
      start = position + 1
    }
  }

  spans
}

// Words as they're shown or copied. A browser breaks a line only at a newline.
pub fn with_newlines(text: Str) -> Text {
  var shown = ""
  for c in text.chars {
    shown.push_char(if is_line_end(c) { '\n' } else { c })
  }

  shown
}

fn describe(word: Str, position: Size, is_first: Bool, marks: [Mark], use: Use) -> Word {
  passages = marks.filter(mark => mark.protects()).map(mark => mark.span)
  Word {
    position,
    text: unicode.trim(word),
    consent: consent_for(marks, position, use),
    is_speaker: is_first and ends_in_colon(word),
    is_phrase: marks.any(mark => mark.kind is :phrase(_) and mark.span.has(position)),
    is_protected: passages.any(passage => passage.has(position)),
    opens_passage: passages.any(passage => passage.start == position),
    closes_passage: passages.any(passage => passage.end == position + 1),
  }
}

// Phrases that several screens put together in the same way.
import unicode
import ../rules/span { Span }
import ../rules/transcript { Transcript }

pub fn count_words(count: Int) -> Text { count.with_noun("word", "words") }

// A passage on one line. A long one is shortened to its two ends.
pub fn excerpt(transcript: Transcript, span: Span, most_words: Int = 14) -> Text {
  words = transcript.words[span.start..span.end].map(word => unicode.trim(word))
  if words.size <= most_words { return words.join(" ") }
  each_end = most_words / 2
  "{words[..each_end].join(" ")} … {words[words.size - each_end..].join(" ")}"
}

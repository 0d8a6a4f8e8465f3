// Messages and links that several screens put together in the same way.
import unicode
import ../rules/archive { Refusal }
import ../rules/handout { Extract }
import ../rules/marks { Use }
import ../rules/span { Span }
import ../rules/transcript { Transcript }

pub table explain(refusal: Refusal) -> Str {
  :no_extracts      => "A handout needs at least one extract."
  :not_agreed       => "Some of these words aren’t agreed for this use, so nothing was issued."
  :missing          => "That transcript is no longer here."
  :already_kept(_)  => "These words are already kept here, with their family’s wishes."
  :near_copy(_)     => "Most of these words are already kept here, with their family’s wishes."
  :nearly_full      => "This browser’s storage is nearly full, so nothing was changed. What’s left is kept for families’ withdrawals."
  :words_changed    => "The words have changed since you selected them, so nothing was recorded. Check your selection."
  :slip(:blank)     => "The new text can’t be blank."
  :slip(:unchanged) => "The text hasn’t been changed."
  :quoted           => "Handouts quote this transcript, so it stays on record. You can withdraw its words instead."
}

pub fn is_blank(text: Str) -> Bool { unicode.trim(text).is_empty() }

pub fn count_words(count: Int) -> Text { count.with_noun("word", "words") }

// A passage on one line. A long one is shortened to its two ends.
pub fn excerpt(transcript: Transcript, span: Span, most_words: Int = 14) -> Text {
  words = transcript.words[span.start..span.end].map(word => unicode.trim(word))
  if words.size <= most_words { return words.join(" ") }
  each_end = most_words / 2
  "{words[..each_end].join(" ")} … {words[words.size - each_end..].join(" ")}"
}

// Opens a transcript with these words selected.
pub fn address_of(extract: Extract, use: Use) -> Href {
  "/transcripts/{extract.transcript}?start={extract.span.start}&end={extract.span.end}&edition={extract.edition}&use={use.name}"
}

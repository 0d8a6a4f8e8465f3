// A correction to a transcript's words, and whether it's a respelling or a rewording.
import time { Date }
import ./span { Span }
import ./words { is_respelled, is_same_word, retyped, spelling_of }

// The words from `start` up to `old_end` were replaced by those from `start` up to `new_end`.
pub data Rewording { start: Size, old_end: Size, new_end: Size }
  where start < old_end and start < new_end

pub fn Rewording.replaced(self) -> Span { Span { start: @start, end: @old_end } }

pub fn Rewording.written(self) -> Span { Span { start: @start, end: @new_end } }

pub fn Rewording.reversed(self) -> Rewording {
  Rewording { start: @start, old_end: @new_end, new_end: @old_end }
}

// A span stays on its own words, and takes in all the new ones if it had any that were replaced.
pub fn Rewording.moved(self, span: Span) -> Span {
  growth = @new_end - @old_end
  Span {
    start: if span.start >= @old_end { span.start + growth } else { min(span.start, @start) },
    end: if span.end <= @start { span.end } else { max(span.end, @old_end) + growth },
  }
}

pub data Account { date: Date, by: Text, reason: Text }

// The words at `start`, with their spacing, as they were and as they became. A respelling has no
// `rewording`. A rewording may leave out words at either end whose spacing alone was changed.
pub data Correction {
  start: Size,
  old_words: List<Text>,
  new_words: List<Text>,
  rewording: Rewording? = none,
  account: Account,
} where is_framed(rewording, start, old_words.size, new_words.size)

fn is_framed(rewording: Rewording?, start: Size, old_size: Size, new_size: Size) -> Bool {
  inner = rewording else return 0 < old_size == new_size
  start <= inner.start
    and inner.old_end <= start + old_size
    and inner.new_end - inner.old_end == new_size - old_size
}

pub fn Correction.old_end(self) -> Int { @start + @old_words.size }

pub fn Correction.new_end(self) -> Int { @start + @new_words.size }

pub fn Correction.moved(self, span: Span) -> Span { @rewording?.moved(span) else span }

// Whether its old words are there to be corrected.
pub fn Correction.applies_to(self, words: [Text]) -> Bool {
  @old_end() <= words.size and words[@start..@old_end()] == @old_words
}

pub type Slip = blank | unchanged

// What it would be to type `text` in the place of the selected words.
pub fn correction_of(words: [Text], selection: Span, text: Str, account: Account) -> Correction {
  require selection.end <= words.size
  spec chosen = words[selection.start..selection.end]
  spec typed = retyped(chosen, text)
  claim fails == (spelling_of(typed).is_empty() or typed == chosen)

  // Nothing outside the selection changes, and the rest is just as it was typed.
  claim if succeeds {
    result.applies_to(words)
      and words[..result.start] + result.new_words + words[result.old_end()..]
        == words[..selection.start] + typed + words[selection.end..]
  }

  claim if succeeds { result.account == account }
  claim if succeeds { (result.rewording is none) == is_respelling(chosen, typed) }
  claim if succeeds and result.rewording is some(rewording) {
    (leading, trailing) = (rewording.start - selection.start, selection.end - rewording.old_end)
    are_left_out(leading, trailing, chosen, typed)
  }

  before = words[selection.start..selection.end]
  after = retyped(before, text)
  if spelling_of(after).is_empty() { fail Slip.blank }
  if after == before { fail Slip.unchanged }

  most = min(before.size, after.size) - 1
  leading = alike_at_start(before, after, most, is_same_word)
  trailing = alike_at_end(before, after, most - leading, is_same_word)
  rewording = Rewording {
    start: selection.start + leading,
    old_end: selection.end - trailing,
    new_end: selection.start + after.size - trailing,
  }

  // Only what differs is kept, or one macron could take the room of two whole transcripts.
  head = alike_at_start(before, after, leading, (a, b) => a == b)
  tail = alike_at_end(before, after, trailing, (a, b) => a == b)
  Correction {
    start: selection.start + head,
    old_words: before[head..before.size - tail],
    new_words: after[head..after.size - tail],
    rewording: if is_respelling(before, after) { none } else { rewording },
    account,
  }
}

fn is_respelling(before: [Text], after: [Text]) -> Bool {
  claim result
    == (before.size == after.size and every at, word in before { is_respelled(word, after[at]) })

  if before.size != after.size { return false }
  for at, word in before {
    if not is_respelled(word, after[at]) { return false }
  }

  true
}

fn alike_at_start(
  before: [Text],
  after: [Text],
  most: Size,
  is_alike: pure fn(Text, Text) -> Bool,
) -> Size {
  claim result <= most and every at in 0..result { is_alike(before[at], after[at]) }
  claim result == most or not is_alike(before[result], after[result])

  for count in 0..most {
    if not is_alike(before[count], after[count]) { return count }
  }

  most
}

fn alike_at_end(
  before: [Text],
  after: [Text],
  most: Size,
  is_alike: pure fn(Text, Text) -> Bool,
) -> Size {
  claim result <= most
    and every at in 1..=result { is_alike(before[before.size - at], after[after.size - at]) }
  claim result == most
    or not is_alike(before[before.size - 1 - result], after[after.size - 1 - result])

  for count in 0..most {
    if not is_alike(before[before.size - 1 - count], after[after.size - 1 - count]) { return count }
  }

  most
}

// Those words are unchanged, and the next in from each end isn't, unless it's all that one text
// has.
spec fn are_left_out(leading: Int, trailing: Int, before: [Text], after: [Text]) -> Bool {
  most = min(before.size, after.size) - 1
  0 <= leading
    and 0 <= trailing
    and leading + trailing <= most
    and (every at in 0..leading { is_same_word(before[at], after[at]) })
    and (every at in 1..=trailing {
      is_same_word(before[before.size - at], after[after.size - at])
    })
    and (leading == most or not is_same_word(before[leading], after[leading]))
    and (leading + trailing == most
      or not is_same_word(before[before.size - 1 - trailing], after[after.size - 1 - trailing]))
}

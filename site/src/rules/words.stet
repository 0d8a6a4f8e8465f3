// Splits a transcript into the words that marks and extracts count by.
import unicode

// Each word keeps the white space that follows it, so the words add up to the text. Only white
// space ends a word: an apostrophe or a hyphen may be part of a dialect's spelling.
pub fn split_words(text: Str) -> List<Text> {
  // Nothing is added, dropped or respelled, so every macron stays just as it was typed.
  claim result.join("") == text

  var words = List<Text>(), word = ""
  var has_letters = false, has_ended = false
  for c in text.chars {
    invariant words.join("") + word + _rest == text

    if is_space(c) {
      has_ended = has_letters
    } else {
      if has_ended { words.push(replace(edit word, "")) }
      has_letters = true
      has_ended = false
    }

    word.push_char(c)
  }

  if not word.is_empty() { words.push(word) }
  words
}

fn is_space(c: Char) -> Bool { unicode.trim("{c}").is_empty() }

// The words of a text that's typed in the place of others, with the spacing around those.
pub fn retyped(words: [Text], text: Str) -> List<Text> {
  passage = words.join("")
  (leading, rest) = unicode.split_prefix_where(passage, is_space)
  (_, trailing) = unicode.split_suffix_where(rest, is_space)
  split_words("{leading}{unicode.trim(text)}{trailing}")
}

// Letter for letter, spacing aside.
pub fn is_same_word(a: Text, b: Text) -> Bool { a == b or unicode.trim(a) == unicode.trim(b) }

// Whether they differ at most in macrons, capitals, spacing and the signs . , ; : ? !
pub fn is_respelled(a: Text, b: Text) -> Bool { a == b or letters_of(a) == letters_of(b) }

fn letters_of(word: Str) -> Text {
  var letters = ""
  for c in unicode.nfd(unicode.trim(word)).chars {
    if c is not '\u{304}' | '.' | ',' | ';' | ':' | '?' | '!' {
      letters.push_char(unicode.fold_char(c))
    }
  }

  letters
}

// How words read, which is for comparing them and is never shown. It leaves out what a word
// processor changes unasked: spacing, hidden characters, the curl of a quotation mark, and whether
// a macron is a separate accent.
pub fn spelling_of(words: [Text]) -> Text {
  unicode.nfc(words.map(visible_part).filter(word => not word.is_empty()).join(" "))
}

// The positions of the words that a spelling has. A hidden character by itself takes a place in one
// copy, and may be missing from another.
pub fn visible_positions(words: [Text]) -> List<Size> {
  var positions = List<Size>()
  for position, word in words {
    if not visible_part(word).is_empty() { positions.push(position) }
  }

  positions
}

fn visible_part(word: Text) -> Text {
  var visible = ""
  for c in unicode.trim(word).chars {
    match c {
      '‘' | '’' => visible.add("'")
      '“' | '”' => visible.add("\"")
      else => if not unicode.is_default_ignorable(c) { visible.push_char(c) }
    }
  }

  visible
}

const run_size = 5

// Each run of five consecutive words, without macrons, capitals, punctuation or spacing. Like a
// spelling, these are only for comparing.
pub fn runs_of(words: [Text]) -> List<Text> {
  bare = bare_words(words.join(""))
  if bare.size < run_size { return [] }
  List.filled_by(bare.size - run_size + 1, start => bare[start..start + run_size].join(" "))
}

// An apostrophe or a hyphen may be inside a word. Other punctuation divides two, with or without a
// space.
fn bare_words(text: Str) -> List<Text> {
  var words = List<Text>(), word = ""
  for c in unicode.nfd(text).chars {
    // Nearly every character is a plain letter, and looking each one up is slow.
    if c is 'a'..='z' {
      word.push_char(c)
    } else if is_left_out(c) {
      continue
    } else if not is_space(c) and not unicode.is_punctuation_or_symbol(c) {
      word.push_char(unicode.fold_char(c))
    } else if not word.is_empty() {
      words.push(replace(edit word, ""))
    }
  }

  if not word.is_empty() { words.push(word) }
  words
}

fn is_left_out(c: Char) -> Bool {
  match c {
    '\u{304}' | '\'' | '‘' | '’' | 'ʻ' | 'ʼ' | '-' | '\u{2010}' | '\u{2011}' => true
    else => unicode.is_default_ignorable(c)
  }
}

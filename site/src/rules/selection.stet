// The words that someone has chosen, how each gesture changes them, and how they follow
// corrections.
import ./handout { Extract }
import ./span { Span }
import ./transcript { Transcript }

// `anchor` is where the selection began, and `focus` is the end that moves. An open selection has
// had its first click, and the next click chooses its other end.
pub data Selection { anchor: Size, focus: Size, is_open: Bool = false }

pub fn Selection.of(span: Span) -> Selection {
  Selection { anchor: span.start, focus: span.end - 1 }
}

pub fn Selection.span(self) -> Span { Span.of_word(@anchor).joined(Span.of_word(@focus)) }

pub fn after_click(before: Selection?, word: Size, extends: Bool) -> Selection {
  if before is some(selection) and (selection.is_open or extends) {
    return Selection { anchor: selection.anchor, focus: word }
  }

  Selection { anchor: word, focus: word, is_open: true }
}

pub fn after_line_click(before: Selection?, line: Span, extends: Bool) -> Selection {
  if before is some(selection) and extends { return Selection.of(selection.span().joined(line)) }
  Selection.of(line)
}

pub fn after_arrow(before: Selection?, step: Int, extends: Bool, whole: Span) -> Selection {
  selection = before else return Selection.of(Span.of_word(whole.start))
  focus = (selection.focus + step).clamp(whole.start, whole.end - 1)
  Selection { anchor: if extends { selection.anchor } else { focus }, focus }
}

// A selection, with the edition whose words it counts.
pub data Pinned { selection: Selection, edition: Size }

pub fn Selection.pinned_to(self, transcript: Transcript) -> Pinned {
  Pinned { selection: self, edition: transcript.edition() }
}

// The same words in today's edition. A selection that has had to follow them is no longer open.
pub fn Pinned.followed(self, transcript: Transcript) -> Selection? {
  if @edition == transcript.edition() { return @selection }
  Selection.of(try @span_in(transcript))
}

fn Pinned.span_in(self, transcript: Transcript) -> Span? {
  span = @selection.span()
  transcript.span_from(span.start, span.end, @edition)
}

// What a selection comes to today. `extract` is its span once that has been widened. It's outdated
// if any of those words has been corrected since it was made.
pub type Choice {
  pub readonly span: Span,
  pub readonly extract: Span,
  pub readonly is_outdated: Bool,
  edition: Size,
}

pub fn Pinned.choice_in(self, transcript: Transcript) -> Choice? {
  span = try @span_in(transcript)
  extract = transcript.widened(span)
  is_outdated = transcript.has_changed_in(extract, @edition)
  Choice {
    span,
    extract,
    is_outdated,
    edition: if is_outdated { @edition } else { transcript.edition() },
  }
}

// What to give the archive, to mark or correct some of these words. An outdated choice keeps the
// edition that it was made in, so the archive refuses it.
pub fn Choice.to_record(self, id: Int, span: Span) -> Extract {
  Extract { transcript: id, span, edition: @edition }
}

// The words that someone has chosen, and how each gesture changes them.
import ./span { Span }

// `anchor` is where the selection began, and `focus` is the end that moves. An open selection has
// had its first click, and the next click chooses its other end.
pub data Selection { anchor: Size, focus: Size, is_open: Bool = false }

pub fn Selection.of(span: Span) -> Selection {
  Selection { anchor: span.start, focus: span.end - 1 }
}

pub fn Selection.span(self) -> Span { Span.of_word(@anchor).joined(Span.of_word(@focus)) }

pub fn after_click(before: Selection?, word: Size, extends: Bool) -> Selection {
  if before is some(selection) and (selection.is_open or extends) {
    return Selection { anchor: selection.anchor, focus: word }
  }

  Selection { anchor: word, focus: word, is_open: true }
}

pub fn after_line_click(before: Selection?, line: Span, extends: Bool) -> Selection {
  if before is some(selection) and extends { return Selection.of(selection.span().joined(line)) }
  Selection.of(line)
}

pub fn after_arrow(before: Selection?, step: Int, extends: Bool, whole: Span) -> Selection {
  selection = before else return Selection.of(Span.of_word(whole.start))
  focus = (selection.focus + step).clamp(whole.start, whole.end - 1)
  Selection { anchor: if extends { selection.anchor } else { focus }, focus }
}

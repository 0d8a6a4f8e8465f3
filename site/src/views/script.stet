// A transcript's words, to read and to select from.
import icons { Icon }
import ../rules/lines { Line, Word, lines_of }
import ../rules/marks { Mark, Use }
import ../rules/selection { Selection, after_arrow, after_click, after_line_click }
import ../rules/span { Span }
import ../rules/transcript { Transcript }

type Gesture = press(Size) | enter(Size) | click(Size, Bool) | line(Span, Bool) | note(Span)

// `extract` is the selection once it has been widened.
pub view Script(
  transcript: Transcript,
  use: Use,
  selection: Selection?,
  extract: Span?,
  on.select: Selection,
) {
  var pressed: Size? = none
  live lines = lines_of(transcript, use)
  live chosen = selection?.span()

  // A drag may end anywhere, even outside the window.
  task end_drag {
    loop {
      await Window.wait_for(["pointerup", "pointercancel", "blur"])
      @pressed = none
    }
  }

  fn follow(gesture: Gesture) {
    match gesture {
      :press(word) => @pressed = word
      :enter(word) => if @pressed is some(anchor) { on.select(Selection { anchor, focus: word }) }
      :click(word, extends) => on.select(after_click(selection, word, extends))
      :line(span, extends) => on.select(after_line_click(selection, span, extends))
      :note(span) => on.select(Selection.of(span))
    }
  }

  fn press_key(key: KeyEvent) {
    step = match key.key {
      "ArrowLeft" => -1
      "ArrowRight" => 1
      else => return
    }

    if key.alt or key.meta { return }
    key.prevent_default()
    moved = after_arrow(selection, step, key.shift, transcript.all())
    on.select(moved)
    Window.scroll_into_view("word-{moved.focus}")
  }

  <div
    class="script card"
    role="group"
    aria-label="Transcript. The left and right arrows move by a word, and Shift selects."
    tabindex="0"
    on.keydown={press_key(event)}
  >
    for line in @lines {
      <Row
        line={line}
        chosen={part_on(line, @chosen)}
        extract={part_on(line, extract)}
        on.gesture={follow(value)}
      />
    }
  </div>
}

// Each row gets only its own part of a span, so a drag redraws just the rows that it changes.
fn part_on(line: Line, span: Span?) -> Span? { line.span.shared_with(try span) }

view Row(line: Line, chosen: Span?, extract: Span?, on.gesture: Gesture) {
  <div class="line">
    <button
      class="plain line-number"
      aria-label="Select line {line.number}"
      on.click={on.gesture(:line(line.span, event.shift))}
    >
      {line.number}
    </button>
    <p lang="mi" translate="no">
      for word in line.words {
        <WordTile
          word={word}
          is_chosen={chosen?.has(word.position) else false}
          is_in_extract={extract?.has(word.position) else false}
          on.gesture={on.gesture(value)}
        />
      }
    </p>
    <div class="notes">
      for i, mark in line.marks key i {
        <Note mark={mark} on.pick={on.gesture(:note(mark.span))}/>
      }
    </div>
  </div>
}

// A finger that moves is scrolling, so only a mouse or a pen begins a drag. The keys are heard by
// the script as a whole, so a word isn't a control of its own.
view WordTile(word: Word, is_chosen: Bool, is_in_extract: Bool, on.gesture: Gesture) {
  <span
    id="word-{word.position}"
    class="word"
    role="presentation"
    class.speaker={word.is_speaker}
    class.phrase={word.is_phrase}
    class.protected={word.is_protected}
    class.opens={word.opens_passage}
    class.closes={word.closes_passage}
    class.chosen={is_chosen}
    class.added={is_in_extract and not is_chosen}
    data-consent={word.consent.name}
    on.pointerdown={if event.button == 0 and not event.touch { on.gesture(:press(word.position)) }}
    on.pointerenter={on.gesture(:enter(word.position))}
    on.click={on.gesture(:click(word.position, event.shift))}
  >
    "{word.text} "
  </span>
}

view Note(mark: Mark, on.pick) {
  match mark.kind {
    :phrase(meaning) => <button class="plain" on.click={on.pick()}>
      <Icon name={icons.languages}/>{meaning}
    </button>
    :whole(protection) => <button class="plain whole" on.click={on.pick()}>
      <Icon name={icons.brackets}/>{protection.reason}
    </button>
    else => {}
  }
}

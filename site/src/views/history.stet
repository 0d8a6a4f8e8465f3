// Every correction and mark on a transcript, newest first, and the dialog that lifts one.
import locale
import unicode
import widgets/toasts
import ../rules/handout { extract_from }
import ../rules/marks { Kind, Mark, Wish }
import ../rules/span { Span }
import ../rules/transcript { Transcript }
import ../store
import ./corrections { Corrections }
import ./fields { PassageForm }
import ./messages { excerpt, explain, is_blank }
import ./tracing { Tracing }

pub view History(id: Int, transcript: Transcript, on.pick: Span) {
  if transcript.edition() > 0 { <Corrections transcript={transcript}/> }
  if transcript.marks.is_empty() {
    <p class="empty">"Nothing is marked yet, so nothing can be released."</p>
  }
  <ol tabindex="-1">
    for position in reverse 0..transcript.marks.size {
      <Entry id={id} transcript={transcript} position={position} on.pick={on.pick(value)}/>
    }
  </ol>
}

view Entry(id: Int, transcript: Transcript, position: Size, on.pick: Span) {
  var is_lifting = false
  live mark = transcript.marks[position]
  live passage = extract_from(id, transcript, @mark.span)
  live words = excerpt(transcript, @mark.span, most_words: 8)

  fn lift(reason: Str) {
    @is_lifting = false
    store.lift_mark(id, position, reason) catch refusal {
      toasts.show(explain(refusal), kind: :error)
    }
  }

  <li class={tone_of(@mark.kind)} class.lifted={not @mark.stands()}>
    <div class="head">
      <strong>{title_of(@mark.kind)}</strong>
      if @mark.stands() {
        <button
          class="ghost small"
          aria-label="Lift {title_of(@mark.kind)}: {@words}"
          on.click={@is_lifting = true}
        >
          "Lift"
        </button>
      }
    </div>
    <button class="plain words" lang="mi" on.click={on.pick(@mark.span)}>"“{@words}”"</button>
    <p>{detail_of(@mark.kind)}</p>
    if not @mark.gaps.is_empty() { <p class="gaps">{gaps_of(@mark, transcript)}</p> }
    <small>{dates_of(@mark)}</small>
    if @mark.took_words_back() { <Tracing passage={@passage}/> }
    if @is_lifting {
      <LiftForm
        transcript={transcript}
        mark={@mark}
        on.save={lift(value)}
        on.close={@is_lifting = false}
      />
    }
  </li>
}

view LiftForm(transcript: Transcript, mark: Mark, on.save: Text, on.close) {
  var reason = ""

  // A phrase is the staff's own note. Any other mark is a family's wish, and needs accounting for.
  live needs_reason = mark.kind is not :phrase(_)

  <PassageForm
    title="Lift this mark"
    transcript={transcript}
    span={mark.span}
    save_label="Lift the mark"
    is_ready={not @needs_reason or not is_blank(@reason)}
    on.save={on.save(unicode.trim(@reason))}
    on.close={on.close()}
  >
    <p>"{effect_of_lifting(mark.kind)} The mark stays in the history."</p>
    if @needs_reason {
      <label>"Who asked for this, or why" <input value={edit @reason} autofocus/></label>
    }
  </PassageForm>
}

fn title_of(kind: Kind) -> Text {
  match kind {
    :phrase(_) => "Useful phrase"
    :whole(_) => "Kept whole"
    :acknowledgment(_) => "Acknowledgment"
    :agreement(wish) => "Agreed by {wish.by}"
    :withdrawal(wish) if wish.by.is_empty() => "Withdrawn by the family"
    :withdrawal(wish) => "Withdrawn by {wish.by}"
  }
}

fn detail_of(kind: Kind) -> Text {
  match kind {
    :phrase(text) | :acknowledgment(text) => text
    :whole(protection) if protection.keeper.is_empty() => protection.reason
    :whole(protection) => "{protection.reason} (Ask {protection.keeper}.)"
    :agreement(wish) => "For {uses_and_note(wish)}"
    :withdrawal(wish) => "From {uses_and_note(wish)}"
  }
}

fn uses_and_note(wish: Wish) -> Text {
  "{locale.list(wish.uses.map(use => use.phrase))}. {wish.note}"
}

fn gaps_of(mark: Mark, transcript: Transcript) -> Text {
  gaps =
    mark.gaps.sorted_by(gap => gap.start).map(gap => "“{excerpt(transcript, gap, most_words: 8)}”")
  "It doesn’t cover what was reworded later: {locale.list(gaps)}."
}

fn dates_of(mark: Mark) -> Text {
  recorded = "Recorded {locale.date(mark.recorded)}"
  lifting = mark.lifted else return recorded
  lifted = "{recorded}, and lifted {locale.date(lifting.date)}"
  if lifting.reason.is_empty() { lifted } else { "{lifted}: {lifting.reason}" }
}

table tone_of(kind: Kind) -> Literal {
  :agreement(_)  => "agreement"
  :withdrawal(_) => "withdrawal"
  :whole(_)      => "whole"
  else           => "note"
}

table effect_of_lifting(kind: Kind) -> Str {
  :phrase(_)         => "The phrase won’t be explained on new handouts."
  :whole(_)          => "Teachers will be able to take part of this passage, and anyone that it names will no longer have to agree."
  :acknowledgment(_) => "It won’t be printed any more, and handouts that carry it will need recall."
  :agreement(_)      => "It will no longer count, and handouts that rely on it will need recall."
  :withdrawal(_)     => "Any agreement that covers these words, even an earlier one, will count again."
}

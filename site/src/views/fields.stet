// The parts that the dialogs for marks share.
import text_search
import widgets/combobox
import widgets/dialog
import ../rules/asking { people_of }
import ../rules/marks { Use, is_same_name }
import ../rules/span { Span }
import ../rules/transcript { Transcript }
import ./messages { count_words, excerpt }

// A form about one passage, which it shows. A click outside doesn't close it and lose the typing.
pub view PassageForm(
  title: Str,
  transcript: Transcript,
  span: Span,
  save_label: Str,
  is_ready: Bool,
  is_destructive: Bool = false,
  on.save,
  on.close,
  children: view(),
) {
  <dialog.AlertDialog aria-label={title} on.close={on.close()}>
    <form on.submit={if is_ready { on.save() }}>
      <h2>{title}</h2>
      <figure>
        <blockquote lang="mi">{excerpt(transcript, span, most_words: 30)}</blockquote>
        <figcaption>{count_words(span.size())}</figcaption>
      </figure>
      children()
      <footer>
        <button class={if is_destructive { "danger" } else { "primary" }} disabled={not is_ready}>
          {save_label}
        </button>
        <button type="button" on.click={on.close()}>"Cancel"</button>
      </footer>
    </form>
  </dialog.AlertDialog>
}

// A name, with those that this transcript already has as suggestions.
pub view PersonField(label: Str, transcript: Transcript, edit name: Text) {
  live matches = people_of(transcript).filter(person => {
    not is_same_name(person, @name) and text_search.contains(person, @name)
  })

  <label>
    {label}
    <combobox.Combobox
      aria-label={label}
      spellcheck="false"
      text={@name}
      options={@matches}
      on.input={@name = value}
      on.pick={@name = value}
    >
      view row(person) { {person} }
    </combobox.Combobox>
  </label>
}

pub view UseBoxes(legend: Str, edit uses: List<Use>) {
  fn tick(use: Use, is_on: Bool) {
    @uses = Use.all.filter(other => if other == use { is_on } else { @uses.has(other) })
  }

  <fieldset>
    <legend>{legend}</legend>
    <div class="boxes">
      for use in Use.all {
        <label>
          <input
            type="checkbox"
            aria-label={use.label}
            checked={@uses.has(use)}
            on.change={tick(use, checked)}
          />
          <span>{use.label}<small>{use.detail}</small></span>
        </label>
      }
    </div>
  </fieldset>
}

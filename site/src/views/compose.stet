// The screen where a draft is named, checked and issued.
import icons { Icon }
import locale
import router
import extra/sortable { Sortable }
import widgets/toasts
import ../drafting
import ../rules/asking { whom_to_ask }
import ../rules/handout { Draft, Extract, Heading }
import ../rules/marks { Use }
import ../store
import ./layout { Layout }
import ./messages { address_of, excerpt, explain, is_blank }
import ./sheet { Quotation, Sheet, terms_of }

view Compose() at "/draft" in Layout {
  live draft = drafting.draft

  <title>"Draft handout"</title>
  <main class="flow">
    <h1>"Draft handout"</h1>
    if @draft.extracts.is_empty() {
      <div class="empty">
        <p>"There’s nothing in the draft. Select some agreed words, and add them here."</p>
        <a class="button" href="/">"Choose a transcript"</a>
      </div>
    } else {
      <div class="beside">
        <Preview draft={@draft}/>
        <aside class="card stack"><Extracts draft={@draft}/><IssueForm draft={@draft}/></aside>
      </div>
    }
  </main>
}

view Preview(draft: Draft) {
  live title = if is_blank(draft.heading.title) { "Untitled" } else { draft.heading.title }

  <div class="preview">
    <Sheet
      heading={Heading { ..draft.heading, title: @title }}
      footer="A draft, not yet issued. {terms_of(draft.use)}"
    >
      for extract in draft.extracts key extract {
        if store.archive.release(extract, draft.use) is some(quote) {
          <Quotation quote={quote}/>
        } else {
          <Gap extract={extract} use={draft.use}/>
        }
      }
    </Sheet>
  </div>
}

// This stands in for an extract that isn't released, and has none of its words.
view Gap(extract: Extract, use: Use) {
  transcript = store.archive.transcripts.get(extract.transcript) else return
  people = whom_to_ask(transcript, transcript.widened(extract.span), use).map(ask => ask.person)

  <div class="gap">
    <strong>"An extract from “{transcript.details.title}” isn’t released for {use.phrase}."</strong>
    <span>"Ask {locale.list(Set.of(people).keys())}."</span>
    <a href={address_of(extract, use)}>"See which words"</a>
  </div>
}

view Extracts(draft: Draft) {
  <Sortable
    items={draft.extracts}
    id={extract => extract}
    name={extract => name_of(extract)}
    label="Extracts"
    on.move={drafting.reorder(value)}
  >
    view row(extract) {
      <div class="extract">
        <span lang="mi">{name_of(extract)}</span>
        <button
          class="ghost icon small"
          aria-label="Remove {name_of(extract)}"
          on.click={drafting.remove(extract)}
        >
          <Icon name={icons.x}/>
        </button>
      </div>
    }
  </Sortable>
}

fn name_of(extract: Extract) -> Text {
  transcript = store.archive.transcripts.get(extract.transcript) else return ""
  excerpt(transcript, extract.span, most_words: 6)
}

view IssueForm(draft: Draft) {
  live heading = draft.heading
  live obstacle = obstacle_to(draft)

  fn issue() {
    if @obstacle is not none { return }
    number = drafting.issue() catch refusal { return toasts.show(explain(refusal), kind: :error) }
    router.replace("/handouts/{number}")
  }

  <form on.submit={issue()}>
    <label>
      "Title"
      <input
        value={@heading.title}
        on.input={drafting.set_heading(Heading { ..@heading, title: value })}
      />
    </label>
    <label>
      "Issued by"
      <input
        value={@heading.teacher}
        on.input={drafting.set_heading(Heading { ..@heading, teacher: value })}
      />
    </label>
    <label>
      "Class or group (optional)"
      <input
        value={@heading.audience}
        on.input={drafting.set_heading(Heading { ..@heading, audience: value })}
      />
    </label>
    <label>
      "Use"
      <select aria-label="Use" value={draft.use} on.change={drafting.set_use(value)}>
        for use in Use.all { <option value={use.name}>{use.label}</option> }
      </select>
      <small>{draft.use.detail}</small>
    </label>
    <button class="primary" disabled={@obstacle is not none}>"Issue and record"</button>
    <small class="muted" role="status">
      {@obstacle else "Once it’s on record, you can print it or copy it."}
    </small>
  </form>
}

fn obstacle_to(draft: Draft) -> Text? {
  held = draft.extracts.count(extract => store.archive.release(extract, draft.use) is none)
  if held > 0 {
    return "{held.with_noun("extract isn’t", "extracts aren’t")} released for {draft.use.phrase}."
  }

  if is_blank(draft.heading.title) or is_blank(draft.heading.teacher) {
    return "It needs a title, and the name of whoever could recall it."
  }

  none
}

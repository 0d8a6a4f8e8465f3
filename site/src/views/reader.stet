// One transcript, beside a panel that says what may be done with the selected words.
import icons { Icon }
import widgets/menus
import ../drafting
import ../rules/marks { Use }
import ../rules/selection { Pinned, Selection }
import ../rules/span { Span }
import ../rules/transcript { Transcript }
import ../store
import ./details { DetailsDialog }
import ./layout { Layout }
import ./panel { Panel, Tab }
import ./script { Script }
import ./strand { Strand }

view Reader(
  id: Int,
  start: Int = 0,
  end: Int = 0,
  edition: Size? = none,
  use: Use? = none,
) at "/transcripts/{id}" in Layout {
  if store.archive.transcripts.get(id) is some(transcript) {
    <title>{transcript.details.title}</title>
    // A backup that's restored in another tab may put other words under a sample's id.
    <Desk
      key={transcript.size_in(0)}
      id={id}
      transcript={transcript}
      linked={transcript.span_from(start, end, edition else transcript.edition())}
      first_use={use else drafting.draft.use}
    />
  } else {
    <title>"Not found"</title>
    <main class="flow narrow">
      <h1>"This transcript isn’t here"</h1>
      <p><a href="/">"Go to the transcripts"</a></p>
    </main>
  }
}

// `linked` is the passage that the address asks for.
view Desk(id: Int, transcript: Transcript, linked: Span?, first_use: Use) {
  var use = first_use
  var pinned: Pinned? = linked.map(span => Selection.of(span).pinned_to(transcript))
  var tab = Tab.selection
  var is_editing = false
  live selection = @pinned?.followed(transcript)
  live choice = @pinned?.choice_in(transcript)

  fn select(selection: Selection) {
    @pinned = selection.pinned_to(transcript)
    @tab = :selection
  }

  // A passage that's picked from the marks leaves their tab open.
  fn show(span: Span) {
    @pinned = Selection.of(span).pinned_to(transcript)
    Window.scroll_into_view("word-{span.start}")
  }

  // Whoever made the correction has seen the new words, and may go on to mark them.
  fn select_corrected() {
    corrected = store.archive.transcripts[id]
    @pinned = @pinned?.followed(corrected)?.pinned_to(corrected)
  }

  // Once a single word has been marked or drafted, the next click begins a new selection.
  task close_selection {
    restart on transcript.marks.size, drafting.draft.extracts

    if edit @pinned is some(pinned) { pinned.selection.is_open = false }
  }

  task show_linked {
    span = linked else return
    await next_draw()
    Window.scroll_into_view("word-{span.start}")
  }

  <main class="flow" on.keydown.escape={@pinned = none}>
    <header>
      <hgroup>
        <h1 lang="mi">{transcript.details.title}</h1>
        <p>
          {transcript.details.speaker}
          if not transcript.details.dialect.is_empty() { " · {transcript.details.dialect}" }
          if transcript.details.is_sample { " " <span class="badge">"Invented sample"</span> }
        </p>
      </hgroup>
      <menus.Menu class="ghost icon" aria-label="More">
        view label() { <Icon name={icons.ellipsis}/> }
        <menus.MenuItem on.click={select(Selection.of(transcript.all()))}>
          "Select all the words"
        </menus.MenuItem>
        <menus.MenuItem on.click={@is_editing = true}>"Edit the details"</menus.MenuItem>
        <menus.MenuItem on.click={details.delete_transcript(id, transcript.details.title)}>
          "Delete the transcript"
        </menus.MenuItem>
      </menus.Menu>
    </header>
    <div class="desk">
      <div class="text">
        <div class="uses" role="group" aria-label="Use to check">
          for use in Use.all {
            <button
              class="plain"
              aria-label="Check {use.phrase}"
              aria-pressed={use == @use}
              on.click={@use = use}
            >
              <Strand transcript={transcript} use={use}/>
            </button>
          }
        </div>
        <Script
          transcript={transcript}
          use={@use}
          selection={@selection}
          extract={@choice?.extract}
          on.select={select(value)}
        />
      </div>
      <Panel
        id={id}
        transcript={transcript}
        choice={@choice}
        awaits_end={@selection?.is_open else false}
        use={edit @use}
        tab={edit @tab}
        on.pick={show(value)}
        on.correct={select_corrected()}
        on.clear={@pinned = none}
      />
    </div>
    if @is_editing {
      <DetailsDialog id={id} saved={transcript.details} on.close={@is_editing = false}/>
    }
  </main>
}

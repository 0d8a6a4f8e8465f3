// The panel beside a transcript. One tab is about the selection, and the other lists the marks.
import widgets/tabs
import ../rules/handout { extract_from }
import ../rules/marks { Use }
import ../rules/span { Span }
import ../rules/transcript { Transcript }
import ./gather { Gather }
import ./guide { Guide }
import ./history { History }
import ./marking { Marking }
import ./tracing { Tracing }
import ./verdict { Verdict }
import ./messages { count_words }

pub type Tab = selection | marks

// `edition` is an earlier one if the chosen words have been corrected since they were chosen.
pub view Panel(
  id: Int,
  transcript: Transcript,
  chosen: Span?,
  edition: Size,
  awaits_end: Bool,
  edit use: Use,
  edit tab: Tab,
  on.pick: Span,
  on.correct,
  on.clear,
) {
  <aside class="card" class.is-raised={chosen is not none} aria-label="Selection and marks">
    <tabs.Tabs
      id="panel"
      aria-label="Panel"
      items={Tab.all}
      selected={@tab}
      on.select={@tab = value}
    >
      view label(item) {
        if item == :selection { "Selection" } else { "Marks and history" }
      }
    </tabs.Tabs>
    if awaits_end {
      <p class="next">"Now choose the last word, or this one again."</p>
    }
    <tabs.Panel id="panel" class="body">
      if @tab == :marks {
        <History id={id} transcript={transcript} on.pick={on.pick(value)}/>
      } else if chosen is some(span) {
        <Chosen
          id={id}
          transcript={transcript}
          chosen={span}
          edition={edition}
          use={edit @use}
          on.correct={on.correct()}
          on.clear={on.clear()}
        />
      } else {
        <Guide details={transcript.details} use={@use}/>
      }
    </tabs.Panel>
  </aside>
}

view Chosen(
  id: Int,
  transcript: Transcript,
  chosen: Span,
  edition: Size,
  edit use: Use,
  on.correct,
  on.clear,
) {
  live extract = transcript.widened(chosen)

  <div class="summary">
    <h2>"An extract of {count_words(@extract.size())}"</h2>
    <button class="ghost small" on.click={on.clear()}>"Clear"</button>
  </div>
  if edition == transcript.edition() {
    <Verdict transcript={transcript} chosen={chosen} extract={@extract} use={@use}/>
    <Gather extract={extract_from(id, transcript, @extract)} use={@use} on.check={@use = value}/>
  } else {
    <p class="alert warning" role="alert">
      "These words have changed since you selected them. Check them, and select them again."
    </p>
  }
  <Marking
    id={id}
    transcript={transcript}
    chosen={chosen}
    extract={@extract}
    edition={edition}
    on.correct={on.correct()}
  />
  <Tracing passage={extract_from(id, transcript, chosen)}/>
}

// The panel beside a transcript. One tab is about the selection, and the other lists the marks.
import widgets/tabs
import ../rules/handout { extract_from }
import ../rules/marks { Use }
import ../rules/selection { Choice }
import ../rules/span { Span }
import ../rules/transcript { Transcript }
import ./gather { Gather }
import ./guide { Guide }
import ./history { History }
import ./marking { Marking }
import ./messages { count_words }
import ./tracing { Tracing }
import ./verdict { Verdict }

pub type Tab = selection | marks

pub view Panel(
  id: Int,
  transcript: Transcript,
  choice: Choice?,
  awaits_end: Bool,
  edit use: Use,
  edit tab: Tab,
  on.pick: Span,
  on.correct,
  on.clear,
) {
  <aside class="card" class.is-raised={choice is not none} aria-label="Selection and marks">
    <tabs.Tabs
      id="panel"
      aria-label="Panel"
      items={Tab.all}
      selected={@tab}
      on.select={@tab = value}
    >
      view label(item) {
        if item == :selection { "Selection" } else { "Marks and history" }
      }
    </tabs.Tabs>
    if awaits_end {
      <p class="next">"Now choose the last word, or this one again."</p>
    }
    <tabs.Panel id="panel" class="body">
      if @tab == :marks {
        <History id={id} transcript={transcript} on.pick={on.pick(value)}/>
      } else if choice is some(chosen) {
        <Chosen
          id={id}
          transcript={transcript}
          choice={chosen}
          use={edit @use}
          on.correct={on.correct()}
          on.clear={on.clear()}
        />
      } else {
        <Guide details={transcript.details} use={@use}/>
      }
    </tabs.Panel>
  </aside>
}

view Chosen(id: Int, transcript: Transcript, choice: Choice, edit use: Use, on.correct, on.clear) {
  <div class="summary">
    <h2>"An extract of {count_words(choice.extract.size())}"</h2>
    <button class="ghost small" on.click={on.clear()}>"Clear"</button>
  </div>
  if choice.is_outdated {
    <p class="alert warning" role="alert">
      "These words have changed since you selected them. Check them, and select them again."
    </p>
  } else {
    <Verdict transcript={transcript} chosen={choice.span} extract={choice.extract} use={@use}/>
    <Gather
      extract={extract_from(id, transcript, choice.extract)}
      use={@use}
      on.check={@use = value}
    />
  }
  <Marking id={id} transcript={transcript} choice={choice} on.correct={on.correct()}/>
  <Tracing passage={extract_from(id, transcript, choice.span)}/>
}

// The first screen, which lists the transcripts.
import avatar { Avatar }
import icons { Icon }
import ../rules/marks { Consent, Use }
import ../rules/transcript { Transcript }
import ../store
import ./backing_up { Backups }
import ./layout { Layout }
import ./strand { Strand }

view Library() at "/" in Layout {
  <title>"Elders’ Words in Lessons"</title>
  <main class="flow">
    <header class="welcome">
      <hgroup>
        <h1>"Teach with elders’ words, as their families wish"</h1>
        <p>
          "Open a transcript and select some words. You’ll see what has to stay with them, "
          "whether the family has agreed, and whom to ask. Silence is never a yes."
        </p>
      </hgroup>
      <a class="button primary" href="/paste"><Icon name={icons.plus}/>"Add a transcript"</a>
    </header>
    if not store.to_recall.is_empty() { <RecallNotice/> }
    if store.archive.transcripts.is_empty() {
      <p class="empty">"There are no transcripts yet. Add one by pasting its text."</p>
    }
    <ul class="shelf">
      for id, transcript in store.archive.transcripts key id {
        <Card id={id} transcript={transcript}/>
      }
    </ul>
    <p class="key">
      "Each strand is a transcript, from its first word to its last."
      for consent in Consent.all {
        <span><i data-consent={consent.name}></i>{consent.label}</span>
      }
    </p>
    <Backups/>
  </main>
}

view RecallNotice() {
  <p class="alert danger">
    <Icon name={icons.undo_2}/>
    <span>
      "A family’s wishes or a transcript have changed, and "
      {store.to_recall.size.with_noun("handout needs", "handouts need")}
      " to be recalled: "
      for i, handout in store.to_recall {
        if i > 0 { ", " }
        <a href="/handouts/{handout.number}">{handout.heading.title}</a>
      }
    </span>
  </p>
}

view Card(id: Int, transcript: Transcript) {
  live details = transcript.details

  <li class="card">
    <div class="about">
      <h2><a href="/transcripts/{id}" lang="mi">{@details.title}</a></h2>
      if @details.is_sample { <span class="badge">"Invented sample"</span> }
    </div>
    <div class="speaker">
      <Avatar name={@details.speaker}/>
      <div>
        {@details.speaker}
        <small>
          {transcript.words.size.with_noun("word", "words")}
          if not @details.dialect.is_empty() { " · {@details.dialect}" }
        </small>
      </div>
    </div>
    <div class="strands">
      for use in Use.all { <Strand transcript={transcript} use={use}/> }
    </div>
  </li>
}

// The form for a new transcript.
import router
import unicode
import ../rules/archive { Refusal }
import ../rules/transcript { Details, Transcript }
import ../rules/words { split_words }
import ../store
import ./details { DetailsFields, completed }
import ./layout { Layout }
import ./messages { count_words, explain, is_blank }
import ./returning { warn_of_returns }

const no_details = Details { title: "", speaker: "", contact: "" }

// These are kept outside the view, so that a look at another screen doesn't lose them.
var details = no_details
var text = ""
var acknowledgment = ""

pub live is_begun = @details != no_details or not is_blank(@text) or not is_blank(@acknowledgment)

view Paste() at "/paste" in Layout {
  var refusal: Refusal? = none
  live is_ready = completed(@details) is not none and not is_blank(@text)

  fn save() {
    transcript = Transcript.from_text(completed(@details) else return, @text) else return
    id = store.add_transcript(transcript, unicode.trim(@acknowledgment)) catch refusal {
      @refusal = refusal
      return
    }

    warn_of_returns(id, [])
    (@details, @text, @acknowledgment) = (no_details, "", "")
    router.replace("/transcripts/{id}")
  }

  <title>"Add a transcript"</title>
  <main class="flow narrow">
    <hgroup>
      <h1>"Add a transcript"</h1>
      <p>
        "It stays in this browser. None of it is released until you record the family’s agreement."
      </p>
    </hgroup>
    <form on.submit={save()}>
      <DetailsFields details={edit @details}/>
      <label>
        "Transcript"
        <textarea
          aria-label="Transcript"
          lang="mi"
          spellcheck="false"
          autocapitalize="off"
          autocorrect="off"
          value={edit @text}
          on.input={@refusal = none}
        ></textarea>
        <small>
          if not is_blank(@text) { "{count_words(split_words(@text).size)}. " }
          "Every macron and spelling is kept as you paste it. "
          "Once it’s saved, its words change only by a recorded correction."
        </small>
      </label>
      <label>
        "Acknowledgment for every extract (optional)"
        <input value={edit @acknowledgment}/>
      </label>
      if @refusal is some(refusal) {
        <p class="alert danger" role="alert">
          <span>
            {explain(refusal)}
            if refusal is :already_kept(id) | :near_copy(id) { <FirstCopy id={id}/> }
          </span>
        </p>
      }
      <footer>
        <button class="primary" disabled={not @is_ready}>"Save the transcript"</button>
        if not @is_ready {
          <small class="muted">"It needs a title, a speaker, someone to ask, and its words."</small>
        }
      </footer>
    </form>
  </main>
}

view FirstCopy(id: Int) {
  transcript = store.archive.transcripts.get(id) else return

  " They’re in “{transcript.details.title}”. " <a href="/transcripts/{id}">"Open it"</a>
}

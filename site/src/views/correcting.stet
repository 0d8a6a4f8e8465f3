// The form that corrects the selected words, and shows what that would do.
import unicode
import ../rules/archive { Archive, Refusal }
import ../rules/correction { Account }
import ../rules/handout { Extract }
import ../rules/review { recalls_after }
import ../rules/transcript { Transcript }
import ../store
import ./fields { PassageForm }
import ./messages { count_words, excerpt, explain, is_blank }
import ./returning { warn_of_returns }

type Outlook = corrected(Transcript) | refused(Refusal)

// This leaves out the checks for copies and for room, which are too slow to make at every key.
fn outlook_for(archive: Archive, passage: Extract, text: Str, account: Account) -> Outlook {
  :corrected(archive.corrected(passage, text, account) catch refusal { return :refused(refusal) })
}

pub view CorrectionForm(transcript: Transcript, passage: Extract, on.saved, on.close) {
  var text: Text = unicode.trim(transcript.text_of(passage.span))
  var by = ""
  var reason = ""
  var refusal: Refusal? = none
  var opened_on = store.today()
  live outlook =
    outlook_for(store.archive, passage, @text, Account { date: @opened_on, by: "", reason: "" })

  fn save() {
    account = Account { date: store.today(), by: unicode.trim(@by), reason: unicode.trim(@reason) }
    store.correct(passage, @text, account) catch refusal {
      @refusal = refusal
      return
    }

    // `transcript` is still as it was last drawn, without the correction.
    warn_of_returns(passage.transcript, transcript.marks)
    on.saved()
    on.close()
  }

  <PassageForm
    title="Correct the words"
    transcript={transcript}
    span={passage.span}
    save_label="Save the correction"
    is_ready={@outlook is :corrected(_) and not is_blank(@by) and not is_blank(@reason)}
    on.save={save()}
    on.close={on.close()}
  >
    <label>
      "The corrected words"
      <textarea
        aria-label="The corrected words"
        lang="mi"
        spellcheck="false"
        autocapitalize="off"
        autocorrect="off"
        autofocus
        value={edit @text}
        on.input={@refusal = none}
      ></textarea>
    </label>
    <div class="pair">
      <label>"Who corrected them" <input value={edit @by} spellcheck="false"/></label>
      <label>"Why" <input value={edit @reason}/></label>
    </div>
    <div class="outlook" role="status">
      match @outlook {
        :corrected(corrected) => <Effects id={passage.transcript} corrected={corrected}/>
        :refused(:slip(slip)) => <p class="muted">{explain(:slip(slip))}</p>
        :refused(refused) => <p class="alert warning">{explain(refused)}</p>
      }
    </div>
    if @refusal is some(refusal) and @outlook is :corrected(_) {
      <p class="alert danger" role="alert">{why_refused(refusal)}</p>
    }
  </PassageForm>
}

view Effects(id: Int, corrected: Transcript) {
  live handouts = recalls_after(store.archive, id, corrected)

  if corrected.corrections.last()?.rewording?.written() is some(span) {
    <h3>"{count_words(span.size())} will need agreement afresh"</h3>
    <p><q lang="mi">{excerpt(corrected, span, most_words: 60)}</q></p>
  } else {
    <h3>"This is a respelling, so no word needs agreement afresh"</h3>
  }
  if @handouts.is_empty() {
    <h3>"No handout will need recall because of it"</h3>
  } else {
    <h3>"{@handouts.size.with_noun("handout", "handouts")} will need recall"</h3>
    <ul>
      for handout in @handouts {
        <li>
          <span>{handout.heading.title}</span>
          <small>"No. {handout.number} · {handout.use.label} · {handout.heading.teacher}"</small>
        </li>
      }
    </ul>
  }
}

fn why_refused(refusal: Refusal) -> Text {
  if refusal is :already_kept(id) | :near_copy(id)
      and store.archive.transcripts.get(id) is some(other) {
    copy_of = if refusal is :near_copy(_) { "a near copy" } else { "a copy" }
    return "That would make this {copy_of} of “{other.details.title}”, so nothing was changed."
  }

  explain(refusal)
}

// The fields that describe a transcript, and the dialog that changes them later.
import router
import unicode
import widgets/dialog
import widgets/toasts
import ../rules/transcript { Details }
import ../store
import ./messages { explain, is_blank }

pub view DetailsFields(edit details: Details) {
  <div class="pair">
    <label>"Title" <input value={edit @details.title} spellcheck="false" autofocus/></label>
    <label>"Speaker" <input value={edit @details.speaker} spellcheck="false"/></label>
  </div>
  <label>"Dialect or spelling (optional)" <input value={edit @details.dialect}/></label>
  <div class="pair">
    <label>
      "Who speaks for the family" <input value={edit @details.contact} spellcheck="false"/>
    </label>
    <label>"How to reach them (optional)" <input value={edit @details.how_to_reach}/></label>
  </div>
}

// Returns none while a field that's needed is blank.
pub fn completed(details: Details) -> Details? {
  if is_blank(details.title) or is_blank(details.speaker) or is_blank(details.contact) {
    return none
  }

  Details {
    ..details,
    title: unicode.trim(details.title),
    speaker: unicode.trim(details.speaker),
    dialect: unicode.trim(details.dialect),
    contact: unicode.trim(details.contact),
    how_to_reach: unicode.trim(details.how_to_reach),
  }
}

pub view DetailsDialog(id: Int, saved: Details, on.close) {
  var opened = saved
  var details = saved
  live edited = saved.with_edits(@opened, @details)

  fn save() {
    store.edit_details(id, @opened, completed(@details) else return) catch refusal {
      toasts.show(explain(refusal), kind: :error)
    }

    on.close()
  }

  <dialog.AlertDialog aria-label="Details" on.close={on.close()}>
    <form on.submit={save()}>
      <h2>"Details"</h2>
      <DetailsFields details={edit @details}/>
      if unicode.trim(@edited.title) != saved.title and store.archive.is_quoted(id) {
        <p class="alert warning">"Handouts that give the old title will need recall."</p>
      }
      if unicode.trim(@edited.speaker) != saved.speaker and store.archive.is_quoted(id) {
        <p class="alert warning">"Handouts that give the speaker’s old name will need recall."</p>
      }
      <footer>
        <button class="primary" disabled={completed(@details) is none}>"Save"</button>
        <button type="button" on.click={on.close()}>"Cancel"</button>
      </footer>
    </form>
  </dialog.AlertDialog>
}

pub action delete_transcript(id: Int, title: Text) {
  skip if running

  if store.archive.is_quoted(id) {
    return toasts.show(explain(:quoted), kind: :warning, duration: 10s)
  }

  detail = [
    "Its words, names, marks and corrections will be erased. This can’t be undone.",
    "The page keeps a checksum of the text, and the places of any withdrawals, lifted agreements, rewordings that await agreement and passages in someone’s care.",
    "If the same words are pasted again, what’s withdrawn or in someone’s care now comes back withdrawn. Every other wish has to be recorded afresh.",
  ].join(" ")
  if await dialog.confirm(
    "Delete “{title}”?",
    detail: detail,
    accept: "Delete",
    is_destructive: true,
  ) {
    store.remove_transcript(id) catch refusal { return toasts.show(explain(refusal), kind: :error) }
    router.replace("/")
  }
}

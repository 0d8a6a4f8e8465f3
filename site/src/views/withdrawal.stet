// Recording that a family has taken a passage back, and showing where it had gone.
import locale
import widgets/dialog
import ../rules/handout { Extract }
import ../rules/marks { Use, Wish }
import ../rules/transcript { Transcript }
import ./backing_up { StorageWarning }
import ./fields { PassageForm, PersonField, UseBoxes }
import ./messages { is_blank }
import ./tracing { Tracing }

// Every use starts out ticked, since withdrawing too much is the safer mistake.
pub view WithdrawalForm(transcript: Transcript, passage: Extract, on.save: Wish, on.close) {
  var wish = Wish { uses: Use.all, by: "", note: "" }

  <PassageForm
    title="Withdraw a passage"
    transcript={transcript}
    span={passage.span}
    save_label="Withdraw these words"
    is_ready={not @wish.uses.is_empty() and not is_blank(@wish.by)}
    is_destructive={true}
    on.save={on.save(@wish.trimmed())}
    on.close={on.close()}
  >
    <UseBoxes legend="What they’re withdrawn from" uses={edit @wish.uses}/>
    <PersonField label="Who withdrew them" transcript={transcript} name={edit @wish.by}/>
    <label>"Note (optional, since no reason is owed)" <input value={edit @wish.note}/></label>
    <Tracing passage={passage} withdrawing={@wish.uses}/>
  </PassageForm>
}

pub view WithdrawalReport(passage: Extract, uses: [Use], on.close) {
  <dialog.AlertDialog aria-label="The passage is withdrawn" on.close={on.close()}>
    <form on.submit={on.close()}>
      <h2>"The passage is withdrawn"</h2>
      <p>
        "None of its words will be released for {locale.list(uses.map(use => use.phrase), :disjunction)}."
      </p>
      <StorageWarning/>
      <Tracing passage={passage}/>
      <footer><button class="primary" autofocus>"Done"</button></footer>
    </form>
  </dialog.AlertDialog>
}

// The buttons that mark the selected words, and a dialog for each kind of mark.
import icons { Icon }
import locale
import unicode
import widgets/toasts
import ../rules/asking { keepers_of }
import ../rules/coverage { runs_in }
import ../rules/handout { extract_from }
import ../rules/marks { Kind, Protection, Use, Wish, is_same_name }
import ../rules/selection { Choice }
import ../rules/span { Span }
import ../rules/transcript { Transcript }
import ../store
import ./correcting { CorrectionForm }
import ./fields { PassageForm, PersonField, UseBoxes }
import ./messages { count_words, explain, is_blank }
import ./withdrawal { WithdrawalForm, WithdrawalReport }

type Tool = phrase | whole | acknowledgment | agreement | withdrawal | correction

pub view Marking(id: Int, transcript: Transcript, choice: Choice, on.correct) {
  var tool: Tool? = none
  var just_withdrawn: List<Use>? = none
  live passage = extract_from(id, transcript, choice.span)

  fn save(span: Span, kind: Kind) {
    store.add_mark(choice.to_record(id, span), kind) catch refusal {
      return toasts.show(explain(refusal), kind: :error)
    }

    @tool = none
    if kind is :withdrawal(wish) { @just_withdrawn = wish.uses }
  }

  <div class="marking">
    if not choice.is_outdated {
      <h3>"Mark the {count_words(choice.span.size())} you selected"</h3>
      <div class="tools">
        <button on.click={@tool = :phrase}><Icon name={icons.languages}/>"Useful phrase"</button>
        <button on.click={@tool = :whole}><Icon name={icons.brackets}/>"Keep whole"</button>
        <button on.click={@tool = :acknowledgment}>
          <Icon name={icons.heart_handshake}/>"Acknowledge"
        </button>
        <button on.click={@tool = :agreement}>
          <Icon name={icons.circle_check}/>"Family agrees"
        </button>
        <button class="withdraw" on.click={@tool = :withdrawal}>
          <Icon name={icons.undo_2}/>"Family withdraws"
        </button>
        <button on.click={@tool = :correction}>
          <Icon name={icons.pencil_line}/>"Correct the words"
        </button>
      </div>
    }
    if @just_withdrawn is some(uses) {
      <WithdrawalReport passage={@passage} uses={uses} on.close={@just_withdrawn = none}/>
    }
    if @tool is some(tool) {
      match tool {
        :phrase => <TextForm
          title="A useful phrase"
          label="What it means"
          transcript={transcript}
          span={choice.span}
          on.save={save(choice.span, :phrase(value))}
          on.close={@tool = none}
        />
        :acknowledgment => <TextForm
          title="An acknowledgment"
          label="What to print with any of these words"
          transcript={transcript}
          span={choice.span}
          on.save={save(choice.span, :acknowledgment(value))}
          on.close={@tool = none}
        />
        :whole => <WholeForm
          transcript={transcript}
          span={choice.span}
          on.save={save(choice.span, :whole(value))}
          on.close={@tool = none}
        />
        :withdrawal => <WithdrawalForm
          transcript={transcript}
          passage={@passage}
          on.save={save(choice.span, :withdrawal(value))}
          on.close={@tool = none}
        />
        :correction => <CorrectionForm
          transcript={transcript}
          passage={choice.to_record(id, choice.span)}
          on.saved={on.correct()}
          on.close={@tool = none}
        />
        :agreement => <AgreementForm
          transcript={transcript}
          chosen={choice.span}
          extract={choice.extract}
          on.save={save(value.0, :agreement(value.1))}
          on.close={@tool = none}
        />
      }
    }
  </div>
}

view TextForm(title: Str, label: Str, transcript: Transcript, span: Span, on.save: Text, on.close) {
  var text = ""

  <PassageForm
    title={title}
    transcript={transcript}
    span={span}
    save_label="Save"
    is_ready={not is_blank(@text)}
    on.save={on.save(unicode.trim(@text))}
    on.close={on.close()}
  >
    <label>{label} <input value={edit @text} autofocus/></label>
  </PassageForm>
}

view WholeForm(transcript: Transcript, span: Span, on.save: Protection, on.close) {
  var reason = ""
  var keeper = ""

  <PassageForm
    title="A passage that must stay whole"
    transcript={transcript}
    span={span}
    save_label="Save"
    is_ready={not is_blank(@reason)}
    on.save={on.save(Protection { reason: unicode.trim(@reason), keeper: unicode.trim(@keeper) })}
    on.close={on.close()}
  >
    <label>"Why it stays whole" <input value={edit @reason} autofocus/></label>
    <PersonField
      label="Whom to ask about it, if not {transcript.details.contact}"
      transcript={transcript}
      name={edit @keeper}
    />
    if not is_blank(@keeper) {
      <p class="alert warning">
        "Only their own agreement will release these words, and handouts that lack it will need recall."
      </p>
    }
  </PassageForm>
}

// Nothing here is ticked or filled in beforehand, so an agreement can't be recorded by default.
view AgreementForm(
  transcript: Transcript,
  chosen: Span,
  extract: Span,
  on.save: (Span, Wish),
  on.close,
) {
  var wish = Wish { uses: [], by: "", note: "" }
  var is_widened = false
  live span = if @is_widened { extract } else { chosen }

  <PassageForm
    title="The family’s agreement"
    transcript={transcript}
    span={@span}
    save_label="Record the agreement"
    is_ready={not @wish.uses.is_empty() and not is_blank(@wish.by)}
    on.save={on.save((@span, @wish.trimmed()))}
    on.close={on.close()}
  >
    if extract != chosen {
      <label>
        <input type="checkbox" checked={edit @is_widened}/>
        "Include the {count_words(extract.size() - chosen.size())} that must stay with these"
      </label>
    }
    <UseBoxes legend="What they said yes to" uses={edit @wish.uses}/>
    <PersonField label="Who agreed" transcript={transcript} name={edit @wish.by}/>
    <label>"When and how they said so (optional)" <input value={edit @wish.note}/></label>
    <Cautions transcript={transcript} span={@span} wish={@wish.trimmed()}/>
  </PassageForm>
}

view Cautions(transcript: Transcript, span: Span, wish: Wish) {
  live keepers = keepers_of(transcript, span).filter(keeper => not is_same_name(keeper, wish.by))
  live has_withdrawn = wish.uses.any(use => {
    runs_in(transcript, span, use).any(run => run.consent == :withdrawn)
  })

  if not @keepers.is_empty() {
    <p class="alert warning">
      "Some of these words are in the care of {locale.list(@keepers)}. Only their own agreement releases those."
    </p>
  }
  if @has_withdrawn {
    <p class="alert warning">
      "Some of these words are withdrawn. They’ll stay that way until the withdrawal is lifted."
    </p>
  }
}

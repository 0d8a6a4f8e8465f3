// One issued handout: what it said, and whether it may still be used.
import icons { Icon }
import locale
import router
import widgets/dialog
import widgets/toasts
import ../drafting
import ../rules/handout { Handout, Quote }
import ../rules/marks { Use }
import ../rules/review { Status, concerns_of, status_of, unagreed_words }
import ../store
import ./layout { Layout }
import ./messages { address_of }
import ./register { StatusBadge }
import ./sheet { Quotation, Sheet, footer_of, plain_text }

view Issued(number: Int) at "/handouts/{number}" in Layout {
  <title>"Handout {number}"</title>
  if store.archive.handouts.first_where(handout => handout.number == number) is some(handout) {
    <Record handout={handout}/>
  } else {
    <main class="flow narrow">
      <h1>"There’s no handout {number}"</h1>
      <p><a href="/handouts">"Go to the handouts"</a></p>
    </main>
  }
}

view Record(handout: Handout) {
  live status = status_of(store.archive, handout)

  // If the record didn't reach the disk, a copy that went out now could never be traced.
  live may_go_out = @status == :in_use and not store.has_save_failed

  <main class="flow">
    <h1>"Handout {handout.number}"</h1>
    <div class="beside">
      <div class.printable={@may_go_out} class.held={not @may_go_out}>
        <Sheet heading={handout.heading} footer={footer_of(handout)}>
          for i, quote in handout.quotes key i {
            <Quotation quote={quote} struck={unagreed_words(store.archive, quote, handout.use)}/>
          }
        </Sheet>
      </div>
      <aside class="card stack">
        <div class="row">
          <StatusBadge status={@status}/><span class="badge">{handout.use.label}</span>
        </div>
        <Advice handout={handout} status={@status}/>
        <div class="row">
          if @may_go_out {
            <button class="primary" on.click={Window.print()}>
              <Icon name={icons.printer}/>"Print"
            </button>
            <button on.click={copy_text(handout)}>
              <Icon name={icons.clipboard}/>"Copy the text"
            </button>
          }
          if @status == :recalled {
            <button on.click={store.set_recalled(handout.number, false)}>
              "Copies are still out"
            </button>
          } else {
            <button class.primary={@status == :to_recall} on.click={recall(handout.number)}>
              "Mark as recalled"
            </button>
          }
          <button on.click={redraft(handout)}>"Start a draft from this"</button>
        </div>
        <div class="sources">
          <h2>"Where its words come from"</h2>
          for i, quote in handout.quotes key i { <Source quote={quote} use={handout.use}/> }
        </div>
      </aside>
    </div>
  </main>
}

view Advice(handout: Handout, status: Status) {
  <div class="advice" role="status">
    for concern in concerns_of(store.archive, handout) { <p><strong>{concern.label}</strong></p> }
    if handout.recalled is some(date) {
      <p>"It was recalled on {locale.date(date)}, and can’t be printed."</p>
    } else if status == :to_recall {
      <p>
        "It can’t be printed again. Ask {handout.heading.teacher} to "
        if handout.use == :online { "take it down." } else { "collect the copies." }
      </p>
    } else {
      <p>"Every word is still agreed for {handout.use.phrase}."</p>
    }
  </div>
}

view Source(quote: Quote, use: Use) {
  <p>
    <a href={address_of(quote.extract, use)} lang="mi">{quote.title}</a>", with {quote.speaker}"
  </p>
}

action copy_text(handout: Handout) {
  skip if running

  if await Clipboard.write(plain_text(handout)) {
    toasts.show("The handout is copied, with its acknowledgments.", kind: :success)
  } else {
    toasts.show("This browser wouldn’t copy the handout.", kind: :error)
  }
}

// This takes a handout off the list of those to chase, so a slip of the hand mustn't do it.
action recall(number: Int) {
  skip if running

  if await dialog.confirm(
    "Has every copy been collected or taken down?",
    accept: "Yes, all of them",
  ) {
    store.set_recalled(number, true)
  }
}

action redraft(handout: Handout) {
  skip if running

  if not drafting.draft.extracts.is_empty() {
    if not await dialog.confirm("Replace the draft that you’ve begun?", accept: "Replace") {
      return
    }
  }

  drafting.start_from(handout)
  router.push("/draft")
}

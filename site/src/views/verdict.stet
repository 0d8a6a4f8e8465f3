// What a teacher needs to know about a selection: how it grew, whether it's agreed, and whom to
// ask.
import icons { Icon }
import locale
import unicode
import widgets/toasts
import ../rules/asking { Ask, distinct, keepers_of, who_agreed, whom_to_ask }
import ../rules/coverage { runs_in }
import ../rules/handout { acknowledgments_for, label_for, places_of }
import ../rules/lines { with_newlines }
import ../rules/marks { Consent, Use, is_same_name }
import ../rules/span { Span }
import ../rules/transcript { Transcript }
import ./messages { count_words, excerpt }

pub view Verdict(transcript: Transcript, chosen: Span, extract: Span, use: Use) {
  live printed = places_of(extract, label_for(transcript, extract, use))
  live acknowledgments = acknowledgments_for(transcript, @printed)

  <div class="verdict">
    if extract != chosen {
      <Widening transcript={transcript} chosen={chosen} extract={extract}/>
    }
    if transcript.is_cleared(extract, use) {
      <Cleared transcript={transcript} extract={extract} use={use}/>
    } else {
      <Held transcript={transcript} extract={extract} use={use}/>
    }
    if not @acknowledgments.is_empty() {
      <div class="acknowledgments">
        <h3>"Printed with it"</h3>
        for text in @acknowledgments { <p>{text}</p> }
      </div>
    }
  </div>
}

view Widening(transcript: Transcript, chosen: Span, extract: Span) {
  <div class="notice widened">
    <Icon name={icons.brackets}/>
    <div>
      <strong>"Widened by {count_words(extract.size() - chosen.size())}"</strong>
      for i, mark in transcript.marks_on(extract) key i {
        if mark.kind is :whole(protection) and not chosen.contains(mark.span) {
          <p>{protection.reason}</p>
        }
      }
    </div>
  </div>
}

view Cleared(transcript: Transcript, extract: Span, use: Use) {
  live keepers = keepers_of(transcript, extract)

  <div class="notice cleared" role="status">
    <Icon name={icons.circle_check}/>
    <div>
      <strong>"Agreed for {use.phrase}"</strong>
      <p>"Every word, by {locale.list(who_agreed(transcript, extract, use))}."</p>
      <p>
        "For anything more, ask "
        {locale.list(distinct([transcript.details.contact] + @keepers))}
        "."
      </p>
    </div>
  </div>
}

view Held(transcript: Transcript, extract: Span, use: Use) {
  live runs = runs_in(transcript, extract, use)

  <div class="notice held" role="status">
    <Icon name={icons.hand}/>
    <div>
      <strong>"Not released for {use.phrase}"</strong>
      for consent in [Consent.silent, :withdrawn] {
        count = @runs.filter(run => run.consent == consent).sum(run => run.span.size())
        if count > 0 {
          <p>"{consent.label}: {count} of {count_words(extract.size())}"</p>
        }
      }
    </div>
  </div>
  <div>
    <h3>"Whom to ask"</h3>
    <ul class="asks">
      for i, ask in whom_to_ask(transcript, extract, use) key i {
        <Person transcript={transcript} ask={ask} use={use}/>
      }
    </ul>
  </div>
}

view Person(transcript: Transcript, ask: Ask, use: Use) {
  <li>
    <div>
      <strong>{ask.person}</strong>
      <small>{standing_of(transcript, ask)}</small>
    </div>
    if ask.consent == :silent {
      <button
        class="small"
        aria-label="Copy a request to {ask.person}"
        on.click={copy_request(request_for(transcript, ask, use))}
      >
        <Icon name={icons.mail}/>"Copy a request"
      </button>
    }
    for passage in ask.passages key passage.start {
      <q lang="mi">{excerpt(transcript, passage)}</q>
    }
  </li>
}

fn standing_of(transcript: Transcript, ask: Ask) -> Text {
  details = transcript.details
  if ask.consent == :withdrawn and has_withdrawn(transcript, ask) { return "Withdrew these words" }
  if not is_same_name(ask.person, details.contact) { return "Looks after this passage" }
  if details.how_to_reach.is_empty() { "Speaks for the family" } else { details.how_to_reach }
}

// The contact is also asked about a withdrawal that names nobody.
fn has_withdrawn(transcript: Transcript, ask: Ask) -> Bool {
  ask.passages.flat_map(passage => transcript.marks_on(passage)).any(mark => {
    mark.kind is :withdrawal(wish) and is_same_name(wish.by, ask.person)
  })
}

// The request quotes every word in full, so that the family knows just what it's asked.
fn request_for(transcript: Transcript, ask: Ask, use: Use) -> Text {
  quotes = ask.passages.map(passage => "“{unicode.trim(transcript.text_of(passage))}”")
  """
    Tēnā koe {ask.person},

    We would like to use these words from “{transcript.details.title}”, with {transcript.details.speaker}:

    {with_newlines(quotes.join("\n\n"))}

    We are asking about {use.phrase} only ({use.detail.lower_ascii()}). We won’t use them unless you say yes, and you can change your mind at any time.

    Ngā mihi
    """
}

action copy_request(request: Text) {
  skip if running

  if await Clipboard.write(request) {
    toasts.show("The request is copied, ready to paste into a message.", kind: :success)
  } else {
    toasts.show("This browser wouldn’t copy the request.", kind: :error)
  }
}

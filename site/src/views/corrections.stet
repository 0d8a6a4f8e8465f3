// A transcript's corrections, newest first, and its text as it was first pasted.
import locale
import unicode
import ../rules/correction { Correction }
import ../rules/lines { with_newlines }
import ../rules/transcript { Transcript }

pub view Corrections(transcript: Transcript) {
  var shows_first = false

  <section aria-label="Corrections">
    <ul>
      for position in reverse 0..transcript.corrections.size {
        <Entry correction={transcript.corrections[position]}/>
      }
    </ul>
    <button class="small" aria-expanded={@shows_first} on.click={@shows_first = not @shows_first}>
      "The text as first pasted"
    </button>
    if @shows_first {
      <p class="first" lang="mi" translate="no">
        {with_newlines(transcript.first_words().join(""))}
      </p>
    }
  </section>
}

view Entry(correction: Correction) {
  live account = correction.account

  <li>
    <strong>
      "{if correction.rewording is none { "Respelled" } else { "Reworded" }} by {@account.by}"
    </strong>
    <p class="change" lang="mi" translate="no">
      <del>{with_newlines(unicode.trim(correction.old_words.join("")))}</del>
      " → "
      <ins>{with_newlines(unicode.trim(correction.new_words.join("")))}</ins>
    </p>
    <p>{@account.reason}</p>
    <small>"Corrected {locale.date(@account.date)}"</small>
  </li>
}

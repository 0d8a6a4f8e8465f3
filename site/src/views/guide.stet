// What the panel shows until something is selected.
import ../rules/marks { Use }
import ../rules/transcript { Details }

pub view Guide(details: Details, use: Use) {
  <div class="guide">
    <p>
      <strong>"Select some words to begin. "</strong>
      "Drag across them, or choose the first word and then the last. A line’s number selects the line."
    </p>
    <dl>
      <dt>"kupu"</dt>
      <dd>"Agreed for {use.phrase}"</dd>
      <dt class="silent">"kupu"</dt>
      <dd>"No agreement yet"</dd>
      <dt class="withdrawn">"kupu"</dt>
      <dd>"Withdrawn by the family"</dd>
      <dt class="protected">"kupu"</dt>
      <dd>"Must stay whole"</dd>
      <dt class="phrase">"kupu"</dt>
      <dd>"A useful phrase"</dd>
    </dl>
    <p class="contact">
      <strong>{details.contact}</strong>
      " speaks for the family."
      <small>{details.how_to_reach}</small>
    </p>
  </div>
}

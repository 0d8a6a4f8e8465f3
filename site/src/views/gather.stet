// The button that takes an agreed extract into the draft.
import icons { Icon }
import ../drafting
import ../rules/handout { Extract }
import ../rules/marks { Use }
import ../store

// `on.check` asks for the words to be checked for another use.
pub view Gather(extract: Extract, use: Use, on.check: Use) {
  live draft = drafting.draft

  if store.archive.release(extract, use) is none { return }
  if not @draft.extracts.is_empty() and @draft.use != use {
    <button on.click={on.check(@draft.use)}>
      "Your draft is for {@draft.use.phrase}. Check that"
    </button>
  } else if @draft.has(extract) {
    <a class="button" href="/draft">
      <Icon name={icons.check}/>"It’s in your draft. Open the draft"
    </a>
  } else {
    <button class="primary" on.click={drafting.add(extract, use)}>
      <Icon name={icons.plus}/>"Add to the draft handout"
    </button>
  }
}

// The handout that's being put together, which is saved so that it can wait for a family's answer.
import storage
import extra/sortable
import ./rules/handout { Draft, Extract, Handout, Heading }
import ./rules/marks { Use }
import ./store

live saved = storage.slot("draft", Draft {}, shows_notice: false)

pub live draft = store.archive.widened(@saved.value)
pub live has_save_failed = @saved.has_failed

// A change is made to the extracts as they're shown, which may be wider than they were saved.
fn change(make_change: pure fn(edit Draft)) {
  archive = store.archive
  @saved.change(draft => {
    draft = archive.widened(draft)
    make_change(edit draft)
  })
}

// The first extract sets the handout's use.
pub fn add(extract: Extract, use: Use) {
  is_first = @draft.extracts.is_empty()
  change(draft => {
    if is_first { draft.use = use }
    draft.add(extract)
  })
}

pub fn remove(extract: Extract) {
  change(draft => draft.extracts.retain(other => other != extract))
}

pub fn reorder(move: sortable.Move<Extract>) {
  change(draft => move.apply(edit draft.extracts, extract => extract))
}

pub fn set_heading(heading: Heading) { change(draft => draft.heading = heading) }

pub fn set_use(use: Use) { change(draft => draft.use = use) }

pub fn start_from(handout: Handout) {
  var fresh = Draft { heading: handout.heading, use: handout.use }
  for quote in handout.quotes { fresh.add(quote.extract) }
  change(draft => draft = copy fresh)
}

// The next draft keeps only the teacher's name.
pub fn clear() {
  change(draft => draft = Draft { heading: Heading { teacher: draft.heading.teacher } })
}

// Returns the handout's number.
pub fn issue() -> Int {
  number = store.issue(Draft { ..@draft, heading: @draft.heading.trimmed() })
  clear()
  number
}

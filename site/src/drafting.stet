// The handout that's being put together, which is saved so that it can wait for a family's answer.
import storage
import extra/sortable
import ./rules/archive { Archive }
import ./rules/handout { Draft, Extract, Handout, Heading }
import ./rules/marks { Use }
import ./store

live saved = storage.slot("draft", Draft {}, shows_notice: false)

pub live draft = store.archive.widened(store.archive.followed_draft(@saved.value))
pub live has_save_failed = @saved.has_failed

// A change is made to the extracts as they're shown, which may be wider than they were saved, and
// in a later edition.
fn change(make_change: pure fn(edit Draft, Archive)) {
  // Another tab may have drafted from an edition that this one hasn't heard of.
  @saved.read_again()
  if @saved.value.extracts.any(extract => not store.archive.has(store.archive.followed(extract))) {
    store.catch_up()
  }

  archive = store.archive
  @saved.change(draft => {
    draft = archive.widened(archive.followed_draft(draft))
    make_change(edit draft, archive)
  })
}

// The first extract sets the handout's use.
pub fn add(extract: Extract, use: Use) {
  is_first = @draft.extracts.is_empty()
  change((draft, archive) => {
    if is_first { draft.use = use }
    draft.add(archive.followed(extract))
  })
}

pub fn remove(extract: Extract) {
  change((draft, archive) => draft.extracts.retain(other => other != archive.followed(extract)))
}

pub fn reorder(move: sortable.Move<Extract>) {
  change((draft, _) => move.apply(edit draft.extracts, extract => extract))
}

pub fn set_heading(heading: Heading) { change((draft, _) => draft.heading = heading) }

pub fn set_use(use: Use) { change((draft, _) => draft.use = use) }

pub fn start_from(handout: Handout) {
  var fresh = Draft { heading: handout.heading, use: handout.use }
  for quote in handout.quotes { fresh.add(store.archive.followed(quote.extract)) }
  change((draft, _) => draft = copy fresh)
}

// The next draft keeps only the teacher's name.
pub fn clear() {
  change((draft, _) => draft = Draft { heading: Heading { teacher: draft.heading.teacher } })
}

// Returns the handout's number.
pub fn issue() -> Int {
  number = store.issue(Draft { ..@draft, heading: @draft.heading.trimmed() })
  clear()
  number
}

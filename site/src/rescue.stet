// Saved data that can't be read, which is kept until someone discards it. It stays under the
// archive's key until the next save, and that moves it to a *copy*.
import json
import storage
import ./room
import ./rules/archive { Archive }
import ./store

// The first copy's key. If that's taken, the next has a number after it.
const copy_prefix = "{store.key}.unread"

// A live value can't read storage, so this follows it by `look_for_copies`.
pub var has_copy = not copy_keys().is_empty()

live other_tabs = storage.watch(copy_prefix, on.outside_change: look_for_copies())

// A tab doesn't hear of its own writes, so it calls this after each save or discard.
pub fn look_for_copies() { @has_copy = not copy_keys().is_empty() }

fn copy_keys() -> List<Text> {
  Storage.keys(:unsent).filter(key => key.starts_with(copy_prefix))
}

pub fn size_of_copies() -> Int { copy_keys().sum(key => room.taken_by(key)) }

// This reads what's stored now, which the tab may not have heard of yet.
fn can_read_archive() -> Bool {
  json.try_decode<Archive>(Storage.get(:unsent, store.key) else "") is not none
}

// The archive's own text if that can't be read, or else the first copy. The next is offered once
// this one has been discarded.
pub fn offered_text() -> Text? {
  if Storage.get(:unsent, store.key) is some(text) and not can_read_archive() { return text }
  Storage.get(:unsent, try copy_keys().first())
}

// This goes by the text, since another tab may have moved or discarded it since it was offered.
pub fn discard(text: Str) {
  // Nothing is erased or replaced but the copies, and an archive that can't be read.
  claim before Storage.set(_, key, _) {
    key.starts_with(copy_prefix) or last can_read_archive() returned false
  }

  for key in copy_keys() {
    if Storage.get(:unsent, key) == text { _ = Storage.set(:unsent, key, none) }
  }

  if Storage.get(:unsent, store.key) == text and not can_read_archive() {
    _ = Storage.set(:unsent, store.key, none)

    // It may have kept a withdrawal from being saved, and no later change would save that.
    store.save_again()
  }

  look_for_copies()
}

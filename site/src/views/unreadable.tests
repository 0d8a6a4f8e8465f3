// Restoring a backup when saved data can't be read or storage is short, and discarding that data.
import test_tabs { BrowserTab, css, open_tab, role }
import ../rules/helpers { line }
import ./steps { add_transcript, back_up, capacity, restore, withdraw }

with test_tabs

// Returns a backup of the samples and the line, which the damage has replaced.
fn damage(tab: BrowserTab, text: Str) -> List<u8> {
  add_transcript(tab, line)
  backup = back_up(tab)
  tab.store(:unsent, "archive", text)
  tab.reload()
  backup
}

fn downloaded_by(tab: BrowserTab, button: Str) -> Text {
  tab.click(button)
  tab.downloads().last()?.text() else ""
}

fn discard(tab: BrowserTab, button: Str) {
  tab.click(button)
  tab.click(role(:button, "Discard"))
}

test "a large archive that can't be read is in a restore's way until it's discarded" {
  set_time_limit(120s)
  (tab, text) = (open_tab("/"), "x".repeat(2_900_000))
  backup = damage(tab, text)
  said = restore(tab, backup)
  expect not said.contains("is restored") and said.contains("can’t be read is in the way")

  tab.click("Discard what was saved")
  expect tab.has_text(css("dialog"), "erased for good, and it may hold wishes that no backup has")
  tab.click("Cancel")
  expect downloaded_by(tab, "Download what was saved") == text

  discard(tab, "Discard what was saved")
  expect restore(tab, backup).contains("The backup is restored.")
  other = open_tab("/")
  expect other.count(css(".shelf > li")) == 4 and other.count(css(".alert.danger[role=alert]")) == 0
  expect tab.stored_keys(:unsent) == ["archive"]
}

test "a small one doesn't stop a restore, and is kept until it's discarded" {
  set_time_limit(120s)
  tab = open_tab("/")
  expect restore(tab, damage(tab, "half an archive")).contains("The backup is restored.")
  expect downloaded_by(tab, "Download what couldn’t be read") == "half an archive"

  discard(tab, "Discard what couldn’t be read")
  expect not tab.has_text(css(".backups"), "couldn’t be read")
  tab.reload()
  expect not tab.has_text(css(".backups"), "couldn’t be read")
  expect tab.stored_keys(:unsent) == ["archive"] and tab.count(css(".shelf > li")) == 4
}

test "a withdrawal that it kept from being saved is saved once it's discarded" {
  set_time_limit(120s)
  tab = open_tab("/")
  tab.store(:unsent, "archive", "x".repeat(2_900_000))
  tab.visit("/transcripts/1?start=6&end=8")
  withdraw(tab)
  expect tab.has_text(css("dialog"), "couldn’t save")
  if each(true, false) {
    discard(tab, css("dialog button", text: "Discard what was saved"))
  } else {
    tab.click("Done")
    discard(tab, "Discard what was saved")
  }

  expect not tab.has_text(css("body"), "couldn’t save")
    and not tab.has_text(css("body"), "can’t be read")
  expect open_tab("/transcripts/1").texts(css("[data-consent=withdrawn].word")) == ["Kuhu", "mai,"]
}

test "archives that were damaged in turn are each offered, and discarded one at a time" {
  set_time_limit(120s)
  tab = open_tab("/")
  backup = damage(tab, "first")
  for text in ["second", "third"] {
    restore(tab, backup)
    tab.store(:unsent, "archive", text)
    tab.reload()
  }

  other = open_tab("/")
  for text in ["third", "first", "second"] {
    expect downloaded_by(tab, "Download what couldn’t be read") == text
    expect other.is_visible("Discard what couldn’t be read")
    discard(tab, "Discard what couldn’t be read")
  }

  expect tab.stored_keys(:unsent).is_empty()
  expect not other.is_visible("Discard what couldn’t be read")
}

test "a discard spares an archive that another tab saves while the question is open" {
  set_time_limit(120s)
  tab = open_tab("/")
  saved = damage(tab, "half an archive").utf8_lossy()
  tab.click("Discard what was saved")
  is_heard = each(true, false)
  tab.store(:unsent, "archive.unread", "half an archive", is_heard: is_heard)
  tab.store(:unsent, "archive", saved, is_heard: is_heard)
  tab.click(role(:button, "Discard"))
  expect tab.stored_keys(:unsent) == ["archive"] and tab.stored(:unsent, "archive") == saved
}

// The sizes of a damaged archive, a copy of an earlier one, and something else that's stored.
table Crowding           | damaged: Int | copied: Int     | other: Int      | is_saved: Bool | is_in_way: Bool {
  nothing                | 0            | 0               | 0               | true           | false
  small_damage           | 15           | 0               | 0               | true           | false
  damage_that_fits_twice | 2_600_000    | 0               | 0               | true           | false
  large_damage           | 2_700_000    | 0               | 0               | false          | true
  damage_beside_a_copy   | 2_000_000    | 2_000_000       | 0               | false          | true
  large_copy             | 0            | capacity - 1000 | 0               | false          | true
  something_else         | 0            | 15              | capacity - 1000 | false          | false
  refusing               | 15           | 0               | 0               | false          | false
}

test "the page says that a backup is restored exactly when it's saved, and what's in its way" {
  set_time_limit(5m)
  (crowding, has_line) = (Crowding.all[each(0..Crowding.all.size)], each(true, false))
  laptop = open_tab("/", browser: "laptop")
  if has_line { add_transcript(laptop, line) }
  backup = back_up(laptop)

  tab = open_tab("/")
  sizes = [
    ("archive", crowding.damaged),
    ("archive.unread", crowding.copied),
    ("other", crowding.other),
  ]
  for (key, size) in sizes {
    if size > 0 { tab.store(:unsent, key, key[key.size - 1..].repeat(size)) }
  }

  tab.reload()
  tab.set_storage_full(crowding == :refusing)
  said = restore(tab, backup)
  is_saved = tab.stored(:unsent, "archive") == backup.utf8_lossy()
  expect said.contains("is restored") == is_saved

  // The samples alone are never saved over damage, since they're what the page shows in its place.
  expected = if crowding.damaged > 0 and not has_line {
    (false, true)
  } else {
    (crowding.is_saved, crowding.is_in_way)
  }

  expect (is_saved, said.contains("in the way")) == expected

  // Whatever became of the restore, nothing that couldn't be read is lost.
  kept = tab.stored_keys(:unsent).map(key => tab.stored(:unsent, key)?.size else 0)
  expect sizes.all(((_, size)) => size == 0 or kept.has(size))
}

// Restoring a backup when saved data can't be read or storage is short, and discarding that data.
import test_tabs { BrowserTab, css, open_tab, role }
import ./steps { add_transcript, back_up, choose_file }

with test_tabs

// Returns a backup of the samples and the line, which the damage has replaced.
fn damage(tab: BrowserTab, text: Str) -> List<u8> {
  add_transcript(tab, "Kuia: tahi rua toru whā rima ono")
  backup = back_up(tab)
  tab.store(:unsent, "archive", text)
  tab.reload()
  backup
}

// Returns what the page says.
fn restore(tab: BrowserTab, backup: [u8]) -> Text {
  choose_file(tab, backup)
  tab.click(role(:button, "Restore"))
  tab.texts(css(".toasts")).join(" ")
}

fn downloaded_by(tab: BrowserTab, button: Str) -> Text {
  tab.click(button)
  tab.downloads().last()?.text() else ""
}

fn discard(tab: BrowserTab, button: Str) {
  tab.click(button)
  tab.click(role(:button, "Discard"))
}

test "a large archive that can't be read is in a restore's way until it's discarded" {
  set_time_limit(120s)
  (tab, text) = (open_tab("/"), "x".repeat(2_900_000))
  backup = damage(tab, text)
  said = restore(tab, backup)
  expect not said.contains("is restored") and said.contains("can’t be read is in the way")

  tab.click("Discard what was saved")
  expect tab.has_text(css("dialog"), "erased for good, and it may hold wishes that no backup has")
  tab.click("Cancel")
  expect downloaded_by(tab, "Download what was saved") == text

  discard(tab, "Discard what was saved")
  expect restore(tab, backup).contains("The backup is restored.")
  other = open_tab("/")
  expect other.count(css(".shelf > li")) == 4 and other.count(css(".alert.danger[role=alert]")) == 0
  expect tab.stored_keys(:unsent) == ["archive"]
}

test "a small one doesn't stop a restore, and is kept until it's discarded" {
  set_time_limit(120s)
  tab = open_tab("/")
  expect restore(tab, damage(tab, "half an archive")).contains("The backup is restored.")
  expect downloaded_by(tab, "Download what couldn’t be read") == "half an archive"

  discard(tab, "Discard what couldn’t be read")
  expect not tab.has_text(css(".keeping"), "couldn’t be read")
  tab.reload()
  expect not tab.has_text(css(".keeping"), "couldn’t be read")
  expect tab.stored_keys(:unsent) == ["archive"] and tab.count(css(".shelf > li")) == 4
}

// This is what Chromium gives a site, in UTF-16 units.
const capacity = 5 * 1024 * 1024

// The sizes of a damaged archive, a copy of an earlier one, and something else that's stored.
table Crowding           | damaged: Int | copied: Int     | other: Int      | is_saved: Bool | is_in_way: Bool {
  nothing                | 0            | 0               | 0               | true           | false
  small_damage           | 15           | 0               | 0               | true           | false
  damage_that_fits_twice | 2_600_000    | 0               | 0               | true           | false
  large_damage           | 2_700_000    | 0               | 0               | false          | true
  damage_beside_a_copy   | 2_000_000    | 2_000_000       | 0               | false          | true
  large_copy             | 0            | capacity - 1000 | 0               | false          | true
  something_else         | 0            | 15              | capacity - 1000 | false          | false
  refusing               | 15           | 0               | 0               | false          | false
}

test "the page says that a backup is restored exactly when it's saved, and what's in its way" {
  set_time_limit(5m)
  (crowding, has_line) = (Crowding.all[each(0..Crowding.all.size)], each(true, false))
  laptop = open_tab("/", browser: "laptop")
  if has_line { add_transcript(laptop, "Kuia: tahi rua toru whā rima ono") }
  backup = back_up(laptop)

  tab = open_tab("/")
  sizes = [
    ("archive", crowding.damaged),
    ("archive.unread", crowding.copied),
    ("other", crowding.other),
  ]
  for (key, size) in sizes {
    if size > 0 { tab.store(:unsent, key, key[key.size - 1..].repeat(size)) }
  }

  tab.reload()
  tab.set_storage_full(crowding == :refusing)
  said = restore(tab, backup)
  is_saved = tab.stored(:unsent, "archive") == backup.utf8_lossy()
  expect said.contains("is restored") == is_saved

  // The samples alone are never saved over damage, since they're what the page shows in its place.
  expected = if crowding.damaged > 0 and not has_line {
    (false, true)
  } else {
    (crowding.is_saved, crowding.is_in_way)
  }

  expect (is_saved, said.contains("in the way")) == expected

  // Whatever became of the restore, nothing that couldn't be read is lost.
  kept = tab.stored_keys(:unsent).map(key => tab.stored(:unsent, key)?.size else 0)
  expect sizes.all(((_, size)) => size == 0 or kept.has(size))
}

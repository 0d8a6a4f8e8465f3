// Restoring a backup when saved data can't be read or storage is short, and discarding that data.
import test_tabs { BrowserTab, css, open_tab, role }
import ./steps { add_transcript, back_up, choose_file }

with test_tabs

// Returns a backup of the samples and the line, which the damage has replaced.
fn damage(tab: BrowserTab, text: Str) -> List<u8> {
  add_transcript(tab, "Kuia: tahi rua toru whā rima ono")
  backup = back_up(tab)
  tab.store(:unsent, "archive", text)
  tab.reload()
  backup
}

// Returns what the page says.
fn restore(tab: BrowserTab, backup: [u8]) -> Text {
  choose_file(tab, backup)
  tab.click(role(:button, "Restore"))
  tab.texts(css(".toasts")).join(" ")
}

fn downloaded_by(tab: BrowserTab, button: Str) -> Text {
  tab.click(button)
  tab.downloads().last()?.text() else ""
}

fn discard(tab: BrowserTab, button: Str) {
  tab.click(button)
  tab.click(role(:button, "Discard"))
}

test "a large archive that can't be read is in a restore's way until it's discarded" {
  set_time_limit(120s)
  (tab, text) = (open_tab("/"), "x".repeat(2_900_000))
  backup = damage(tab, text)
  said = restore(tab, backup)
  expect not said.contains("is restored") and said.contains("can’t be read is in the way")

  tab.click("Discard what was saved")
  expect tab.has_text(css("dialog"), "erased for good, and it may hold wishes that no backup has")
  tab.click("Cancel")
  expect downloaded_by(tab, "Download what was saved") == text

  discard(tab, "Discard what was saved")
  expect restore(tab, backup).contains("The backup is restored.")
  other = open_tab("/")
  expect other.count(css(".shelf > li")) == 4 and other.count(css(".alert.danger[role=alert]")) == 0
  expect tab.stored_keys(:unsent) == ["archive"]
}

test "a small one doesn't stop a restore, and is kept until it's discarded" {
  set_time_limit(120s)
  tab = open_tab("/")
  expect restore(tab, damage(tab, "half an archive")).contains("The backup is restored.")
  expect downloaded_by(tab, "Download what couldn’t be read") == "half an archive"

  discard(tab, "Discard what couldn’t be read")
  expect not tab.has_text(css(".keeping"), "couldn’t be read")
  tab.reload()
  expect not tab.has_text(css(".keeping"), "couldn’t be read")
  expect tab.stored_keys(:unsent) == ["archive"] and tab.count(css(".shelf > li")) == 4
}

import json
import test_tabs { BrowserTab, css, open_tab }
import ./views/steps { fill_in_transcript, issue_tahi_rua, open_ten_words }

with test_tabs

// This is what Chromium gives a site, in UTF-16 units.
const capacity = 5 * 1024 * 1024

// Fills the storage with something else, until about this much is free.
fn leave_free(tab: BrowserTab, free: Int) {
  used = tab.stored(:unsent, "archive")?.utf16_size() else 0
  tab.store(:local, "other", "x".repeat(capacity - used - free))
}

fn interview(number: Int, size: Int) -> Text {
  List.filled_by(size, word => "kupu{number}w{word}").join(" ")
}

// Each of the note's 500 characters takes twice the room that a letter does.
fn withdraw_with_long_note(tab: BrowserTab) {
  tab.click("Family withdraws")
  tab.type("Who withdrew them", "Rangi")
  tab.paste("Note (optional, since no reason is owed)", "\"🌿".repeat(250))
  tab.click("Withdraw these words")
  expect not tab.has_text(css(".shell"), "couldn’t save")
  tab.click("Done")
}

test "once interviews are refused for want of room, a hundred withdrawals are still saved" {
  set_time_limit(3m)
  tab = open_ten_words()
  issue_tahi_rua(tab)
  leave_free(tab, 150_000)
  var kept = 0
  for size in [500, 150, 40, 10] {
    loop {
      tab.visit("/paste")
      text = interview(kept, size)
      fill_in_transcript(tab, "")
      tab.paste("Transcript", text)
      tab.click("Save the transcript")
      expect not tab.has_text(css(".shell"), "couldn’t save")
      if tab.address().ends_with("/paste") {
        expect tab.has_text(css("main"), "nearly full") and tab.value("Transcript") == text
        break
      }

      kept += 1
    }
  }

  tab.visit("/")
  expect kept > 0 and tab.count(css(".shelf > li")) == 4 + kept

  tab.visit("/transcripts/4?start=1&end=3")
  withdraw_with_long_note(tab)

  // The page takes a second to record each, so all but the first and last go straight to storage.
  var stored = json.decode<Archive>(tab.stored(:unsent, "archive") else "")
  mark = copy stored.transcripts[4].marks[1]
  for _ in 0..98 {
    stored.add_mark(Extract { transcript: 4, span: mark.span }, mark.kind, mark.recorded)
  }

  tab.store(:unsent, "archive", json.encode(stored))
  withdraw_with_long_note(tab)

  other = open_tab("/handouts/4")
  expect other.is_visible("Needs recall") and not other.is_visible("Print")
  expect tab.stored(:unsent, "archive")?.split_text("Rangi").list().size == 101
}

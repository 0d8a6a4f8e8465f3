import json
import test_tabs { BrowserTab, css, open_tab }
import ./views/steps {
  acknowledge, add_phrase, capacity, change_detail, fill_in_correction, fill_in_transcript,
  issue_words, keep_whole, leave_free, open_ten_words, record_agreement, withdraw,
}

with test_tabs

fn interview(number: Int, size: Int) -> Text {
  List.filled_by(size, word => "kupu{number}w{word}").join(" ")
}

// Each of the note's 500 characters takes twice the room that a letter does.
fn withdraw_with_long_note(tab: BrowserTab) {
  tab.click("Family withdraws")
  tab.type("Who withdrew them", "Rangi")
  tab.paste("Note (optional, since no reason is owed)", "\"🌿".repeat(250))
  tab.click("Withdraw these words")
  expect not tab.has_text(css(".shell"), "couldn’t save")
  tab.click("Done")
}

test "once interviews are refused for want of room, a hundred withdrawals are still saved" {
  set_time_limit(3m)
  tab = open_ten_words()
  issue_words(tab, "Counting", 1, 2)
  leave_free(tab, 150_000)
  var kept = 0
  for size in [500, 150, 40, 10] {
    loop {
      tab.visit("/paste")
      text = interview(kept, size)
      fill_in_transcript(tab, "")
      tab.paste("Transcript", text)
      tab.click("Save the transcript")
      expect not tab.has_text(css(".shell"), "couldn’t save")
      if tab.address().ends_with("/paste") {
        expect tab.has_text(css("main"), "nearly full") and tab.value("Transcript") == text
        break
      }

      kept += 1
    }
  }

  tab.visit("/")
  expect kept > 0 and tab.count(css(".shelf > li")) == 4 + kept

  tab.visit("/transcripts/4?start=1&end=3")
  withdraw_with_long_note(tab)

  // The page takes a second to record each, so all but the first and last go straight to storage.
  var stored = json.decode<Archive>(tab.stored(:unsent, "archive") else "")
  mark = copy stored.transcripts[4].marks[1]
  for _ in 0..98 {
    stored.add_mark(Extract { transcript: 4, span: mark.span }, mark.kind, mark.recorded)
  }

  tab.store(:unsent, "archive", json.encode(stored))
  withdraw_with_long_note(tab)

  other = open_tab("/handouts/4")
  expect other.is_visible("Needs recall") and not other.is_visible("Print")
  expect tab.stored(:unsent, "archive")?.split_text("Rangi").list().size == 101
}

// `field` is in the form that has to stay as it was, if the work is refused.
table Work       | is_growth: Bool | field: Str            | typed: Str {
  transcript     | true            | "Transcript"          | "Kia ora"
  handout        | true            | "Title"               | "Welcoming a visitor"
  phrase         | true            | "What it means"       | "Enter"
  agreement      | true            | "Who agreed"          | "Huia"
  correction     | true            | "The corrected words" | "Tomo mai,"
  withdrawal     | false           | ""                    | ""
  protection     | false           | ""                    | ""
  acknowledgment | false           | ""                    | ""
  lifting        | false           | ""                    | ""
  details        | false           | ""                    | ""
  recall         | false           | ""                    | ""
}

fn carry_out(tab: BrowserTab, work: Work) {
  tab.visit(match work {
    :transcript => "/paste"
    :handout | :recall => "/handouts/1"
    else => "/transcripts/1?start=6&end=8"
  })

  match work {
    :transcript => {
      fill_in_transcript(tab, work.typed)
      tab.click("Save the transcript")
    }
    :handout => {
      tab.click("Start a draft from this")
      tab.click("Issue and record")
    }
    :phrase => add_phrase(tab, work.typed)
    :agreement => record_agreement(tab, "Publication", work.typed)
    :correction => {
      fill_in_correction(tab, work.typed)
      tab.click("Save the correction")
    }
    :withdrawal => withdraw(tab)
    :protection => keep_whole(tab, "A welcome")
    :acknowledgment => acknowledge(tab, "Nā Kuia")
    :lifting =>
      steps.lift_mark(tab, "Lift Agreed by Hine Tauira: Kuia: Tēnā koe, e … He kapu tī māu?")
    :details => change_detail(tab, "Speaker", "A kuia")
    :recall => {
      tab.click("Mark as recalled")
      tab.click("Yes, all of them")
    }
  }
}

test "only growth is refused when storage is nearly full, and it changes nothing and keeps its form" {
  set_time_limit(5m)
  (work, is_nearly_full) = (Work.all[each(0..Work.all.size)], each(true, false))
  tab = open_tab("/")
  before = json.encode(sample_archive())
  tab.store(:unsent, "archive", before)
  leave_free(tab, if is_nearly_full { 60_000 } else { 150_000 })
  carry_out(tab, work)

  is_refused = is_nearly_full and work.is_growth
  expect (tab.stored(:unsent, "archive") == before) == is_refused
  expect tab.has_text(css("body"), "nearly full") == is_refused
  expect not tab.has_text(css("body"), "couldn’t save")
  if is_refused { expect tab.value(work.field) == work.typed }
}

test "filler that a crash left is emptied when the page opens, and measuring leaves none" {
  tab = open_tab("/")
  tab.store(:local, "filler", "āāā")
  tab.reload()
  expect tab.stored(:local, "filler") == ""
  carry_out(tab, :phrase)
  expect tab.is_visible("Enter") and tab.stored(:local, "filler") == ""
}

test "a save over an archive that can't be read leaves room beside the copy that's kept of it" {
  tab = open_tab("/")
  tab.store(:unsent, "archive", "x".repeat(capacity - 60_000))
  carry_out(tab, :transcript)
  expect tab.has_text(css("main"), "nearly full")
}

test "measuring the room doesn't drop a withdrawal that couldn't be saved" {
  tab = open_ten_words()
  tab.set_storage_full(true)
  withdraw(tab)
  tab.click("Done")
  tab.set_storage_full(false)
  tab.store(:unsent, "archive", json.encode(sample_archive()), is_heard: each(true, false))
  record_agreement(tab, "Online", "Rāwiri")
  expect tab.count(css(".word[data-consent=withdrawn]")) == 10
  expect tab.is_visible("Download a backup now")
}

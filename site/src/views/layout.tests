import test_tabs { BrowserTab, css, open_tab }
import ./steps { change_detail, fill_in_transcript, keep_whole, withdraw }

with test_tabs

test "a draft that couldn't be saved says so" {
  tab = open_tab("/transcripts/1")
  tab.click("Come in")
  tab.set_storage_full(true)
  tab.click("Add to the draft handout")
  expect tab.has_text(css(".shell"), "couldn’t save the draft")
}

test "the browser asks before it closes on a withdrawal that couldn't be saved" {
  tab = open_tab("/transcripts/1")
  tab.click("Come in")
  tab.set_storage_full(true)
  withdraw(tab)
  tab.reload()
  expect tab.browser_messages() == ["Leave site?"]
}

test "the browser asks before it closes on a transcript that's still in its form" {
  tab = open_tab("/paste")
  fill_in_transcript(tab, "Kia ora")
  tab.click("Phrases")
  tab.reload()
  expect tab.browser_messages() == ["Leave site?"]
}

type Work = transcript | mark | details | extract | heading | handout | recall

// The tab is at a draft that's ready to issue.
fn carry_out(tab: BrowserTab, work: Work) {
  match work {
    :heading => tab.type("Title", "A new name")
    :handout => tab.click("Issue and record")
    :transcript => {
      tab.click("Transcripts")
      tab.click("Add a transcript")
      fill_in_transcript(tab, "Kia ora")
      tab.click("Save the transcript")
    }
    :recall => {
      tab.click("Transcripts")
      tab.click("A trip to town")
      tab.click("Mark as recalled")
      tab.click("Yes, all of them")
    }
    :mark | :details | :extract => {
      tab.click("Transcripts")
      tab.click("He kapu tī")
      tab.click("Be careful")
      match work {
        :mark => keep_whole(tab, "A warning")
        :details => change_detail(tab, "Speaker", "A kuia")
        else => tab.click("Add to the draft handout")
      }
    }
  }
}

test "the page warns, and asks before it closes, exactly when some work wasn't saved" {
  set_time_limit(120s)
  (work, is_full) = (Work.all[each(0..Work.all.size)], each(true, false))
  tab = open_tab("/handouts/1")
  tab.click("Start a draft from this")
  tab.set_storage_full(is_full)
  carry_out(tab, work)

  // Moving about inside the page loses nothing, so it asks nothing.
  tab.click("Phrases")
  expect tab.is_visible("Useful phrases") and tab.browser_messages().is_empty()
  tab.back()
  expect not tab.is_visible("Useful phrases") and tab.browser_messages().is_empty()
  expect tab.has_text(css(".shell"), "couldn’t save") == is_full
  tab.reload()
  expect tab.browser_messages().has("Leave site?") == is_full
}

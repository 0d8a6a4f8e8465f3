import test_tabs { css, open_tab }
import ./steps { fill_in_transcript, withdraw }

with test_tabs

test "a draft that couldn't be saved says so" {
  tab = open_tab("/transcripts/1")
  tab.click("Come in")
  tab.set_storage_full(true)
  tab.click("Add to the draft handout")
  expect tab.has_text(css(".shell"), "couldn’t save the draft")
}

test "the browser asks before it closes on a withdrawal that couldn't be saved" {
  tab = open_tab("/transcripts/1")
  tab.click("Come in")
  tab.set_storage_full(true)
  withdraw(tab)
  tab.reload()
  expect tab.browser_messages() == ["Leave site?"]
}

test "the browser asks before it closes on a transcript that's still in its form" {
  tab = open_tab("/paste")
  fill_in_transcript(tab, "Kia ora")
  tab.click("Phrases")
  tab.reload()
  expect tab.browser_messages() == ["Leave site?"]
}

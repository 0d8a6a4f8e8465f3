// Steps that several page tests share.
import test_tabs { BrowserTab, css }

pub fn fill_in_transcript(tab: BrowserTab, text: Str) {
  tab.type("Title", "Te w'are")
  tab.type("Speaker", "Kui Tauira")
  tab.type("Who speaks for the family", "Rāwiri")
  tab.type("Transcript", text)
}

// Selects from the word at `first` to the one at `last`.
pub fn select(tab: BrowserTab, first: Int, last: Int) {
  tab.click(css("#word-{first}"))
  tab.click(css("#word-{last}"))
}

pub fn record_agreement(tab: BrowserTab, use: Str, by: Str) {
  tab.click("Family agrees")
  tab.click(use)
  tab.type("Who agreed", by)
  tab.click("Record the agreement")
}

pub fn keep_whole(tab: BrowserTab, reason: Str) {
  tab.click("Keep whole")
  tab.type("Why it stays whole", reason)
  tab.click("Save")
}

pub fn name_draft(tab: BrowserTab, title: Str) {
  tab.click(css("nav a[href='/draft']"))
  tab.type("Title", title)
  tab.type("Issued by", "Matua Hēmi")
}

pub fn withdraw(tab: BrowserTab) {
  tab.click("Family withdraws")
  tab.type("Who withdrew them", "Rangi")
  tab.click("Withdraw these words")
}

pub fn change_detail(tab: BrowserTab, field: Str, text: Str) {
  tab.click("More")
  tab.click("Edit the details")
  tab.type(field, text)
  tab.click("Save")
}

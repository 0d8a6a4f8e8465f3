// Steps that several page tests share.
import test_tabs { BrowserTab, css, open_tab, role }
import ../rules/helpers { ten_words }

// This is what Chromium gives a site, in UTF-16 units.
pub const capacity = 5 * 1024 * 1024

pub fn fill_in_transcript(tab: BrowserTab, text: Str) {
  tab.type("Title", "Te w'are")
  tab.type("Speaker", "Kui Tauira")
  tab.type("Who speaks for the family", "Rāwiri")
  tab.type("Transcript", text)
}

// Leaves the tab on the new transcript.
pub fn add_transcript(tab: BrowserTab, text: Str) {
  tab.visit("/paste")
  fill_in_transcript(tab, text)
  tab.click("Save the transcript")
}

pub fn delete_transcript(tab: BrowserTab) {
  tab.click("More")
  tab.click("Delete the transcript")
  tab.click(role(:button, "Delete"))
}

// Selects from the word at `first` to the one at `last`.
pub fn select(tab: BrowserTab, first: Int, last: Int) {
  tab.click(css("#word-{first}"))
  tab.click(css("#word-{last}"))
}

pub fn record_agreement(tab: BrowserTab, use: Str, by: Str) {
  tab.click("Family agrees")
  tab.click(use)
  tab.type("Who agreed", by)
  tab.click("Record the agreement")
}

pub fn keep_whole(tab: BrowserTab, reason: Str, keeper: Str = "") {
  tab.click("Keep whole")
  tab.type("Why it stays whole", reason)
  if not keeper.is_empty() { tab.type(css("dialog [role=combobox]"), keeper) }
  tab.click("Save")
}

pub fn name_draft(tab: BrowserTab, title: Str) {
  tab.click(css("nav a[href='/draft']"))
  tab.type("Title", title)
  tab.type("Issued by", "Matua Hēmi")
}

pub fn withdraw(tab: BrowserTab, by: Str = "Rangi") {
  tab.click("Family withdraws")
  tab.type("Who withdrew them", by)
  tab.click("Withdraw these words")
}

pub fn fill_in_correction(tab: BrowserTab, text: Str) {
  tab.click("Correct the words")
  tab.type("The corrected words", text)
  tab.type("Who corrected them", "Moana")
  tab.type("Why", "Misheard")
}

pub fn correct(tab: BrowserTab, first: Int, last: Int, text: Str) {
  select(tab, first, last)
  fill_in_correction(tab, text)
  tab.click("Save the correction")
}

pub fn change_detail(tab: BrowserTab, field: Str, text: Str) {
  tab.click("More")
  tab.click("Edit the details")
  tab.type(field, text)
  tab.click("Save")
}

// Lifts a mark by its button in the history, and goes back to the selection.
pub fn lift_mark(tab: BrowserTab, button: Str) {
  tab.click("Marks and history")
  tab.click(button)
  tab.type("Who asked for this, or why", "The family rang")
  tab.click("Lift the mark")
  tab.click("Selection")
}

pub fn back_up(tab: BrowserTab) -> List<u8> {
  tab.visit("/")
  tab.click("Download a backup")
  tab.downloads().last()?.body else []
}

pub fn choose_file(tab: BrowserTab, contents: [u8]) {
  tab.visit("/")
  tab.add_file("backup.json", "application/json", contents)
  tab.click("Restore a backup")
  tab.type(css("input[type=file]"), "backup.json")
}

// Opens transcript 4, which has the ten words. Rāwiri has agreed to them all for the classroom.
pub fn open_ten_words(text: Str = ten_words) -> BrowserTab {
  tab = open_tab("/paste")
  fill_in_transcript(tab, text)
  tab.click("Save the transcript")
  tab.click("Select line 1")
  record_agreement(tab, "Classroom", "Rāwiri")
  tab
}

// Issues "tahi rua" as handout 4, and goes back to those words.
pub fn issue_tahi_rua(tab: BrowserTab) {
  select(tab, 1, 2)
  tab.click("Add to the draft handout")
  name_draft(tab, "Counting")
  tab.click("Issue and record")
  tab.click(css(".sources a"))
}

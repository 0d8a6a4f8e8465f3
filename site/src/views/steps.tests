// Steps that several page tests share.
import test_tabs { BrowserTab, css, open_blank_tab, role }
import ../rules/helpers { ten_words }
import ../rules/marks { Use }

// This is what Chromium gives a site, in UTF-16 units.
pub const capacity = 5 * 1024 * 1024

// Fills the storage with something else, until about this much is free.
pub fn leave_free(tab: BrowserTab, free: Int) {
  used = tab.stored(:unsent, "archive")?.utf16_size() else 0
  tab.store(:local, "other", "x".repeat(capacity - used - free))
}

// All the words that a selector matches.
pub fn words(tab: BrowserTab, selector: Str) -> Text { tab.texts(css(selector)).join(" ") }

pub fn fill_in_transcript(tab: BrowserTab, text: Str) {
  tab.type("Title", "Te w'are")
  tab.type("Speaker", "Kui Tauira")
  tab.type("Who speaks for the family", "Rāwiri")
  tab.type("Transcript", text)
}

// Leaves the tab on the new transcript.
pub fn add_transcript(tab: BrowserTab, text: Str) {
  tab.visit("/paste")
  fill_in_transcript(tab, text)
  tab.click("Save the transcript")
}

pub fn delete_transcript(tab: BrowserTab) {
  tab.click("More")
  tab.click("Delete the transcript")
  tab.click(role(:button, "Delete"))
}

// Selects from the word at `first` to the one at `last`.
pub fn select(tab: BrowserTab, first: Int, last: Int) {
  tab.click(css("#word-{first}"))
  tab.click(css("#word-{last}"))
}

pub fn record_agreement(tab: BrowserTab, use: Str, by: Str) {
  tab.click("Family agrees")
  tab.click(use)
  tab.type("Who agreed", by)
  tab.click("Record the agreement")
}

pub fn agree_to_first_line(tab: BrowserTab) {
  tab.click("Select line 1")
  record_agreement(tab, "Classroom", "Rāwiri")
}

// Leaves the tab on the new transcript, with its first line selected and agreed for the classroom.
pub fn add_agreed_transcript(tab: BrowserTab, text: Str) {
  add_transcript(tab, text)
  agree_to_first_line(tab)
}

// Opens a tab on such a transcript, which is number 4.
pub fn open_ten_words(text: Str = ten_words) -> BrowserTab {
  tab = open_blank_tab()
  add_agreed_transcript(tab, text)
  tab
}

pub fn add_phrase(tab: BrowserTab, meaning: Str) {
  tab.click("Useful phrase")
  tab.type("What it means", meaning)
  tab.click("Save")
}

pub fn acknowledge(tab: BrowserTab, text: Str) {
  tab.click("Acknowledge")
  tab.type("What to print with any of these words", text)
  tab.click("Save")
}

pub fn keep_whole(tab: BrowserTab, reason: Str, keeper: Str = "") {
  tab.click("Keep whole")
  tab.type("Why it stays whole", reason)
  if not keeper.is_empty() { tab.type(css("dialog [role=combobox]"), keeper) }
  tab.click("Save")
}

// Leaves the list of handouts open.
pub fn withdraw(tab: BrowserTab, by: Str = "Rangi", uses: [Use] = Use.all) {
  tab.click("Family withdraws")
  for use in Use.all.filter(use => not uses.has(use)) { tab.click(use.label) }
  tab.type("Who withdrew them", by)
  tab.click("Withdraw these words")
}

pub fn withdraw_and_delete(tab: BrowserTab, first: Int, last: Int, by: Str) {
  select(tab, first, last)
  withdraw(tab, by: by)
  tab.click("Done")
  delete_transcript(tab)
}

pub fn fill_in_correction(tab: BrowserTab, text: Str) {
  tab.click("Correct the words")
  tab.type("The corrected words", text)
  tab.type("Who corrected them", "Moana")
  tab.type("Why", "Misheard")
}

pub fn correct(tab: BrowserTab, first: Int, last: Int, text: Str) {
  select(tab, first, last)
  fill_in_correction(tab, text)
  tab.click("Save the correction")
}

pub fn change_detail(tab: BrowserTab, field: Str, text: Str) {
  tab.click("More")
  tab.click("Edit the details")
  tab.type(field, text)
  tab.click("Save")
}

// Lifts a mark by its button in the history, and goes back to the selection.
pub fn lift_mark(tab: BrowserTab, button: Str) {
  tab.click("Marks and history")
  tab.click(button)
  tab.type("Who asked for this, or why", "The family rang")
  tab.click("Lift the mark")
  tab.click("Selection")
}

pub fn back_up(tab: BrowserTab) -> List<u8> {
  tab.visit("/")
  tab.click("Download a backup")
  tab.downloads().last()?.body else []
}

pub fn choose_file(tab: BrowserTab, contents: [u8]) {
  tab.visit("/")
  tab.add_file("backup.json", "application/json", contents)
  tab.click("Restore a backup")
  tab.type(css("input[type=file]"), "backup.json")
}

// Says yes to the first question that a restore asks, and returns the notices that follow.
pub fn restore(tab: BrowserTab, backup: [u8]) -> ignorable Text {
  choose_file(tab, backup)
  tab.click(role(:button, "Restore"))
  words(tab, ".toasts")
}

pub fn add_to_draft(tab: BrowserTab, first: Int, last: Int) {
  select(tab, first, last)
  tab.click("Add to the draft handout")
}

pub fn name_draft(tab: BrowserTab, title: Str) {
  tab.click(css("nav a[href='/draft']"))
  tab.type("Title", title)
  tab.type("Issued by", "Matua Hēmi")
}

// Leaves the tab on the new handout. The first is number 4.
pub fn issue_draft(tab: BrowserTab, title: Str) {
  name_draft(tab, title)
  tab.click("Issue and record")
}

// Issues some words of transcript 4, and goes back to it.
pub fn issue_words(tab: BrowserTab, title: Str, first: Int, last: Int) {
  add_to_draft(tab, first, last)
  issue_draft(tab, title)
  tab.visit("/transcripts/4")
}

import test_tabs { css, open_blank_tab, open_tab }
import ../rules/helpers { line }
import ./steps {
  add_transcript, change_detail, delete_transcript, issue_words, open_ten_words, select,
}

with test_tabs

test "saving a new phone number doesn't undo a rename from another tab" {
  tab = open_tab("/transcripts/1")
  tab.click("More")
  tab.click("Edit the details")
  other = open_tab("/transcripts/1")
  change_detail(other, "Speaker", "A kuia")
  tab.type("How to reach them (optional)", "021 000")
  tab.click("Save")
  expect other.texts(css("hgroup p")) == ["A kuia · Written with macrons Invented sample"]
  expect other.texts(css(".contact small")) == ["021 000"]
}

const labels: List<Text> = [
  "Title",
  "Speaker",
  "Dialect or spelling (optional)",
  "Who speaks for the family",
  "How to reach them (optional)",
]

test "the form saves the field that was edited, and leaves every other as it now stands" {
  set_time_limit(120s)
  edited = labels[each(0..labels.size)]
  (tab, other) = (open_tab("/transcripts/3"), open_tab("/transcripts/3"))
  for editor in [tab, other] {
    editor.click("More")
    editor.click("Edit the details")
  }

  for label in labels { other.type(label, "Theirs") }
  other.click("Save")
  tab.type(edited, "Mine")
  will_rename = tab.is_visible(css("dialog .alert"))
  tab.click("Save")

  other.click("More")
  other.click("Edit the details")
  for label in labels {
    expect other.value(label) == if label == edited { "Mine" } else { "Theirs" }
  }

  expect will_rename == (edited is "Title" | "Speaker")
}

test "a handout that prints an old title needs recall, until the title is changed back" {
  set_time_limit(120s)
  tab = open_ten_words()
  issue_words(tab, "Counting", 1, 2)
  handout = open_tab("/handouts/4")
  change_detail(tab, "Title", "Te tatau")
  expect handout.is_visible("Needs recall")
  expect handout.texts(css(".advice strong")) == ["It gives a transcript’s old title."]
  expect not handout.is_visible("Print") and not handout.is_visible("Copy the text")

  change_detail(tab, "Title", "Te w'are")
  change_detail(tab, "Dialect or spelling (optional)", "Taranaki")
  change_detail(tab, "Who speaks for the family", "Huia")
  expect handout.is_visible("In use")
  expect handout.is_visible("Print") and handout.is_visible("Copy the text")
}

test "a change of contact changes whom to ask" {
  tab = open_tab("/transcripts/2")
  change_detail(tab, "Who speaks for the family", "Huia")
  tab.click("Check online use")
  tab.click("Select line 1")
  expect tab.texts(css(".asks strong")) == ["Huia"]
}

test "renaming a speaker warns that handouts will need recall, and then flags them" {
  tab = open_tab("/transcripts/1")
  tab.click("More")
  tab.click("Edit the details")
  tab.type("Speaker", "A kuia")
  expect tab.has_text(css("dialog .alert"), "will need recall")
  tab.click("Save")
  expect tab.texts(css("nav .badge.danger")) == ["3 to recall"]
}

test "a transcript can be deleted, unless a handout quotes it" {
  tab = open_blank_tab()
  add_transcript(tab, "Kia ora")
  delete_transcript(tab)
  expect tab.count(css(".shelf > li")) == 3

  tab.click("He kapu tī")
  tab.click("More")
  tab.click("Delete the transcript")
  expect tab.has_text(css(".toasts"), "Handouts quote this transcript")
}

test "a form closes when another tab deletes its transcript" {
  tab = open_blank_tab()
  add_transcript(tab, line)
  select(tab, 2, 3)
  tab.click("Family withdraws")
  delete_transcript(open_tab("/transcripts/4"))
  expect tab.count(css("dialog")) == 0 and tab.is_visible("This transcript isn’t here")
}

test "the question before a deletion says what's kept" {
  tab = open_ten_words()
  tab.click("More")
  tab.click("Delete the transcript")
  expect tab.has_text(css("dialog"), "keeps a checksum of the text, and the places")
}

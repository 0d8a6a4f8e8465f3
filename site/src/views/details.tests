import test_tabs { css, open_tab }
import ./steps { change_detail, issue_words, open_ten_words }

with test_tabs

test "saving a new phone number doesn't undo a rename from another tab" {
  tab = open_tab("/transcripts/1")
  tab.click("More")
  tab.click("Edit the details")
  other = open_tab("/transcripts/1")
  change_detail(other, "Speaker", "A kuia")
  tab.type("How to reach them (optional)", "021 000")
  tab.click("Save")
  expect other.texts(css("hgroup p")) == ["A kuia · Written with macrons Invented sample"]
  expect other.texts(css(".contact small")) == ["021 000"]
}

const labels: List<Text> = [
  "Title",
  "Speaker",
  "Dialect or spelling (optional)",
  "Who speaks for the family",
  "How to reach them (optional)",
]

test "the form saves the field that was edited, and leaves every other as it now stands" {
  set_time_limit(120s)
  edited = labels[each(0..labels.size)]
  (tab, other) = (open_tab("/transcripts/3"), open_tab("/transcripts/3"))
  for editor in [tab, other] {
    editor.click("More")
    editor.click("Edit the details")
  }

  for label in labels { other.type(label, "Theirs") }
  other.click("Save")
  tab.type(edited, "Mine")
  will_rename = tab.is_visible(css("dialog .alert"))
  tab.click("Save")

  other.click("More")
  other.click("Edit the details")
  for label in labels {
    expect other.value(label) == if label == edited { "Mine" } else { "Theirs" }
  }

  expect will_rename == (edited is "Title" | "Speaker")
}

test "a handout that prints an old title needs recall, until the title is changed back" {
  set_time_limit(120s)
  tab = open_ten_words()
  issue_words(tab, "Counting", 1, 2)
  handout = open_tab("/handouts/4")
  change_detail(tab, "Title", "Te tatau")
  expect handout.is_visible("Needs recall")
  expect handout.texts(css(".advice strong")) == ["It gives a transcript’s old title."]
  expect not handout.is_visible("Print") and not handout.is_visible("Copy the text")

  change_detail(tab, "Title", "Te w'are")
  change_detail(tab, "Dialect or spelling (optional)", "Taranaki")
  change_detail(tab, "Who speaks for the family", "Huia")
  expect handout.is_visible("In use")
  expect handout.is_visible("Print") and handout.is_visible("Copy the text")
}

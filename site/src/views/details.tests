import test_tabs { css, open_tab }
import ./steps { change_detail }

with test_tabs

test "saving a new phone number doesn't undo a rename from another tab" {
  tab = open_tab("/transcripts/1")
  tab.click("More")
  tab.click("Edit the details")
  other = open_tab("/transcripts/1")
  change_detail(other, "Speaker", "A kuia")
  tab.type("How to reach them (optional)", "021 000")
  tab.click("Save")
  expect other.texts(css("hgroup p")) == ["A kuia · Written with macrons Invented sample"]
  expect other.texts(css(".contact small")) == ["021 000"]
}

const labels: List<Text> = [
  "Title",
  "Speaker",
  "Dialect or spelling (optional)",
  "Who speaks for the family",
  "How to reach them (optional)",
]

test "the form saves the field that was edited, and leaves every other as it now stands" {
  set_time_limit(120s)
  edited = labels[each(0..labels.size)]
  (tab, other) = (open_tab("/transcripts/3"), open_tab("/transcripts/3"))
  for editor in [tab, other] {
    editor.click("More")
    editor.click("Edit the details")
  }

  for label in labels { other.type(label, "Theirs") }
  other.click("Save")
  tab.type(edited, "Mine")
  will_rename = tab.is_visible(css("dialog .alert"))
  tab.click("Save")

  other.click("More")
  other.click("Edit the details")
  for label in labels {
    expect other.value(label) == if label == edited { "Mine" } else { "Theirs" }
  }

  expect will_rename == (edited == "Speaker")
}

import test_tabs { css, open_tab }
import ./steps { change_detail }

with test_tabs

test "saving a new phone number doesn't undo a rename from another tab" {
  tab = open_tab("/transcripts/1")
  tab.click("More")
  tab.click("Edit the details")
  other = open_tab("/transcripts/1")
  change_detail(other, "Speaker", "A kuia")
  tab.type("How to reach them (optional)", "021 000")
  tab.click("Save")
  expect other.texts(css("hgroup p")) == ["A kuia · Written with macrons Invented sample"]
  expect other.texts(css(".contact small")) == ["021 000"]
}

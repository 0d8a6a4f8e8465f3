import test_tabs { css, open_tab }
import ./steps { acknowledge, add_phrase, keep_whole, record_agreement, select, words }

with test_tabs

test "an agreement needs a use and a name, and neither is filled in" {
  tab = open_tab("/transcripts/1")
  tab.click("This is Mere’s story to tell.")
  tab.click("Family agrees")
  expect tab.count(css("dialog :checked")) == 0 and tab.value("Who agreed") == ""
  tab.type("Who agreed", "Mere Tauira")
  expect tab.is_disabled("Record the agreement")
  tab.click("Classroom")
  expect tab.is_enabled("Record the agreement")
  tab.type("Who agreed", " ")
  expect tab.is_disabled("Record the agreement")

  tab.click("Cancel")
  expect tab.is_visible("Not released for classroom use")
}

test "an agreement releases the words for the uses that were ticked, and no others" {
  tab = open_tab("/transcripts/1")
  tab.click("This is Mere’s story to tell.")
  record_agreement(tab, "Classroom", "Mere Tauira")
  expect tab.is_visible("Every word, by Mere Tauira.")
  expect tab.is_visible("For anything more, ask Hine Tauira and Mere Tauira.")
  tab.click("Check take-home use")
  expect tab.is_visible("Not released for take-home use")
}

test "an agreement covers only the selected words, unless the rest are included" {
  tab = open_tab("/transcripts/1")
  select(tab, 67, 68)
  record_agreement(tab, "Classroom", "Mere Tauira")
  expect tab.texts(css(".held p")) == ["No agreement: 16 of 18 words"]

  tab.click("Family agrees")
  tab.click("Include the 16 words that must stay with these")
  tab.click("Classroom")
  tab.type("Who agreed", "Mere Tauira")
  tab.click("Record the agreement")
  expect tab.is_visible("Agreed for classroom use")
}

test "the form warns when the words are in someone else's care" {
  tab = open_tab("/transcripts/1")
  tab.click("Select line 7")
  tab.click("Family agrees")
  tab.type("Who agreed", "Hine Tauira")
  expect tab.has_text(css("dialog .alert"), "in the care of Mere Tauira")
  tab.type("Who agreed", "Mere Tauira")
  expect tab.count(css("dialog .alert")) == 0
}

test "a new agreement doesn't undo a withdrawal, and the form says so" {
  tab = open_tab("/transcripts/3")
  tab.click("More")
  tab.click("Select all the words")
  tab.click("Family agrees")
  tab.click("Classroom")
  expect tab.has_text(css("dialog .alert"), "Some of these words are withdrawn.")
  tab.type("Who agreed", "Koro Tauira")
  tab.click("Record the agreement")
  expect tab.texts(css(".held p")) == ["Withdrawn: 13 of 61 words"]
}

test "a phrase, a protected passage and an acknowledgment each take effect" {
  tab = open_tab("/transcripts/3")
  select(tab, 3, 4)
  tab.click("Useful phrase")
  tab.type("What it means", "Grandchild")
  tab.press("enter")
  tab.click("Select line 1")
  keep_whole(tab, "One breath")
  acknowledge(tab, "Nā Koro")

  tab.reload()
  tab.click("Grandchild")
  expect tab.texts(css(".widened :is(strong, p)")) == ["Widened by 9 words", "One breath"]
  expect tab.texts(css(".acknowledgments p"))
    == ["Shared by Koro Tauira and his whaanau.", "Nā Koro"]
}

test "Escape closes a form, keeps the selection, and forgets what was typed" {
  tab = open_tab("/transcripts/3")
  tab.click("Select line 1")
  tab.click("Useful phrase")
  tab.type("What it means", "Half a thought")
  tab.press("escape")
  tab.click("Useful phrase")
  expect tab.value("What it means") == ""
}

test "after a single word is marked, the next click doesn't reach back to it" {
  tab = open_tab("/transcripts/3")
  tab.click(css("#word-10"))
  expect tab.is_visible("Now choose the last word, or this one again.")
  add_phrase(tab, "Bus")
  tab.click(css("#word-17"))
  expect tab.texts(css(".chosen")) == ["Koro?"]
}

test "a phrase inside a protected passage is just the words that were selected" {
  tab = open_tab("/transcripts/1")
  select(tab, 48, 50)
  add_phrase(tab, "Knead the dough")
  expect words(tab, ".protected.phrase") == "horoia ō ringaringa. pokepokea te parāoa."
}

// The recipe, which stays whole, is words 43 to 55.
test "an acknowledgment or a protection inside a passage is just the words that were selected" {
  tab = open_tab("/transcripts/1")
  select(tab, 48, 50)
  acknowledge(tab, "Nā Mere")
  keep_whole(tab, "One step")
  tab.click("Marks and history")
  expect tab.texts(css("ol > li:nth-child(-n+2) :is(.head strong, .words)"))
    == ["Kept whole", "“pokepokea te parāoa.”", "Acknowledgment", "“pokepokea te parāoa.”"]
}

import test_tabs { css, open_tab }
import ./steps { add_to_draft, issue_draft, keep_whole, name_draft }

with test_tabs

const add = "Add to the draft handout"

test "a teacher gathers extracts from two transcripts, and issues them" {
  tab = open_tab("/transcripts/2")
  tab.click("Listen to me")
  tab.click(add)
  tab.visit("/transcripts/3")
  tab.click("Hurry up")
  tab.click(add)
  issue_draft(tab, " Ngā tohutohu ")

  expect tab.texts(css("h1, .sheet h2")) == ["Handout 4", "Ngā tohutohu"]
  expect tab.texts(css("blockquote"))
    == ["Pōua: … Whakaroko mai: waiho kā mea iti, kia tipu tonu ai.", "Koro: Kia tere,"]
  expect tab.texts(css(".acknowledgment"))
    == ["Shared by Pōua Tauira, in his own dialect.", "Shared by Koro Tauira and his whaanau."]
  expect tab.texts(css(".sheet dd")) == ["Listen to me", "Hurry up"]
  expect tab.is_visible("Print")

  tab.click("Draft")
  expect tab.is_visible("Choose a transcript")
}

test "words that aren't agreed can't be added" {
  tab = open_tab("/transcripts/1")
  tab.click("Select line 6")
  expect tab.is_visible(add)
  tab.click("Select line 7")
  expect not tab.is_visible(add)
}

test "a change of use is checked again, and held words leave the preview" {
  tab = open_tab("/transcripts/1")
  tab.click("Wash your hands")
  tab.click(add)
  name_draft(tab, "Parāoa")
  tab.type("Use", "Online")
  expect tab.count(css("blockquote")) == 0 and tab.is_visible("Ask Hine Tauira.")
  expect tab.is_disabled("Issue and record")
  tab.type("Use", "Take-home")
  tab.click("Issue and record")
  expect tab.texts(css("aside .badge")) == ["In use", "Take-home"]
}

test "an extract can't join a draft that's for another use, until it's checked for that" {
  tab = open_tab("/transcripts/1")
  tab.click("Check online use")
  tab.click("Come in")
  tab.click(add)
  tab.click("Check classroom use")
  tab.click("Be careful")
  tab.click("Your draft is for online use. Check that")
  expect tab.is_visible("Not released for online use")
}

test "a passage that's protected after it was drafted is issued whole" {
  tab = open_tab("/transcripts/3")
  tab.click("Hurry up")
  tab.click(add)
  tab.click("Select line 1")
  keep_whole(tab, "One breath")
  issue_draft(tab, "Te pahi")
  expect tab.texts(css("blockquote")) == ["Koro: Kia tere, e moko! Kei te haere mai te pahi."]
}

test "a draft outlasts a reload, and its extracts can be moved and removed" {
  tab = open_tab("/handouts/2")
  tab.click("Start a draft from this")
  tab.reload()
  expect tab.value("Title") == "Giving instructions"
  tab.focus(css("aside li:first-child button:not(.icon)"))
  for key in ["space", "down", "space"] { tab.press(key) }
  expect tab.texts(css(".sheet dd")) == ["Listen to me", "Wash your hands"]
  tab.click("Remove Whakaroko mai: waiho … tipu tonu ai.")
  expect tab.texts(css(".sheet dd")) == ["Wash your hands"]
  tab.type("Issued by", " ")
  expect tab.is_disabled("Issue and record")
}

test "a passage that's protected after two parts of it were drafted is issued once" {
  tab = open_tab("/transcripts/3")
  for (first, last) in [(1, 2), (5, 8)] { add_to_draft(tab, first, last) }

  tab.click("Select line 1")
  keep_whole(tab, "One breath")
  name_draft(tab, "Te pahi")
  passage = "Koro: Kia tere, e moko! Kei te haere mai te pahi."
  expect tab.texts(css("blockquote")) == [passage]
  tab.click("Issue and record")
  expect tab.texts(css("blockquote")) == [passage]
}

test "an extract that has been widened since it was drafted can still be removed" {
  tab = open_tab("/transcripts/3")
  tab.click("Hurry up")
  tab.click(add)
  tab.click("Select line 1")
  keep_whole(tab, "One breath")
  tab.visit("/draft")
  tab.click("Remove Koro: Kia tere, … mai te pahi.")
  expect tab.is_visible("Choose a transcript")
}

test "starting from a handout asks before it replaces a draft" {
  tab = open_tab("/handouts/1")
  tab.click("Start a draft from this")
  for (answer, title, extracts) in [
    ("Cancel", "Welcoming a visitor", 1),
    ("Replace", "Giving instructions", 2),
  ] {
    tab.visit("/handouts/2")
    tab.click("Start a draft from this")
    expect tab.has_text(css("dialog"), "Replace the draft that you’ve begun?")
    tab.click(answer)
    tab.visit("/draft")
    expect tab.value("Title") == title and tab.count(css("blockquote")) == extracts
  }
}

test "the preview says whom to ask in the place of held words, and leads to them" {
  tab = open_tab("/handouts/3")
  tab.click("Start a draft from this")
  expect tab.count(css("blockquote")) == 0
  expect tab.texts(css(".gap :is(strong, span)"))
    == ["An extract from “Te pahi ki te taaone” isn’t released for online use.", "Ask Ana Tauira."]
  tab.click("See which words")
  expect tab.texts(css(".held :is(strong, p), .asks :is(strong, small)")) == [
    "Not released for online use",
    "Withdrawn: 13 of 31 words",
    "Ana Tauira",
    "Withdrew these words",
  ]
}

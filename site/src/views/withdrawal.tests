import test_tabs { css, open_tab }
import ./steps { keep_whole, name_draft, select, withdraw }

with test_tabs

// In "He kapu tī", handout 1 has words 0 to 29, and handout 2 has words 43 to 55, with the
// label of their line, which is word 37.
test "a withdrawal lists the handouts that have even one of its words" {
  tab = open_tab("/transcripts/1")
  select(tab, 29, 43)
  withdraw(tab)
  expect tab.texts(css("dialog li a")) == ["Welcoming a visitor", "Giving instructions"]
  expect tab.texts(css("dialog .badge")) == ["Needs recall", "Needs recall"]
  tab.click("Done")
  expect tab.texts(css("nav .badge.danger")) == ["3 to recall"]
}

test "a withdrawal doesn't list the handouts that stop just short of it" {
  tab = open_tab("/transcripts/1")
  (first, last) = each((30, 36), (38, 42))
  select(tab, first, last)
  withdraw(tab)
  expect tab.texts(css("dialog h3")) == ["No handout has any of these words"]
  expect tab.texts(css("nav .badge.danger")) == ["1 to recall"]
}

test "a withdrawal from some uses lists every handout, and recalls only those of its uses" {
  tab = open_tab("/transcripts/1")
  select(tab, 29, 43)
  tab.click("Family withdraws")
  tab.click("Classroom")
  expect tab.texts(css("dialog .badge")) == ["Will need recall", "In use"]
  tab.type("Who withdrew them", "Rangi")
  tab.click("Withdraw these words")
  expect tab.is_visible(
    "None of its words will be released for take-home use, online use or publication."
  )
  expect tab.texts(css("dialog .badge")) == ["Needs recall", "In use"]
}

test "withdrawing one word of a protected passage holds all of it" {
  tab = open_tab("/transcripts/1")
  select(tab, 55, 55)
  withdraw(tab)
  tab.click("Done")
  tab.click("Wash your hands")
  expect tab.texts(css(".held p, .asks strong")) == ["Withdrawn: 1 of 13 words", "Rangi"]
}

test "a withdrawal in another tab stops a draft that's ready to go" {
  teacher = open_tab("/transcripts/1")
  teacher.click("Come in")
  teacher.click("Add to the draft handout")
  name_draft(teacher, "Kuhu mai")
  expect teacher.is_enabled("Issue and record")

  office = open_tab("/transcripts/1")
  office.click("Select line 1")
  withdraw(office)
  expect teacher.is_disabled("Issue and record")
}

test "even a tab that hasn't heard of a withdrawal can't issue its words" {
  office = open_tab("/transcripts/1", browser: "office")
  office.click("Select line 1")
  withdraw(office)

  teacher = open_tab("/transcripts/1")
  teacher.click("Come in")
  teacher.click("Add to the draft handout")
  name_draft(teacher, "Kuhu mai")
  teacher.store(:unsent, "archive", office.stored(:unsent, "archive"), is_heard: false)
  teacher.click("Issue and record")
  expect teacher.has_text(css(".toasts"), "nothing was issued")
  expect teacher.is_disabled("Issue and record")
}

test "the list is for the words that are withdrawn, and not for the passage around them" {
  tab = open_tab("/transcripts/2")
  tab.click("Listen to me")
  expect tab.texts(css("aside .tracing a")) == ["Giving instructions"]
  tab.click("Select line 5")
  keep_whole(tab, "One answer")
  tab.click("Clear")
  tab.click(css(".word", text: "tekau."))
  expect tab.is_visible("No handout has any of these words")
  withdraw(tab)
  expect tab.texts(css("dialog h3")) == ["No handout has any of these words"]
}

test "a withdrawal needs a use, and the name of someone to ask" {
  tab = open_tab("/transcripts/1")
  select(tab, 0, 1)
  tab.click("Family withdraws")
  expect tab.is_disabled("Withdraw these words")
  tab.type("Who withdrew them", "Rangi")
  expect tab.is_enabled("Withdraw these words")
  for use in ["Classroom", "Take-home", "Online", "Publication"] { tab.click(use) }
  expect tab.is_disabled("Withdraw these words")
}

test "a withdrawal lists a handout even if it has already been recalled" {
  tab = open_tab("/handouts/1")
  tab.click("Mark as recalled")
  tab.click("Yes, all of them")
  tab.visit("/transcripts/1")
  select(tab, 29, 43)
  withdraw(tab)
  expect tab.texts(css("dialog li :is(a, .badge)"))
    == ["Welcoming a visitor", "Recalled", "Giving instructions", "Needs recall"]
}

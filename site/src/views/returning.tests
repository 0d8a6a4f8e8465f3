// Withdrawals that come back when a transcript is corrected into the words of a deleted one.
import test_tabs { BrowserTab, css, open_tab }
import ../rules/helpers { line, slip }
import ./steps {
  add_agreed_transcript, add_transcript, agree_to_first_line, back_up, correct, delete_transcript,
  issue_words, lift_mark, restore, select, withdraw, words,
}

with test_tabs

fn withdraw_and_delete(tab: BrowserTab, first: Int, last: Int, by: Str) {
  select(tab, first, last)
  withdraw(tab, by: by)
  tab.click("Done")
  delete_transcript(tab)
}

// Corrects "whā" or "wha". Just those words are then withdrawn, and the page says so if any are.
fn expect_withdrawn_after(tab: BrowserTab, typed: Str, withdrawn: Str) {
  // This takes any earlier notice away.
  tab.reload()
  correct(tab, 4, 4, typed)
  expect tab.has_text(css("body"), "An earlier withdrawal still stands") == (withdrawn != "")
  for use in ["classroom use", "take-home use", "online use", "publication"] {
    tab.click("Check {use}")
    expect words(tab, ".word[data-consent=withdrawn]") == withdrawn
  }
}

test "lifting one person's withdrawal doesn't lift another's, and each stays lifted" {
  set_time_limit(120s)
  (first, last, hines) = each((1, 4, "tahi rua toru whā"), (2, 3, "rua toru"))
  tab = open_tab("/")
  add_transcript(tab, line)
  withdraw_and_delete(tab, first, last, "Hine")
  add_transcript(tab, slip)
  withdraw_and_delete(tab, 2, 3, "Mere")
  add_transcript(tab, line)
  lift_mark(tab, "Lift Withdrawn by the family: {hines}")
  agree_to_first_line(tab)
  expect_withdrawn_after(tab, "wha", "rua toru")

  lift_mark(tab, "Lift Withdrawn by the family: rua toru")
  for typed in ["whā", "wha"] { expect_withdrawn_after(tab, typed, "") }
}

test "a withdrawal comes back to a restored transcript that has the deleted one's number" {
  set_time_limit(120s)
  tab = open_tab("/")
  add_transcript(tab, line)
  withdraw_and_delete(tab, 2, 3, "Hine")

  laptop = open_tab("/", browser: "laptop")
  add_agreed_transcript(laptop, slip)
  issue_words(laptop, "Counting", 2, 3)

  restore(tab, back_up(laptop))
  tab.click("Yes, restore it")
  tab.visit("/transcripts/4")
  expect_withdrawn_after(tab, "whā", "rua toru")
  tab.visit("/handouts/4")
  expect tab.is_visible("Needs recall")
}

test "a withdrawal that's lifted in a deleted transcript's first wording is lifted in its last" {
  set_time_limit(120s)
  tab = open_tab("/")
  add_transcript(tab, slip)
  correct(tab, 4, 4, "whā")
  withdraw_and_delete(tab, 2, 3, "Hine")
  add_transcript(tab, slip)
  lift_mark(tab, "Lift Withdrawn by the family: rua toru")
  expect_withdrawn_after(tab, "whā", "")
}

test "a restored transcript's own withdrawal doesn't come back to it from every use" {
  set_time_limit(120s)
  tab = open_tab("/")
  add_agreed_transcript(tab, line)
  select(tab, 2, 3)
  withdraw(tab, by: "Hine", uses: [:online])
  tab.click("Done")
  backup = back_up(tab)
  tab.click("Te w'are")
  delete_transcript(tab)
  restore(tab, backup)
  tab.click("Yes, restore it")
  tab.visit("/transcripts/4")
  for typed in ["wha", "whā"] { correct(tab, 4, 4, typed) }
  expect tab.count(css(".word[data-consent=agreed]")) == 7
}

test "a withdrawal isn't mistaken for one just like it that another computer has lifted" {
  set_time_limit(120s)
  (tab, laptop) = (open_tab("/"), open_tab("/", browser: "laptop"))
  for (computer, by) in [(tab, "Hine"), (laptop, "Mere")] {
    add_transcript(computer, line)
    withdraw_and_delete(computer, 2, 3, by)
  }

  add_transcript(laptop, line)
  lift_mark(laptop, "Lift Withdrawn by the family: rua toru")
  correct(laptop, 4, 4, "wha")
  restore(tab, back_up(laptop))
  tab.visit("/transcripts/5")
  expect_withdrawn_after(tab, "whā", "rua toru")
}

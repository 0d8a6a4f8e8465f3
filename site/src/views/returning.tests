// Withdrawals that come back when a paste or a correction gives the words of a deleted transcript.
import test_tabs { BrowserTab, css, open_blank_tab, open_tab, wait }
import ../rules/helpers { line, slip, ten_words }
import ../rules/marks { Use }
import ./steps {
  add_agreed_transcript, add_transcript, agree_to_first_line, back_up, change_detail, correct,
  delete_transcript, fill_in_transcript, issue_words, keep_whole, lift_mark, open_ten_words,
  record_agreement, restore, select, withdraw, withdraw_and_delete, words,
}

with test_tabs

fn delete_and_paste_again(tab: BrowserTab, text: Str = ten_words) {
  delete_transcript(tab)
  tab.click("Add a transcript")
  fill_in_transcript(tab, text)
  tab.type("Who speaks for the family", "Huia")
  tab.click("Save the transcript")
}

// Corrects "whā" or "wha". Just those words are then withdrawn, and the page says so if any are.
fn expect_withdrawn_after(tab: BrowserTab, typed: Str, withdrawn: Str) {
  // This takes any earlier notice away.
  tab.reload()
  correct(tab, 4, 4, typed)
  expect tab.has_text(css("body"), "An earlier withdrawal still stands") == (withdrawn != "")
  for use in ["classroom use", "take-home use", "online use", "publication"] {
    tab.click("Check {use}")
    expect words(tab, ".word[data-consent=withdrawn]") == withdrawn
  }
}

test "a withdrawal outlasts deleting the transcript and pasting it again, until it's lifted" {
  set_time_limit(120s)
  tab = open_ten_words()
  select(tab, 1, 2)
  withdraw(tab, uses: [:online])
  tab.click("Done")
  delete_and_paste_again(tab)
  expect tab.has_text(css(".toasts"), "An earlier withdrawal still stands")
  wait(1m)

  tab.click("Select line 1")
  record_agreement(tab, "Classroom", "Huia")
  select(tab, 3, 4)
  expect tab.is_visible("Agreed for classroom use")
  select(tab, 1, 2)
  for use in ["publication", "online use", "take-home use", "classroom use"] {
    tab.click("Check {use}")
    expect tab.texts(css(".held p, .asks :is(strong, small)"))
      == ["Withdrawn: 2 of 2 words", "Huia", "Speaks for the family"]
  }

  expect tab.stored(:unsent, "archive")?.contains("Rangi") == false
  change_detail(tab, "Who speaks for the family", "Tama")
  expect tab.texts(css(".asks strong")) == ["Tama"]
  tab.click("Marks and history")
  expect tab.has_text(css(".withdrawal > p"), "earlier copy of this transcript, which was deleted")
  lift_mark(tab, "Lift Withdrawn by the family: tahi rua")
  expect tab.is_visible("Agreed for classroom use")
}

test "a withdrawal that was lifted doesn't come back with the words, and nor does an agreement" {
  tab = open_ten_words()
  select(tab, 1, 2)
  withdraw(tab)
  tab.click("Done")
  lift_mark(tab, "Lift Withdrawn by Rangi: tahi rua")
  delete_and_paste_again(tab)
  expect tab.count(css(".word[data-consent=silent]")) == 10
  expect not tab.has_text(css("body"), "An earlier withdrawal still stands")
}

test "withdrawals and a keeper's passage come back in the first edition, or in the last" {
  set_time_limit(120s)
  tab = open_ten_words()
  correct(tab, 2, 2, "e rua")
  for word in [2, 7] {
    select(tab, word, word)
    withdraw(tab)
    tab.click("Done")
  }

  select(tab, 9, 10)
  keep_whole(tab, "The end", keeper: "Hēmi")
  (text, withdrawn) =
    each((ten_words, "rua ono waru iwa"), (ten_words.replace("rua", "e rua"), "e ono waru iwa"))
  delete_and_paste_again(tab, text)
  for use in ["classroom use", "take-home use", "online use", "publication"] {
    tab.click("Check {use}")
    expect words(tab, ".word[data-consent=withdrawn]") == withdrawn
  }

  tab.click("Marks and history")
  expect tab.has_text(css("ol > li:first-child"), "were in someone’s care in an earlier copy")
  for name in ["Hēmi", "Moana"] {
    expect tab.stored(:unsent, "archive")?.contains(name) == false
  }
}

test "a paste that's corrected into deleted words gets their withdrawals, and the page says so" {
  set_time_limit(120s)
  tab = open_ten_words()
  select(tab, 6, 6)
  withdraw(tab)
  tab.click("Done")
  delete_and_paste_again(tab, ten_words.replace("whā", "wha"))
  expect not tab.has_text(css("body"), "An earlier withdrawal still stands")
  correct(tab, 4, 4, "whā")
  expect tab.has_text(css(".toasts"), "An earlier withdrawal still stands")
  expect tab.texts(css(".word[data-consent=withdrawn]")) == ["ono"]
}

test "lifting one person's withdrawal doesn't lift another's, and each stays lifted" {
  set_time_limit(120s)
  (first, last, hines) = each((1, 4, "tahi rua toru whā"), (2, 3, "rua toru"))
  tab = open_tab("/")
  add_transcript(tab, line)
  withdraw_and_delete(tab, first, last, "Hine")
  add_transcript(tab, slip)
  withdraw_and_delete(tab, 2, 3, "Mere")
  add_transcript(tab, line)
  lift_mark(tab, "Lift Withdrawn by the family: {hines}")
  agree_to_first_line(tab)
  expect_withdrawn_after(tab, "wha", "rua toru")

  lift_mark(tab, "Lift Withdrawn by the family: rua toru")
  for typed in ["whā", "wha"] { expect_withdrawn_after(tab, typed, "") }
}

test "a withdrawal comes back to a restored transcript that has the deleted one's number" {
  set_time_limit(120s)
  tab = open_tab("/")
  add_transcript(tab, line)
  withdraw_and_delete(tab, 2, 3, "Hine")

  laptop = open_tab("/", browser: "laptop")
  add_agreed_transcript(laptop, slip)
  issue_words(laptop, "Counting", 2, 3)

  restore(tab, back_up(laptop))
  tab.click("Yes, restore it")
  tab.visit("/transcripts/4")
  expect_withdrawn_after(tab, "whā", "rua toru")
  tab.visit("/handouts/4")
  expect tab.is_visible("Needs recall")
}

test "a withdrawal that's lifted in a deleted transcript's first edition is lifted in its last" {
  set_time_limit(120s)
  tab = open_tab("/")
  add_transcript(tab, slip)
  correct(tab, 4, 4, "whā")
  withdraw_and_delete(tab, 2, 3, "Hine")
  add_transcript(tab, slip)
  lift_mark(tab, "Lift Withdrawn by the family: rua toru")
  expect_withdrawn_after(tab, "whā", "")
}

test "a restored transcript's own withdrawal doesn't come back to it from every use" {
  set_time_limit(120s)
  tab = open_tab("/")
  add_agreed_transcript(tab, line)
  select(tab, 2, 3)
  withdraw(tab, by: "Hine", uses: [:online])
  tab.click("Done")
  backup = back_up(tab)
  tab.click("Te w'are")
  delete_transcript(tab)
  restore(tab, backup)
  tab.click("Yes, restore it")
  tab.visit("/transcripts/4")
  for typed in ["wha", "whā"] { correct(tab, 4, 4, typed) }
  expect tab.count(css(".word[data-consent=agreed]")) == 7
}

test "a withdrawal isn't mistaken for one just like it that another computer has lifted" {
  set_time_limit(120s)
  (tab, laptop) = (open_tab("/"), open_tab("/", browser: "laptop"))
  for (computer, by) in [(tab, "Hine"), (laptop, "Mere")] {
    add_transcript(computer, line)
    withdraw_and_delete(computer, 2, 3, by)
  }

  add_transcript(laptop, line)
  lift_mark(laptop, "Lift Withdrawn by the family: rua toru")
  correct(laptop, 4, 4, "wha")
  restore(tab, back_up(laptop))
  tab.visit("/transcripts/5")
  expect_withdrawn_after(tab, "whā", "rua toru")
}

test "two people's withdrawals of the same words come back as one, and stay lifted together" {
  set_time_limit(120s)
  tab = open_blank_tab()
  add_transcript(tab, line)
  select(tab, 2, 3)
  withdraw(tab, by: "Hine")
  tab.click("Done")
  withdraw_and_delete(tab, 2, 3, "Mere")
  add_transcript(tab, line)
  tab.click("Marks and history")
  expect tab.texts(css(".head strong")) == ["Withdrawn by the family"]

  lift_mark(tab, "Lift Withdrawn by the family: rua toru")
  for typed in ["wha", "whā"] {
    expect_withdrawn_after(tab, typed, "")
    for use in Use.all {
      tab.click("Check {use.phrase}")
      expect tab.count(css(".word[data-consent=silent]")) == 7
    }
  }
}

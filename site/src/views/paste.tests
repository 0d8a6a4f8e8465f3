import test_tabs { BrowserTab, css, open_blank_tab, open_tab, wait }
import ../rules/helpers { ten_words }
import ./steps {
  add_transcript, change_detail, correct, delete_transcript, fill_in_transcript, keep_whole,
  lift_mark, open_ten_words, record_agreement, select, withdraw, words,
}

with test_tabs

test "a pasted transcript keeps its spelling through a reload, and starts with nothing agreed" {
  tab = open_tab("/paste")
  fill_in_transcript(tab, "Kui: ‘Aere mai, e te w'ānau.\n\nMa\u{304}ori <b>Maaori</b>")
  tab.type("Acknowledgment for every extract (optional)", "Nā Kui")
  tab.click("Save the transcript")
  tab.reload()
  expect tab.texts(css(".line p")) == ["Kui: ‘Aere mai, e te w'ānau.", "Ma\u{304}ori <b>Maaori</b>"]
  expect tab.count(css(".word[data-consent=silent]")) == 8
  select(tab, 7, 7)
  expect tab.texts(css(".asks strong, .acknowledgments p")) == ["Rāwiri", "Nā Kui"]
}

test "a half-filled form can't be saved, and is still there after a look elsewhere" {
  tab = open_tab("/paste")
  fill_in_transcript(tab, " \u{a0}\n")
  expect tab.is_disabled("Save the transcript")
  tab.type("Transcript", "Kia ora")
  tab.type("Who speaks for the family", " ")
  expect tab.is_disabled("Save the transcript")
  tab.click("Transcripts")
  tab.click("Add a transcript")
  expect tab.value("Transcript") == "Kia ora"
}

test "pasting the same words again leads to the first copy" {
  tab = open_tab("/")
  for _ in 0..2 { add_transcript(tab, "Kia ora koutou") }

  tab.click("Open it")
  expect tab.address().ends_with("/transcripts/4")
}

test "a near copy is refused with the first one's title, and stays in the form" {
  tab = open_ten_words()
  tab.visit("/paste")
  for text in [
    "Kore tahi rua toru wha rima ono whitu waru iwa.",
    "kore tahi rua toru whā rima ono whitu tekau rau",
  ] {
    fill_in_transcript(tab, text)
    tab.type("Title", "A second copy")
    tab.click("Save the transcript")
    expect tab.has_text(css("main"), "“Te w'are”") and tab.value("Transcript") == text
  }

  // This shares just half of its runs.
  tab.type("Transcript", "kore tahi rua toru whā rima ono mano tekau rau")
  tab.click("Save the transcript")
  expect tab.address().ends_with("/transcripts/5")
}

test "a change of contact changes whom to ask" {
  tab = open_tab("/transcripts/2")
  change_detail(tab, "Who speaks for the family", "Huia")
  tab.click("Check online use")
  tab.click("Select line 1")
  expect tab.texts(css(".asks strong")) == ["Huia"]
}

test "a transcript can be deleted, unless a handout quotes it" {
  tab = open_blank_tab()
  add_transcript(tab, "Kia ora")
  delete_transcript(tab)
  expect tab.count(css(".shelf > li")) == 3

  tab.click("He kapu tī")
  tab.click("More")
  tab.click("Delete the transcript")
  expect tab.has_text(css(".toasts"), "Handouts quote this transcript")
}

test "renaming a speaker warns that handouts will need recall, and then flags them" {
  tab = open_tab("/transcripts/1")
  tab.click("More")
  tab.click("Edit the details")
  tab.type("Speaker", "A kuia")
  expect tab.has_text(css("dialog .alert"), "will need recall")
  tab.click("Save")
  expect tab.texts(css("nav .badge.danger")) == ["3 to recall"]
}

test "the acknowledgment on the form goes with the first word, and with the last" {
  tab = open_tab("/paste")
  fill_in_transcript(tab, "Kia ora koutou")
  tab.type("Acknowledgment for every extract (optional)", "Nā Kui")
  tab.click("Save the transcript")
  for word in [0, 2] {
    select(tab, word, word)
    expect tab.texts(css(".acknowledgments p")) == ["Nā Kui"]
  }
}

fn delete_and_paste_again(tab: BrowserTab, wording: Str = ten_words) {
  delete_transcript(tab)
  tab.click("Add a transcript")
  fill_in_transcript(tab, wording)
  tab.type("Who speaks for the family", "Huia")
  tab.click("Save the transcript")
}

test "a withdrawal outlasts deleting the transcript and pasting it again, until it's lifted" {
  set_time_limit(120s)
  tab = open_ten_words()
  select(tab, 1, 2)
  withdraw(tab, uses: [:online])
  tab.click("Done")
  delete_and_paste_again(tab)
  expect tab.has_text(css(".toasts"), "An earlier withdrawal still stands")
  wait(1m)

  tab.click("Select line 1")
  record_agreement(tab, "Classroom", "Huia")
  select(tab, 3, 4)
  expect tab.is_visible("Agreed for classroom use")
  select(tab, 1, 2)
  for use in ["publication", "online use", "take-home use", "classroom use"] {
    tab.click("Check {use}")
    expect tab.texts(css(".held p, .asks :is(strong, small)"))
      == ["Withdrawn: 2 of 2 words", "Huia", "Speaks for the family"]
  }

  expect tab.stored(:unsent, "archive")?.contains("Rangi") == false
  change_detail(tab, "Who speaks for the family", "Tama")
  expect tab.texts(css(".asks strong")) == ["Tama"]
  tab.click("Marks and history")
  expect tab.has_text(css(".withdrawal > p"), "earlier copy of this transcript, which was deleted")
  lift_mark(tab, "Lift Withdrawn by the family: tahi rua")
  expect tab.is_visible("Agreed for classroom use")
}

test "a withdrawal that was lifted doesn't come back with the words, and nor does an agreement" {
  tab = open_ten_words()
  select(tab, 1, 2)
  withdraw(tab)
  tab.click("Done")
  lift_mark(tab, "Lift Withdrawn by Rangi: tahi rua")
  delete_and_paste_again(tab)
  expect tab.count(css(".word[data-consent=silent]")) == 10
  expect not tab.has_text(css("body"), "An earlier withdrawal still stands")
}

test "the question before a deletion says what's kept" {
  tab = open_ten_words()
  tab.click("More")
  tab.click("Delete the transcript")
  expect tab.has_text(css("dialog"), "keeps a checksum of the text, and the places")
}

test "withdrawals and a keeper's passage come back in the first wording, or in the last" {
  set_time_limit(120s)
  tab = open_ten_words()
  correct(tab, 2, 2, "e rua")
  for word in [2, 7] {
    select(tab, word, word)
    withdraw(tab)
    tab.click("Done")
  }

  select(tab, 9, 10)
  keep_whole(tab, "The end", keeper: "Hēmi")
  (wording, withdrawn) =
    each((ten_words, "rua ono waru iwa"), (ten_words.replace("rua", "e rua"), "e ono waru iwa"))
  delete_and_paste_again(tab, wording)
  for use in ["classroom use", "take-home use", "online use", "publication"] {
    tab.click("Check {use}")
    expect words(tab, ".word[data-consent=withdrawn]") == withdrawn
  }

  tab.click("Marks and history")
  expect tab.has_text(css("ol > li:first-child"), "were in someone’s care in an earlier copy")
  for name in ["Hēmi", "Moana"] {
    expect tab.stored(:unsent, "archive")?.contains(name) == false
  }
}

test "a paste that's corrected into deleted words gets their withdrawals, and the page says so" {
  set_time_limit(120s)
  tab = open_ten_words()
  select(tab, 6, 6)
  withdraw(tab)
  tab.click("Done")
  delete_and_paste_again(tab, ten_words.replace("whā", "wha"))
  expect not tab.has_text(css("body"), "An earlier withdrawal still stands")
  correct(tab, 4, 4, "whā")
  expect tab.has_text(css(".toasts"), "An earlier withdrawal still stands")
  expect tab.texts(css(".word[data-consent=withdrawn]")) == ["ono"]
}

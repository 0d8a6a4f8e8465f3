import test_tabs { BrowserTab, css, open_tab }
import ./steps {
  add_phrase, add_to_draft, correct, fill_in_correction, issue_words, keep_whole, open_ten_words,
  record_agreement, select, withdraw, words,
}

with test_tabs

const unmarked = "kore tahi rua toru wha rima ono whitu waru iwa"

fn statuses(numbers: [Int]) -> List<Text> {
  tab = open_tab("/")
  found = numbers.map(number => {
    tab.visit("/handouts/{number}")
    tab.texts(css("aside .badge"))[0]
  })

  tab.close()
  found
}

fn listed_by_withdrawing(tab: BrowserTab, word: Int) -> List<Text> {
  select(tab, word, word)
  withdraw(tab)
  listed = tab.texts(css("dialog li a"))
  tab.click("Done")
  listed
}

test "a respelling keeps its agreement, and flags a handout until it's corrected back" {
  set_time_limit(120s)
  tab = open_ten_words(unmarked)
  issue_words(tab, "A", 3, 4)
  issue_words(tab, "B", 1, 2)
  select(tab, 4, 4)
  fill_in_correction(tab, "whā")
  expect tab.texts(css(".outlook :is(h3, li span)")) == [
    "This is a respelling, so no word needs agreement afresh",
    "1 handout will need recall",
    "A",
  ]
  tab.click("Save the correction")
  expect tab.count(css(".word[data-consent=agreed]")) == 10
  expect statuses([4, 5]) == ["Needs recall", "In use"]

  tab.visit("/handouts/4")
  expect tab.texts(css("blockquote, .advice strong"))
    == ["toru wha", "Its words have since been corrected in the transcript."]
  expect not tab.is_visible("Print") and not tab.is_visible("Copy the text")
  tab.click("Start a draft from this")
  tab.type("Title", "C")
  tab.click("Issue and record")
  expect tab.texts(css("blockquote")) == ["toru whā"]

  tab.visit("/transcripts/4")
  select(tab, 4, 4)
  fill_in_correction(tab, "wha")
  expect tab.texts(css(".outlook li span")) == ["C"]
  tab.click("Save the correction")
  expect statuses([4, 5, 6]) == ["In use", "In use", "Needs recall"]
  tab.click("Marks and history")
  expect tab.texts(css(".change")) == ["whā → wha", "wha → whā"]
}

test "a word that's put in needs agreement, and the handouts and the draft follow their words" {
  set_time_limit(120s)
  tab = open_ten_words(unmarked)
  issue_words(tab, "A", 6, 7)
  add_to_draft(tab, 8, 9)
  tab.click("Select line 1")
  fill_in_correction(tab, unmarked.replace("rua", "e rua"))
  expect tab.texts(css(".outlook :is(h3, q)"))
    == ["2 words will need agreement afresh", "e rua", "No handout will need recall because of it"]
  tab.click("Save the correction")
  expect words(tab, ".word[data-consent=silent]") == "e rua"
  expect tab.texts(css(".held p, .asks strong")) == ["No agreement: 2 of 11 words", "Rāwiri"]
  expect statuses([4]) == ["In use"]
  expect open_tab("/draft").texts(css("blockquote")) == ["waru iwa"]

  tab.visit("/handouts/4")
  tab.click(css(".sources a"))
  expect words(tab, ".chosen") == "ono whitu"
  expect listed_by_withdrawing(tab, 6).is_empty()
  expect listed_by_withdrawing(tab, 8) == ["A"]
}

test "a rewording lifts a phrase, and spreads a withdrawal and a keeper's passage" {
  set_time_limit(120s)
  tab = open_ten_words(unmarked)
  select(tab, 1, 2)
  withdraw(tab, uses: [:online])
  tab.click("Done")
  select(tab, 3, 4)
  keep_whole(tab, "A pair", keeper: "Hēmi")
  record_agreement(tab, "Classroom", "Hēmi")
  select(tab, 2, 3)
  add_phrase(tab, "Two, three")

  correct(tab, 2, 3, "tekau mā rau")
  expect tab.count(css(".word.phrase")) == 0
  tab.click("Check online use")
  expect words(tab, ".word[data-consent=withdrawn]") == "tahi tekau mā rau"
  tab.click("Check classroom use")
  select(tab, 2, 2)
  expect words(tab, ".chosen, .added") == "tekau mā rau wha"
  expect tab.is_visible("Not released for classroom use")
  expect tab.texts(css(".asks strong")) == ["Hēmi"]
  select(tab, 2, 5)
  record_agreement(tab, "Classroom", "Hēmi")
  select(tab, 2, 2)
  expect tab.is_visible("Agreed for classroom use")
}

test "two words that are run together belong to the handouts that had either" {
  set_time_limit(120s)
  tab = open_ten_words(unmarked)
  for (title, first) in [("A", 1), ("B", 3), ("C", 5)] { issue_words(tab, title, first, first + 1) }
  correct(tab, 2, 3, "ruatoru")
  expect statuses([4, 5, 6]) == ["Needs recall", "Needs recall", "In use"]
  expect [2, 1, 3, 4].map(word => listed_by_withdrawing(tab, word).join(""))
    == ["AB", "A", "B", "C"]
}

test "a sample's word loses its agreement when it's reworded, even if it's corrected back" {
  set_time_limit(120s)
  tab = open_tab("/transcripts/2")
  select(tab, 69, 69)
  tab.click("Correct the words")
  expect tab.value("The corrected words") == "kāika."
  tab.click("Cancel")
  for (text, why) in [
    ("kāika.", "The text hasn’t been changed."),
    (" ", "The new text can’t be blank."),
  ] {
    fill_in_correction(tab, text)
    expect tab.is_disabled("Save the correction") and tab.is_visible(why)
    tab.click("Cancel")
  }

  for text in ["kāinga.", "kāika."] {
    correct(tab, 69, 69, text)
    expect words(tab, ".word[data-consent=silent]") == text
    expect tab.texts(css(".asks strong")) == ["Tama Tauira"]
    expect not tab.is_visible("We two should go home")
    expect statuses([2]) == ["In use"]
  }
}

test "a correction needs who made it, and why" {
  tab = open_tab("/transcripts/2")
  select(tab, 69, 69)
  fill_in_correction(tab, "kāinga.")
  expect tab.is_enabled("Save the correction")
  tab.type(each("Who corrected them", "Why"), " ")
  expect tab.is_disabled("Save the correction")
}

test "a correction that would make a copy names the other transcript, and keeps its form" {
  tab = open_ten_words()
  before = tab.stored(:unsent, "archive")
  fill_in_correction(tab, "Kai te hauhake au i kā rīwai.")
  tab.click("Save the correction")
  expect tab.is_visible("That would make this a near copy of “I te māra”, so nothing was changed.")
  expect tab.value("The corrected words") == "Kai te hauhake au i kā rīwai."
    and tab.value("Why") == "Misheard"
  expect tab.stored(:unsent, "archive") == before
}

// Corrects transcript 4 in another tab. If that isn't heard, the tab finds out only as it saves.
fn correct_elsewhere(tab: BrowserTab, word: Int, text: Str, is_heard: Bool) {
  other = open_tab("/", browser: "office")
  other.store(:unsent, "archive", tab.stored(:unsent, "archive"))
  other.visit("/transcripts/4")
  correct(other, word, word, text)
  tab.store(:unsent, "archive", other.stored(:unsent, "archive"), is_heard: is_heard)
}

test "a form that's open while other words are corrected still acts on those that were chosen" {
  set_time_limit(120s)
  (tab, is_heard) = (open_ten_words(unmarked), each(true, false))
  select(tab, 6, 6)
  tab.click("Family withdraws")
  tab.type("Who withdrew them", "Rangi")
  if is_heard {
    correct(open_tab("/transcripts/4"), 2, 2, "e rua")
  } else {
    correct_elsewhere(tab, 2, "e rua", false)
    tab.click("Withdraw these words")
    expect tab.has_text(css(".toasts"), "The words have changed")
    expect tab.count(css(".word[data-consent=withdrawn]")) == 0
  }

  tab.click("Withdraw these words")
  expect words(tab, ".word[data-consent=withdrawn]") == "ono"
}

test "an agreement whose words are corrected while its form is open isn't recorded" {
  set_time_limit(120s)
  tab = open_ten_words(unmarked)
  select(tab, 2, 3)
  keep_whole(tab, "A pair")
  select(tab, 2, 2)
  tab.click("Family agrees")
  tab.click("Include the 1 word that must stay with these")
  tab.click("Classroom")
  tab.type("Who agreed", "Rāwiri")
  correct_elsewhere(tab, each(2, 3), "tekau", each(true, false))
  before = tab.stored(:unsent, "archive")
  for _ in 0..2 { tab.click("Record the agreement") }
  expect tab.has_text(css(".toasts"), "The words have changed")
  expect tab.stored(:unsent, "archive") == before and tab.value("Who agreed") == "Rāwiri"

  tab.click("Cancel")
  expect tab.has_text(css("aside"), "These words have changed")
  expect not tab.is_visible("Family agrees")
  select(tab, 2, 3)
  record_agreement(tab, "Classroom", "Rāwiri")
  expect tab.is_visible("Agreed for classroom use")
}

test "a correction doesn't overwrite one that another tab has just made to its words" {
  set_time_limit(120s)
  (tab, is_heard) = (open_ten_words(unmarked), each(true, false))
  select(tab, 8, 9)
  fill_in_correction(tab, "waru tekau")
  correct_elsewhere(tab, 8, "e waru", is_heard)
  if not is_heard { tab.click("Save the correction") }
  expect tab.has_text(css("dialog"), "The words have changed")
  expect tab.is_disabled("Save the correction") and tab.value("The corrected words") == "waru tekau"
  expect words(tab, ".word").ends_with("whitu e waru iwa")
}

test "a selection, a draft and an address from before a correction keep their own words" {
  set_time_limit(120s)
  tab = open_ten_words(unmarked)
  tab.visit("/transcripts/4?start=6&end=8&edition=0")
  correct_elsewhere(tab, 2, "e rua", each(true, false))
  tab.click("Add to the draft handout")
  expect words(tab, ".chosen") == "ono whitu"
  tab.reload()
  expect words(tab, ".chosen") == "ono whitu"
  tab.visit("/draft")
  expect tab.texts(css("blockquote")) == ["ono whitu"]
}

test "a tab that hasn't heard of a correction keeps what another has drafted since" {
  set_time_limit(120s)
  tab = open_ten_words(unmarked)
  select(tab, 6, 7)
  correct_elsewhere(tab, 2, "e rua", false)
  drafted = `{"extracts":[{"transcript":4,"span":{"start":9,"end":11},"edition":1}]}`
  tab.store(:local, "draft", drafted, is_heard: false)
  tab.click("Add to the draft handout")
  tab.visit("/draft")
  expect tab.texts(css("blockquote")) == ["waru iwa", "ono whitu"]
}

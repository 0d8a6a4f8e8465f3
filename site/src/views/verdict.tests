import test_tabs { css, open_tab }
import ./steps { issue_words, keep_whole, lift_mark, open_ten_words, record_agreement, select }

with test_tabs

test "two words of Mere's story are widened to all of it, and she is the one to ask" {
  tab = open_tab("/transcripts/1")
  tab.click(css(".word", text: "keke,"))
  tab.click(css(".word", text: "pango"))
  expect tab.is_visible("An extract of 18 words")
  expect tab.texts(css(".widened :is(strong, p)"))
    == ["Widened by 14 words", "This is Mere’s story to tell."]
  expect tab.texts(css(".held :is(strong, p)"))
    == ["Not released for classroom use", "No agreement: 18 of 18 words"]
  expect tab.texts(css(".asks strong")) == ["Mere Tauira"]
}

test "an agreed extract says who agreed, and what's printed with it" {
  tab = open_tab("/transcripts/1")
  tab.click("Wash your hands")
  expect tab.texts(css(".cleared :is(strong, p)")) == [
    "Agreed for classroom use",
    "Every word, by Hine Tauira.",
    "For anything more, ask Hine Tauira.",
  ]
  expect tab.texts(css(".acknowledgments p"))
    == ["Shared by Kuia Tauira, with thanks to her whānau.", "The recipe is Mere Tauira’s."]

  tab.click("Check online use")
  expect tab.count(css(".cleared")) == 0
  expect tab.texts(css(".asks :is(strong, q)")) == [
    "Hine Tauira",
    "Tuatahi, horoia ō ringaringa. Tuarua, pokepokea te parāoa. Tuatoru, kuhuna ki te umu.",
  ]
}

test "withdrawn words are counted apart, and no request is offered for them" {
  tab = open_tab("/transcripts/3")
  tab.click("Check publication")
  tab.drag(css("#word-46"), css("#word-50"))
  expect tab.texts(css(".held p")) == ["No agreement: 2 of 5 words", "Withdrawn: 3 of 5 words"]
  expect tab.texts(css(".asks q")) == ["te whaanau.", "Moko: He aihikiriimi"]
  expect tab.count(css(".asks button")) == 1
}

test "a request names the use, and quotes the whole passage with its macrons" {
  tab = open_tab("/transcripts/1")
  tab.click("This is Mere’s story to tell.")
  tab.click("Copy a request to Mere Tauira")
  request = tab.copied() else ""
  expect request.starts_with("Tēnā koe Mere Tauira,") and request.contains("classroom use only")
  expect request.contains(
    "“Nā tōku tuakana, nā Mere. I tētahi rā, i wareware ia ki tana keke, ā, ka pango katoa!”"
  )
}

test "Mere's story waits for Mere, whoever else has agreed" {
  tab = open_tab("/transcripts/1")
  tab.click("Select line 7")
  record_agreement(tab, "Classroom", "Hine Tauira")
  expect tab.is_visible("Not released for classroom use")
  expect tab.texts(css(".asks strong")) == ["Mere Tauira"]
  record_agreement(tab, "Classroom", "Mere Tauira")
  expect tab.is_visible("Agreed for classroom use")
  tab.click("Check take-home use")
  expect tab.is_visible("Not released for take-home use")
  expect tab.texts(css(".asks strong")) == ["Hine Tauira", "Mere Tauira"]
}

test "a keeper who's named later flags a handout, until they agree or the protection is lifted" {
  tab = open_ten_words()
  issue_words(tab, "Counting", 1, 2)
  select(tab, 1, 2)
  status = css(".tracing .badge")
  keep_whole(tab, "A pair", keeper: "Mere")
  expect tab.texts(status) == ["Needs recall"]
  record_agreement(tab, "Online", "Mere")
  expect tab.texts(status) == ["Needs recall"]
  record_agreement(tab, "Classroom", "Mere")
  expect tab.texts(status) == ["In use"]
  expect tab.is_visible("Every word, by Mere.")
  lift_mark(tab, css("ol > li:first-child .head button"))
  expect tab.texts(status) == ["Needs recall"]
  lift_mark(tab, "Lift Kept whole: tahi rua")
  expect tab.texts(status) == ["In use"]
}

test "where passages overlap, each keeper has to agree, and only those who haven't are asked" {
  tab = open_ten_words()
  select(tab, 1, 3)
  keep_whole(tab, "Three", keeper: "Mere")
  select(tab, 3, 4)
  keep_whole(tab, "Two", keeper: "Hēmi")
  tab.click("Select line 1")
  record_agreement(tab, "Classroom", "Mere")
  select(tab, 1, 1)
  expect tab.texts(css(".chosen, .added")) == ["tahi", "rua", "toru", "whā"]
  expect tab.is_visible("Not released for classroom use")
  expect tab.texts(css(".asks :is(strong, q)")) == ["Hēmi", "toru whā"]
  select(tab, 3, 4)
  record_agreement(tab, "Classroom", each("Hēmi", "He\u{304}mi"))
  select(tab, 1, 1)
  expect tab.is_visible("Agreed for classroom use")
}

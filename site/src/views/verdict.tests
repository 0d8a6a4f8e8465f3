import test_tabs { css, open_tab }

with test_tabs

test "two words of Mere's story are widened to all of it, and she is the one to ask" {
  tab = open_tab("/transcripts/1")
  tab.click(css(".word", text: "keke,"))
  tab.click(css(".word", text: "pango"))
  expect tab.is_visible("An extract of 18 words")
  expect tab.texts(css(".widened :is(strong, p)"))
    == ["Widened by 14 words", "This is Mere’s story to tell."]
  expect tab.texts(css(".held :is(strong, p)"))
    == ["Not released for classroom use", "No agreement: 18 of 18 words"]
  expect tab.texts(css(".asks strong")) == ["Mere Tauira"]
}

test "an agreed extract says who agreed, and what's printed with it" {
  tab = open_tab("/transcripts/1")
  tab.click("Wash your hands")
  expect tab.texts(css(".cleared :is(strong, p)")) == [
    "Agreed for classroom use",
    "Every word, by Hine Tauira.",
    "For anything more, ask Hine Tauira.",
  ]
  expect tab.texts(css(".acknowledgments p"))
    == ["Shared by Kuia Tauira, with thanks to her whānau.", "The recipe is Mere Tauira’s."]

  tab.click("Check online use")
  expect tab.count(css(".cleared")) == 0
  expect tab.texts(css(".asks :is(strong, q)")) == [
    "Hine Tauira",
    "Tuatahi, horoia ō ringaringa. Tuarua, pokepokea te parāoa. Tuatoru, kuhuna ki te umu.",
  ]
}

test "withdrawn words are counted apart, and no request is offered for them" {
  tab = open_tab("/transcripts/3")
  tab.click("Check publication")
  tab.drag(css("#word-46"), css("#word-50"))
  expect tab.texts(css(".held p")) == ["No agreement: 2 of 5 words", "Withdrawn: 3 of 5 words"]
  expect tab.texts(css(".asks q")) == ["te whaanau.", "Moko: He aihikiriimi"]
  expect tab.count(css(".asks button")) == 1
}

test "a request names the use, and quotes the whole passage with its macrons" {
  tab = open_tab("/transcripts/1")
  tab.click("This is Mere’s story to tell.")
  tab.click("Copy a request to Mere Tauira")
  request = tab.copied() else ""
  expect request.starts_with("Tēnā koe Mere Tauira,") and request.contains("classroom use only")
  expect request.contains(
    "“Nā tōku tuakana, nā Mere. I tētahi rā, i wareware ia ki tana keke, ā, ka pango katoa!”"
  )
}

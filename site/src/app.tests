import test_tabs { css, open_tab }
import ./views/steps { issue_draft, withdraw, words }

with test_tabs

test "an unknown address leads back to the transcripts" {
  tab = open_tab("/nowhere")
  tab.click("Go to the transcripts")
  expect tab.is_visible("He kapu tī")
}

test "no screen is wider than a phone" {
  tab = open_tab("/handouts/2")
  tab.resize(360, 740)
  tab.click("Start a draft from this")
  for address in [
    "/", "/paste", "/transcripts/1?start=67&end=69", "/phrases", "/draft", "/handouts",
    "/handouts/3",
  ] {
    tab.visit(address)
    expect not tab.overflows_horizontally(css("html"))
  }
}

test "clicking and typing at random breaks nothing" {
  set_time_limit(120s)
  for address in [
    "/", "/transcripts/1?start=44&end=70", "/transcripts/3?start=40&end=55", "/handouts/2",
  ] {
    tab = open_tab(address)
    tab.run_random_steps(60)
    tab.close()
  }
}

test "README.md's example works as it's written" {
  set_time_limit(120s)
  tab = open_tab("/")
  tab.click("He kapu tī")
  for word in ["horoia", "ringaringa."] { tab.click(css(".word", text: word)) }
  for said in ["An extract of 13 words", "Widened by 10 words", "Agreed for classroom use"] {
    expect tab.is_visible(said)
  }

  tab.click("Check online use")
  expect tab.texts(css(".held strong, .asks strong"))
    == ["Not released for online use", "Hine Tauira"]
  expect tab.is_visible("Copy a request to Hine Tauira")
  tab.click("Check classroom use")
  tab.click("Add to the draft handout")
  issue_draft(tab, "Making bread")
  expect tab.texts(css("h1, blockquote, aside .badge")) == [
    "Handout 4",
    "Kuia: … Tuatahi, horoia ō ringaringa. Tuarua, pokepokea te parāoa. Tuatoru, kuhuna ki te umu.",
    "In use",
    "Classroom",
  ]
  expect tab.is_visible("Print") and tab.is_visible("Copy the text")

  tab.click("Transcripts")
  tab.click("He kapu tī")
  for word in ["horoia", "ringaringa."] { tab.click(css(".word", text: word)) }
  withdraw(tab, by: "Hine Tauira")
  expect tab.texts(css("dialog li :is(a, .badge)"))
    == ["Giving instructions", "Needs recall", "Making bread", "Needs recall"]
  tab.click("Done")

  tab.click("Transcripts")
  expect tab.texts(css(".alert a")) == ["Giving instructions", "A trip to town", "Making bread"]
  tab.click("Making bread")
  expect words(tab, "del") == "horoia ō ringaringa." and not tab.is_visible("Print")
  tab.click("Mark as recalled")
  tab.click("Yes, all of them")
  tab.click("Transcripts")
  expect tab.texts(css(".alert a")) == ["Giving instructions", "A trip to town"]
}

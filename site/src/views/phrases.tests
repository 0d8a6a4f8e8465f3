import test_tabs { css, open_tab, wait }
import ./steps { select, withdraw }

with test_tabs

test "a search without macrons finds a phrase, which keeps them and opens in its transcript" {
  tab = open_tab("/phrases")
  expect tab.count(css("tbody a")) == 10
  tab.type(css("input[type=search]"), "pehea")
  wait(1s)
  expect tab.texts(css("tbody :is(a, .badge)"))
    == ["Kei te pēhea koe?", "Classroom", "Take-home", "Online"]
  tab.click("Kei te pēhea koe?")
  expect tab.texts(css(".chosen")) == ["Kei", "te", "pēhea", "koe?"]
}

test "the phrases can be narrowed to those agreed for one use" {
  tab = open_tab("/phrases")
  tab.click("Filter by Agreed for")
  tab.click(css("label", text: "Publication 1"))
  expect tab.texts(css("tbody a")) == ["Kai te aha koe?"]
}

test "a phrase isn't offered if a word that must stay with it is withdrawn" {
  tab = open_tab("/transcripts/1")
  select(tab, 55, 55)
  withdraw(tab)
  tab.visit("/phrases")
  expect tab.texts(css("tbody tr:nth-child(4) :is(a, .badge)"))
    == ["horoia ō ringaringa.", "Not released"]
}

test "a phrase that can't be used alone says so" {
  tab = open_tab("/phrases")
  expect tab.texts(css("tbody td:has(small) a")) == ["horoia ō ringaringa.", "Whakaroko mai:"]
}

import test_tabs { css, open_tab }

with test_tabs

test "the register lists every handout, newest first, with how it stands today" {
  tab = open_tab("/handouts")
  expect tab.texts(css("tbody a"))
    == ["A trip to town", "Giving instructions", "Welcoming a visitor"]
  expect tab.texts(css("tbody .badge")) == ["Needs recall", "In use", "In use"]
  expect tab.texts(css("tbody tr:first-child td"))[..6]
    == ["A trip to town", "3", "Online beginners", "Whaea Tauira", "Online", "19 Oct 2026"]
}

test "the first screen and the bar both say that a handout needs recalling" {
  tab = open_tab("/")
  expect tab.texts(css("nav .badge.danger")) == ["1 to recall"]
  expect tab.texts(css(".alert a")) == ["A trip to town"]
}

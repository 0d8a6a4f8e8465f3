import test_tabs { BrowserTab, css, open_tab }

with test_tabs

const withdrawal =
  "Lift Withdrawn by Ana Tauira: Moko: He aihikiriimi maaku? … koorero ki too maamaa!"

fn lift(tab: BrowserTab, button: Str) {
  tab.click("Marks and history")
  tab.click(button)
  tab.type("Who asked for this, or why", "Ana rang")
  tab.click("Lift the mark")
}

test "the history has the newest mark first, and a withdrawal keeps its list of handouts" {
  tab = open_tab("/transcripts/3")
  tab.click("Marks and history")
  expect tab.texts(css(".head strong")) == [
    "Withdrawn by Ana Tauira",
    "Useful phrase",
    "Useful phrase",
    "Agreed by Ana Tauira",
    "Acknowledgment",
  ]
  expect tab.texts(css(".agreement > :is(p, small)")) == [
    "For classroom use, take-home use and online use. Over a cup of tea",
    "Recorded 14 Sept 2026",
  ]
  expect tab.texts(css(".withdrawal .tracing a")) == ["A trip to town"]
  tab.click("“Kia tere,”")
  expect tab.texts(css(".chosen")) == ["Kia", "tere,"]
}

test "lifting a withdrawal needs a reason, restores its words, and stays on record" {
  tab = open_tab("/transcripts/3")
  tab.click("Marks and history")
  tab.click(withdrawal)
  expect tab.is_disabled("Lift the mark")
  tab.click("Cancel")

  lift(tab, withdrawal)
  expect tab.count(css(".word[data-consent=agreed]")) == 61
  expect tab.has_text(css(".lifted small"), ": Ana rang") and not tab.is_visible(withdrawal)
  expect tab.count(css("nav .badge.danger")) == 0
}

test "lifting an agreement shows the handouts that relied on it" {
  tab = open_tab("/transcripts/2")
  lift(tab, "Lift Agreed by Tama Tauira: Pōua: Mōrena, e te … tāua ki te kāika.")
  expect tab.count(css(".word[data-consent=silent]")) == 70
  expect tab.texts(css(".lifted .tracing :is(a, .badge)"))
    == ["Giving instructions", "Needs recall"]
  tab.click("Giving instructions")
  expect tab.texts(css(".advice strong")) == ["It has words whose agreement no longer stands."]
}

test "a phrase is lifted without a reason" {
  tab = open_tab("/transcripts/3")
  tab.click("Marks and history")
  tab.click("Lift Useful phrase: Kia tere,")
  tab.click("Lift the mark")
  expect tab.texts(css(".word.phrase")) == ["Kei", "hea", "ooku", "huu,"]
}

test "every mark but a phrase needs a reason to be lifted" {
  tab = open_tab("/transcripts/2")
  tab.click("Marks and history")
  for mark in [
    "Kept whole: Whakaroko mai: waiho kā … kia tipu tonu ai.",
    "Acknowledgment: Pōua: Mōrena, e te … tāua ki te kāika.",
    "Agreed by Tama Tauira: Pōua: Mōrena, e te … tāua ki te kāika.",
  ] {
    tab.click("Lift {mark}")
    expect tab.is_disabled("Lift the mark")
    tab.click("Cancel")
  }
}

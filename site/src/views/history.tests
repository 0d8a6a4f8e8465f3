import test_tabs { css, open_tab }
import ../rules/helpers { ten_words }
import ./steps { add_phrase, correct, lift_mark, open_ten_words, select }

with test_tabs

const withdrawal =
  "Lift Withdrawn by Ana Tauira: Moko: He aihikiriimi maaku? … koorero ki too maamaa!"

test "the history has the newest mark first, and a withdrawal keeps its list of handouts" {
  tab = open_tab("/transcripts/3")
  tab.click("Marks and history")
  expect tab.texts(css(".head strong")) == [
    "Withdrawn by Ana Tauira",
    "Useful phrase",
    "Useful phrase",
    "Agreed by Ana Tauira",
    "Acknowledgment",
  ]
  expect tab.texts(css(".agreement > :is(p, small)")) == [
    "For classroom use, take-home use and online use. Over a cup of tea",
    "Recorded 14 Sept 2026",
  ]
  expect tab.texts(css(".withdrawal .tracing a")) == ["A trip to town"]
  tab.click("“Kia tere,”")
  expect tab.texts(css(".chosen")) == ["Kia", "tere,"]
}

test "lifting a withdrawal needs a reason, restores its words, and stays on record" {
  tab = open_tab("/transcripts/3")
  tab.click("Marks and history")
  tab.click(withdrawal)
  expect tab.is_disabled("Lift the mark")
  tab.click("Cancel")

  lift_mark(tab, withdrawal)
  tab.click("Marks and history")
  expect tab.count(css(".word[data-consent=agreed]")) == 61
  expect tab.has_text(css(".lifted small"), ": The family rang") and not tab.is_visible(withdrawal)
  expect tab.count(css("nav .badge.danger")) == 0
}

test "lifting an agreement shows the handouts that relied on it" {
  tab = open_tab("/transcripts/2")
  lift_mark(tab, "Lift Agreed by Tama Tauira: Pōua: Mōrena, e te … tāua ki te kāika.")
  tab.click("Marks and history")
  expect tab.count(css(".word[data-consent=silent]")) == 70
  expect tab.texts(css(".lifted .tracing :is(a, .badge)"))
    == ["Giving instructions", "Needs recall"]
  tab.click("Giving instructions")
  expect tab.texts(css(".advice strong")) == ["It has words whose agreement no longer stands."]
}

test "a phrase is lifted without a reason" {
  tab = open_tab("/transcripts/3")
  tab.click("Marks and history")
  tab.click("Lift Useful phrase: Kia tere,")
  tab.click("Lift the mark")
  expect tab.texts(css(".word.phrase")) == ["Kei", "hea", "ooku", "huu,"]
}

test "every mark but a phrase needs a reason to be lifted" {
  tab = open_tab("/transcripts/2")
  tab.click("Marks and history")
  for mark in [
    "Kept whole: Whakaroko mai: waiho kā … kia tipu tonu ai.",
    "Acknowledgment: Pōua: Mōrena, e te … tāua ki te kāika.",
    "Agreed by Tama Tauira: Pōua: Mōrena, e te … tāua ki te kāika.",
  ] {
    tab.click("Lift {mark}")
    expect tab.is_disabled("Lift the mark")
    tab.click("Cancel")
  }
}

test "the history has each correction, which can't be lifted, and the text as first pasted" {
  set_time_limit(120s)
  tab = open_ten_words()
  select(tab, 2, 3)
  add_phrase(tab, "Two, three")
  correct(tab, 0, 3, "kore tahi e rua toru")
  correct(tab, 5, 5, "Wha")
  tab.reload()
  tab.click("Marks and history")
  expect tab.texts(css("section li :is(strong, p)")) == [
    "Respelled by Moana", "whā → Wha", "Misheard", "Reworded by Moana", "rua → e rua", "Misheard",
  ]
  recorded = tab.texts(css(".agreement > small"))[0]
  expect tab.texts(css("section li small"))
    == List.filled(2, recorded.replace("Recorded", "Corrected"))
  expect tab.count(css("section li button")) == 0
  expect tab.has_text(css(".lifted small"), ": Moana corrected its words. Misheard")
  expect tab.texts(css(".gaps")) == ["It doesn’t cover what was reworded later: “e rua”."]
  tab.click("The text as first pasted")
  expect tab.texts(css(".first")) == [ten_words]
}

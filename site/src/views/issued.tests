import test_tabs { css, open_tab }
import ./steps { acknowledge, keep_whole, lift_mark, select, withdraw, words }

with test_tabs

test "a handout's copy has its words, sources, acknowledgments, phrases and terms" {
  tab = open_tab("/handouts/2")
  tab.click("Copy the text")
  expect tab.copied() == """
    Giving instructions

    Kuia: … Tuatahi, horoia ō ringaringa. Tuarua, pokepokea te parāoa. Tuatoru, kuhuna ki te umu.

    From “He kapu tī”, with Kuia Tauira (an invented sample)
    Shared by Kuia Tauira, with thanks to her whānau.
    The recipe is Mere Tauira’s.

    horoia ō ringaringa. — Wash your hands

    Pōua: … Whakaroko mai: waiho kā mea iti, kia tipu tonu ai.

    From “I te māra”, with Pōua Tauira (an invented sample)
    Shared by Pōua Tauira, in his own dialect.

    Whakaroko mai: — Listen to me

    Handout 2, issued 19 Oct 2026. These words are shared for classroom use only. Please ask before using them in any other way.
    """
}

test "a handout with withdrawn words shows which, and can't be printed or copied" {
  tab = open_tab("/handouts/3")
  expect words(tab, "del")
    == "Moko: He aihikiriimi maaku? Koro: Aae, engari kaua e koorero ki too maamaa!"
  expect tab.texts(css(".advice p")) == [
    "It has words that were withdrawn.",
    "It can’t be printed again. Ask Whaea Tauira to take it down.",
  ]
  expect not tab.is_visible("Print") and not tab.is_visible("Copy the text")
}

test "a classroom handout has just its withdrawn words struck out, and has to be collected" {
  tab = open_tab("/transcripts/1")
  select(tab, 44, 46)
  withdraw(tab)
  tab.visit("/handouts/2")
  expect words(tab, "del") == "horoia ō ringaringa."
  expect tab.texts(css(".advice p")) == [
    "It has words that were withdrawn.",
    "It can’t be printed again. Ask Whaea Tauira to collect the copies.",
  ]
}

test "an address whose handout was never issued says so" {
  expect open_tab("/handouts/4").is_visible("There’s no handout 4")
}

test "the browser's own Print gets a handout that's in use, and no other words" {
  tab = open_tab("/handouts/1")
  tab.set_printing(true)
  expect tab.is_visible(css("blockquote")) and not tab.is_visible(css("aside"))
  tab.visit("/handouts/3")
  expect not tab.is_visible(css("blockquote"))
  tab.visit("/transcripts/1")
  expect not tab.is_visible(css("#word-1"))
  tab.set_printing(false)
  expect tab.is_visible(css("#word-1"))
}

test "marking a handout as recalled clears its warning, and can be taken back" {
  tab = open_tab("/handouts/3")
  tab.click("Mark as recalled")
  tab.click("Cancel")
  expect tab.is_visible("Needs recall")
  tab.click("Mark as recalled")
  tab.click("Yes, all of them")
  expect tab.is_visible("Recalled") and tab.count(css("nav .badge.danger")) == 0
  expect not tab.is_visible("Print")
  tab.click("Copies are still out")
  expect tab.is_visible("Needs recall") and tab.count(css("nav .badge.danger")) == 1
}

test "a source opens its transcript at the quoted words, for the handout's use" {
  tab = open_tab("/handouts/1")
  tab.click("He kapu tī")
  expect tab.is_visible("An extract of 30 words") and tab.is_visible("Agreed for take-home use")
}

test "an address whose words aren't in the transcript selects nothing" {
  tab = open_tab("/transcripts/1?start=99&end=500")
  expect tab.count(css(".word")) == 101 and tab.count(css(".chosen")) == 0
}

test "the sheet gives its number and its terms, so that a stray copy can be traced" {
  tab = open_tab("/handouts/1")
  expect tab.texts(css(".sheet header p, .sheet footer")) == [
    "Tuesday evening class · Whaea Tauira",
    "Handout 1, issued 19 Oct 2026. These words are shared for take-home use only. Please ask before using them in any other way.",
  ]
}

type Change = cut | miscredited | unagreed

// In "He kapu tī", handout 1 has words 0 to 29.
test "a handout that's flagged for any reason can't be printed or copied" {
  change = each(Change.cut, :miscredited, :unagreed)
  tab = open_tab("/handouts/1")
  expect tab.is_visible("Print") and tab.is_visible("Copy the text")
  tab.visit("/transcripts/1")
  select(tab, 29, 30)
  match change {
    :cut => keep_whole(tab, "A question and its answer")
    :miscredited => acknowledge(tab, "Nā Mere")
    :unagreed => lift_mark(tab, "Lift Agreed by Hine Tauira: Kuia: Tēnā koe, e … wai koe i ako?")
  }

  tab.visit("/handouts/1")
  expect tab.is_visible("Needs recall") and tab.count(css(".printable")) == 0
  expect not tab.is_visible("Print") and not tab.is_visible("Copy the text")
}

import test_tabs { css, open_blank_tab, open_tab }
import ./steps { words }

with test_tabs

fn word(position: Int) -> Text { css("#word-{position}") }

test "two clicks select from one word to another, and a third begins again" {
  tab = open_tab("/transcripts/1")
  tab.click(word(5))
  tab.click(word(3))
  expect words(tab, ".chosen") == "e te tau."
  tab.click(word(1))
  expect words(tab, ".chosen") == "Tēnā"
  tab.press("escape")
  expect tab.count(css(".chosen")) == 0
}

test "a drag selects afresh, and stops when it's let go outside the text" {
  tab = open_tab("/transcripts/1")
  tab.click(word(20))
  tab.hover(word(1))
  tab.pointer_down()
  tab.hover(word(2))
  tab.hover(css("h1"))
  tab.pointer_up()
  tab.hover(word(9))
  expect words(tab, ".chosen") == "Tēnā koe,"
}

test "a finger selects with two taps" {
  tab = open_blank_tab()
  tab.add_touch_screen()
  tab.visit("/transcripts/1")
  tab.tap(word(6))
  tab.tap(word(7))
  expect words(tab, ".chosen") == "Kuhu mai,"
}

test "the keys select, and stop at the first word" {
  tab = open_tab("/transcripts/1")
  for key in ["right", "left", "right", "shift+right"] { tab.press_in(css(".script"), key) }
  expect words(tab, ".chosen") == "Tēnā koe,"
}

test "a line's number selects it, and a note selects its passage" {
  tab = open_tab("/transcripts/1")
  tab.click("Select line 8")
  expect words(tab, ".chosen") == "Moko: Māku ngā rīhi e horoi."
  tab.click("How are you?")
  expect words(tab, ".chosen") == "Kei te pēhea koe?"
}

test "the words that widening adds are shown apart from those that were chosen" {
  tab = open_tab("/transcripts/2")
  tab.click("Listen to me")
  expect words(tab, ".chosen") == "Whakaroko mai:"
  expect words(tab, ".added") == "waiho kā mea iti, kia tipu tonu ai."
  expect words(tab, ".opens, .closes") == "Whakaroko ai."
}

test "each word shows how it stands for the use that's being checked" {
  tab = open_tab("/transcripts/3")
  expect tab.count(css(".word[data-consent=agreed]")) == 48
  expect words(tab, ".word[data-consent=withdrawn]")
    == "Moko: He aihikiriimi maaku? Koro: Aae, engari kaua e koorero ki too maamaa!"
  tab.click("Check publication")
  expect tab.count(css(".word[data-consent=silent]")) == 48
}

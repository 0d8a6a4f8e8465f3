import json
import test_tabs { BrowserTab, css, open_blank_tab, open_tab }
import ../rules/archive { Archive }
import ../rules/helpers { before_labels }
import ./steps {
  acknowledge, add_phrase, add_to_draft, add_transcript, back_up, correct, name_draft,
  record_agreement, restore, select, withdraw, words,
}

with test_tabs

// The last release where only a newline ended a line wrote this. Its handout has Moko's question,
// which follows a U+2028, under Kuia's label.
const before_line_ends: [u8] = embed "../rules/golden/before-line-ends.json"

const three_lines = "Pōua: tahi rua toru\nwhā rima: ono\nTe Rina: whitu waru"

fn expect_in_use(tab: BrowserTab, extracts: [Text]) {
  expect tab.texts(css("blockquote")) == extracts and tab.is_visible("In use")
}

// Issues the draft, which has to read the same in its preview and on record.
fn issue_as(tab: BrowserTab, extracts: [Text]) {
  name_draft(tab, "Kōrero")
  expect tab.texts(css("blockquote")) == extracts
  tab.click("Issue and record")
  expect_in_use(tab, extracts)
}

fn copied_paragraphs(tab: BrowserTab) -> List<Text> {
  tab.click("Copy the text")
  (tab.copied() else "").split_text("\n\n").list().map(paragraph => "{paragraph}")
}

// Opens transcript 4, which has the three lines, agreed from the word at `first` on.
fn open_three_lines(first: Int = 0) -> BrowserTab {
  tab = open_blank_tab()
  add_transcript(tab, three_lines)
  select(tab, first, 10)
  record_agreement(tab, "Classroom", "Rāwiri")
  tab.visit("/transcripts/4")
  tab
}

test "an extract from further along a line has its label and dots, and nothing else changes" {
  tab = open_tab("/transcripts/1")
  add_to_draft(tab, 17, 20)
  expect tab.is_visible("An extract of 4 words")
  expect words(tab, ".chosen") == "Kei te pēhea koe?"
  issue_as(tab, ["Moko: … Kei te pēhea koe?"])
  expect tab.texts(css(".sheet :is(dt, dd)")) == ["Kei te pēhea koe?", "How are you?"]
  paragraphs = copied_paragraphs(tab)
  expect paragraphs[1] == "Moko: … Kei te pēhea koe?"
  expect paragraphs[3] == "Kei te pēhea koe? — How are you?"
  tab.set_printing(true)
  expect tab.texts(css("blockquote")) == ["Moko: … Kei te pēhea koe?"]
}

test "an extract from just after the label reads as the whole line does" {
  tab = open_tab("/transcripts/1")
  add_to_draft(tab, each(84, 85), 89)
  issue_as(tab, ["Moko: Māku ngā rīhi e horoi."])
  expect copied_paragraphs(tab)[1] == "Moko: Māku ngā rīhi e horoi."
}

test "an extract that runs on to the next line has a speaker on both" {
  tab = open_tab("/transcripts/1")
  add_to_draft(tab, 26, 32)
  issue_as(tab, ["Kuia: … He kapu tī māu? Moko: Āe, koa."])
  expect copied_paragraphs(tab)[1] == "Kuia: … He kapu tī māu?\nMoko: Āe, koa."
}

test "the label goes in front of the widened extract" {
  tab = open_tab("/transcripts/1")
  add_to_draft(tab, 48, 48)
  expect tab.is_visible("An extract of 13 words")
  issue_as(tab, [
    "Kuia: … Tuatahi, horoia ō ringaringa. Tuarua, pokepokea te parāoa. Tuatoru, kuhuna ki te umu.",
  ])
}

test "each extract has its own line's label or none, after a reload and a restore too" {
  set_time_limit(120s)
  extracts: List<Text> = ["Pōua: tahi", "Pōua: … toru", "ono", "waru"]
  tab = open_three_lines()
  for word in [1, 3, 6, 10] { add_to_draft(tab, word, word) }
  issue_as(tab, extracts)
  tab.reload()
  expect_in_use(tab, extracts)

  other = open_tab("/", browser: "laptop")
  restore(other, back_up(tab))
  other.visit("/handouts/4")
  expect_in_use(other, extracts)
}

test "a handout from before there were labels gains none, but one that's started from it does" {
  tab = open_tab("/")
  tab.store(:unsent, "archive", before_labels.utf8_lossy())
  tab.visit("/handouts/1")
  expect_in_use(tab, ["toru"])
  tab.click("Start a draft from this")
  issue_as(tab, ["Pōua: … toru"])
  tab.visit("/handouts/1")
  expect_in_use(tab, ["toru"])
}

test "an extract whose label isn't agreed goes out without it, and doesn't gain it later" {
  tab = open_three_lines(first: 1)
  add_to_draft(tab, 3, 3)
  issue_as(tab, ["toru"])
  expect copied_paragraphs(tab)[1] == "toru"
  tab.visit("/transcripts/4")
  select(tab, 0, 0)
  record_agreement(tab, "Classroom", "Rāwiri")
  tab.visit("/handouts/4")
  expect_in_use(tab, ["toru"])
}

// In "He kapu tī", handout 2 has the label of line 5, which is word 37.
test "withdrawing a label lists its handout, strikes it out there, and takes it off a draft" {
  teacher = open_tab("/handouts/2")
  teacher.click("Start a draft from this")
  expect teacher.texts(css("blockquote"))[0].starts_with("Kuia: … Tuatahi,")

  office = open_tab("/transcripts/1")
  select(office, 37, 37)
  withdraw(office)
  expect office.texts(css("dialog :is(li a, .badge)")) == ["Giving instructions", "Needs recall"]
  office.visit("/handouts/2")
  expect office.texts(css("del")) == ["Kuia: …"] and not office.is_visible("Print")
  expect teacher.texts(css("blockquote"))[0].starts_with("Tuatahi,")
}

test "a handout keeps the label that it printed when that's corrected, and needs recall" {
  tab = open_three_lines()
  add_to_draft(tab, 3, 3)
  issue_as(tab, ["Pōua: … toru"])
  tab.visit("/transcripts/4")
  correct(tab, 0, 0, "Poua:")
  tab.visit("/handouts/4")
  expect tab.texts(css("blockquote")) == ["Pōua: … toru"] and tab.is_visible("Needs recall")
  tab.click("Start a draft from this")
  issue_as(tab, ["Poua: … toru"])
}

test "the panel says that a label's acknowledgment is printed, and it is" {
  tab = open_three_lines()
  select(tab, 0, 1)
  acknowledge(tab, "Nā Pōua")
  tab.visit("/transcripts/4")
  add_to_draft(tab, 3, 3)
  expect tab.texts(css(".acknowledgments p")) == ["Nā Pōua"]
  issue_as(tab, ["Pōua: … toru"])
  expect tab.texts(css(".acknowledgment")) == ["Nā Pōua"]
}

test "a word processor's line break ends a line, and is kept as it was pasted" {
  set_time_limit(120s)
  line_end = each("\u{2028}", "\u{b}", "\u{2029}", "\u{85}", "\u{c}")
  text = "Kuia: Kei te pai.{line_end}Moko: Kei te aha koe?"
  tab = open_tab("/")
  add_transcript(tab, text)
  expect tab.texts(css(".line-number")) == ["1", "2"]
  select(tab, 0, 8)
  record_agreement(tab, "Classroom", "Rāwiri")
  add_to_draft(tab, 5, 8)
  issue_as(tab, ["Moko: Kei te aha koe?"])
  one_line = tab.bounding_box(css("blockquote")).height

  tab.visit("/transcripts/4")
  add_to_draft(tab, 0, 8)
  issue_as(tab, ["Kuia: Kei te pai. Moko: Kei te aha koe?"])
  expect (tab.bounding_box(css("blockquote")).height / one_line).round() == 2.0
  expect copied_paragraphs(tab)[1] == "Kuia: Kei te pai.\nMoko: Kei te aha koe?"

  backup = json.decode<Archive>(back_up(tab).utf8_lossy())
  expect backup.transcripts[4].words.join("") == text
  expect backup.handouts.last()?.quotes.first()?.words.join("") == text
}

test "a handout that was issued under another line's label keeps it, and needs recall" {
  tab = open_tab("/")
  tab.store(:unsent, "archive", before_line_ends.utf8_lossy())
  tab.visit("/handouts/1")
  expect tab.is_visible("Needs recall") and not tab.is_visible("Print")
  expect tab.texts(css("blockquote, .advice strong"))
    == ["Kuia: … Kei te aha koe?", "It has a speaker’s label from another line."]
  tab.click("Start a draft from this")
  issue_as(tab, ["Moko: Kei te aha koe?"])
}

test "such a break is a newline in a glossary, a phrase, a request and the history too" {
  set_time_limit(120s)
  tab = open_tab("/")
  add_transcript(tab, "tahi\u{85}rua\u{b}toru")
  correct(tab, 0, 1, "Tahi\u{85}Rua")
  select(tab, 0, 2)
  tab.click("Copy a request to Rāwiri")
  expect tab.copied()?.contains("“Tahi\nRua\ntoru”") == true
  record_agreement(tab, "Classroom", "Rāwiri")
  add_phrase(tab, "One, two, three")
  tab.click("Add to the draft handout")
  tab.click("Marks and history")
  tab.click("The text as first pasted")
  expect tab.texts(css(".change, .first")) == ["tahi rua → Tahi Rua", "tahi rua toru"]
  tab.visit("/draft")
  expect tab.texts(css("dt")) == ["Tahi Rua toru"]
  tab.visit("/phrases")
  expect tab.texts(css("tbody a")).has("Tahi Rua toru")
}

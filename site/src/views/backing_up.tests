import test_tabs { BrowserTab, css, open_blank_tab, open_tab, role }
import ../rules/helpers { line }
import ./steps {
  add_agreed_transcript, add_phrase, add_to_draft, add_transcript, back_up, change_detail,
  choose_file, correct, delete_transcript, issue_draft, issue_words, keep_whole, leave_free,
  open_ten_words, record_agreement, restore, select, withdraw, withdraw_and_delete, words,
}

with test_tabs

const greeting = "Tēnā koe, e te w'ānau"

test "a backup carries the words and the wishes to another computer" {
  first = open_tab("/")
  add_agreed_transcript(first, greeting)
  second = open_tab("/", browser: "laptop")
  restore(second, back_up(first))
  second.click("Te w'are")
  expect words(second, ".word[data-consent=agreed]") == greeting
}

test "a backup from before a withdrawal can't bring its words back" {
  tab = open_tab("/")
  add_agreed_transcript(tab, greeting)
  backup = back_up(tab)
  tab.click("Te w'are")
  tab.click("Select line 1")
  withdraw(tab)
  restore(tab, backup)
  expect tab.has_text(css(".toasts"), "Nothing was changed.")
  tab.click("Te w'are")
  expect tab.count(css(".word[data-consent=withdrawn]")) == 5
}

test "a file that isn't a backup changes nothing" {
  tab = open_tab("/")
  choose_file(tab, "Kia ora".bytes)
  expect tab.has_text(css(".toasts"), "That file isn’t a backup")
  expect tab.count(css(".shelf > li")) == 3
}

test "removing the samples keeps a real handout, and the sample that it quotes" {
  tab = open_tab("/transcripts/2")
  tab.click("Listen to me")
  tab.click("Add to the draft handout")
  add_agreed_transcript(tab, greeting)
  tab.click("Add to the draft handout")
  issue_draft(tab, "Mine")
  tab.visit("/")
  tab.click("Remove the samples")
  tab.click(role(:button, "Remove"))
  expect tab.texts(css(".shelf h2")) == ["I te māra", "Te w'are"]
  tab.visit("/handouts")
  expect tab.texts(css("tbody a")) == ["Mine"]
}

test "with the samples gone, each screen says that it's empty" {
  tab = open_tab("/handouts/1")
  tab.click("Start a draft from this")
  tab.visit("/")
  tab.click("Remove the samples")
  tab.click(role(:button, "Remove"))
  for address in ["/", "/phrases", "/draft", "/handouts"] {
    tab.visit(address)
    expect tab.is_visible(css(".empty"))
  }
}

test "a handout whose record couldn't be saved can't be printed" {
  tab = open_tab("/handouts/1")
  tab.click("Start a draft from this")
  tab.set_storage_full(true)
  tab.click("Issue and record")
  expect tab.is_visible("Handout 4") and tab.is_visible("Download a backup now")
  expect not tab.is_visible("Print") and tab.count(css(".printable")) == 0
}

test "saved data that can't be read is reported, and can be rescued" {
  tab = open_tab("/")
  tab.store(:unsent, "archive", "half an archive")
  tab.reload()
  tab.click("Download what was saved")
  expect tab.downloads().map(file => file.text()) == ["half an archive"]
}

test "saved data that can't be read can still be rescued after something new is saved" {
  tab = open_tab("/")
  tab.store(:unsent, "archive", "half an archive")
  tab.reload()
  tab.click("Remove the samples")
  tab.click(role(:button, "Remove"))
  if each(true, false) { tab.reload() }
  tab.click("Download what couldn’t be read")
  expect tab.downloads().map(file => file.text()) == ["half an archive"]
}

test "a backup is checked against a withdrawal that this tab hasn't heard of" {
  tab = open_tab("/")
  add_agreed_transcript(tab, greeting)
  backup = back_up(tab)
  office = open_tab("/", browser: "office")
  office.store(:unsent, "archive", tab.stored(:unsent, "archive"))
  office.click("Te w'are")
  office.click("Select line 1")
  withdraw(office)

  choose_file(tab, backup)
  tab.store(:unsent, "archive", office.stored(:unsent, "archive"), is_heard: false)
  tab.click(role(:button, "Restore"))
  expect tab.has_text(css(".toasts"), "Nothing was changed.")
  expect tab.stored(:unsent, "archive") == office.stored(:unsent, "archive")
}

test "a withdrawal that couldn't be saved is saved with the next change" {
  tab = open_tab("/")
  add_agreed_transcript(tab, greeting)
  tab.set_storage_full(true)
  withdraw(tab)
  tab.click("Done")
  expect tab.is_visible("Download a backup now")
  tab.set_storage_full(false)
  record_agreement(tab, "Online", "Rāwiri")
  expect not tab.is_visible("Download a backup now")
  tab.reload()
  expect tab.count(css(".word[data-consent=withdrawn]")) == 5
}

test "a withdrawal that couldn't be saved isn't silently lost when another tab saves" {
  tab = open_tab("/")
  add_agreed_transcript(tab, greeting)
  other = open_tab("/transcripts/4")
  tab.set_storage_full(true)
  withdraw(tab)
  tab.click("Done")
  tab.set_storage_full(false)
  other.click("Select line 1")
  record_agreement(other, "Online", "Rāwiri")
  expect tab.count(css(".word[data-consent=withdrawn]")) == 5
  expect tab.is_visible("Download a backup now")
}

test "deleting a withdrawn transcript doesn't let an old backup bring its words back" {
  tab = open_tab("/")
  add_agreed_transcript(tab, greeting)
  backup = back_up(tab)
  tab.click("Te w'are")
  tab.click("Select line 1")
  withdraw(tab)
  tab.click("Done")
  delete_transcript(tab)
  restore(tab, backup)
  expect tab.count(css(".shelf > li")) == 3
  expect tab.has_text(css(".toasts"), "Nothing was changed.")
}

// A draft points at words by their place, where a backup may have other words.
test "restoring a backup empties the draft" {
  tab = open_tab("/handouts/1")
  tab.click("Start a draft from this")
  choose_file(tab, back_up(tab))
  expect tab.count(css("nav .badge.primary")) == 1
  tab.click(role(:button, "Restore"))
  expect tab.count(css("nav .badge.primary")) == 0
}

test "every way of writing a long vowel reaches the paper and the clipboard, through a backup" {
  spellings = "Māori Ma\u{304}ori Maaori Mäori ŌTĀKOU w'ānau ‘aere ʻōku Ḵāi"
  first = open_blank_tab()
  add_agreed_transcript(first, spellings)
  add_phrase(first, "Spellings")
  first.click("Add to the draft handout")
  issue_draft(first, "Kupu")

  second = open_tab("/", browser: "laptop")
  restore(second, back_up(first))
  second.visit("/handouts/4")
  expect second.texts(css(".sheet :is(blockquote, dt)")) == [spellings, spellings]
  second.click("Copy the text")
  lines = (second.copied() else "").lines()
  expect lines.has(spellings) and lines.has("{spellings} — Spellings")
}

test "an old backup doesn't bring back a speaker's earlier name unasked" {
  tab = open_tab("/")
  add_agreed_transcript(tab, greeting)
  issue_words(tab, "Mine", 0, 4)
  backup = back_up(tab)
  tab.click("Te w'are")
  change_detail(tab, "Speaker", "A kuia")
  restore(tab, backup)
  expect tab.texts(css("nav .badge.danger")) == ["2 to recall"]
  expect tab.has_text(css("dialog"), "“Te w'are”: the speaker goes from “A kuia” to “Kui Tauira”.")
  tab.click("Cancel")
  expect tab.has_text(css(".shelf"), "A kuia")
}

test "an old backup doesn't take a handout off the list to recall unasked" {
  tab = open_tab("/")
  add_agreed_transcript(tab, greeting)
  issue_words(tab, "Mine", 0, 4)
  select(tab, 0, 4)
  withdraw(tab)
  tab.click("Done")
  tab.visit("/handouts/4")
  tab.click("Mark as recalled")
  tab.click("Yes, all of them")
  backup = back_up(tab)
  tab.visit("/handouts/4")
  tab.click("Copies are still out")
  restore(tab, backup)
  expect tab.texts(css("nav .badge.danger")) == ["2 to recall"]
  expect tab.has_text(css("dialog"), "Handout 4 will be marked as recalled.")
}

test "an old backup doesn't bring back a deleted transcript, without its protections, unasked" {
  tab = open_tab("/")
  add_agreed_transcript(tab, greeting)
  backup = back_up(tab)
  tab.click("Te w'are")
  tab.click("Select line 1")
  keep_whole(tab, "One greeting")
  delete_transcript(tab)
  restore(tab, backup)
  expect tab.count(css(".shelf > li")) == 3
  expect tab.has_text(css("dialog"), "“Te w'are” seems to have been deleted here.")
}

test "a later backup brings its new details, once someone says that they're right" {
  office = open_tab("/")
  add_agreed_transcript(office, greeting)
  laptop = open_tab("/", browser: "laptop")
  laptop.store(:unsent, "archive", office.stored(:unsent, "archive"))
  change_detail(office, "Who speaks for the family", "Huia")
  restore(laptop, back_up(office))
  expect laptop.has_text(css("dialog"), "the family’s contact goes from “Rāwiri” to “Huia”.")
  laptop.click("Yes, restore it")
  laptop.click("Te w'are")
  expect laptop.texts(css(".contact strong")) == ["Huia"]
}

fn is_restored(tab: BrowserTab, backup: [u8]) -> Bool {
  said = restore(tab, backup)
  expect said.contains("The backup is restored.") != said.contains("Nothing was changed.")
  said.contains("The backup is restored.")
}

test "a backup that lacks a correction is refused, and one that adds it is restored" {
  set_time_limit(120s)
  tab = open_ten_words()
  first = back_up(tab)
  tab.click("Te w'are")
  correct(tab, 2, 2, "e rua")
  second = back_up(tab)
  expect not is_restored(tab, first)

  laptop = open_tab("/", browser: "laptop")
  expect is_restored(laptop, first) and is_restored(laptop, second)
  laptop.visit("/transcripts/4")
  laptop.click("Marks and history")
  expect laptop.texts(css(".change")) == ["rua → e rua"]

  tab.visit("/transcripts/4")
  select(tab, 7, 7)
  withdraw(tab)
  tab.click("Done")
  delete_transcript(tab)
  expect not is_restored(tab, first) and not is_restored(tab, second)
}

test "a restore that there's no room for changes nothing, and keeps the draft" {
  set_time_limit(120s)
  laptop = open_blank_tab(browser: "laptop")
  add_transcript(laptop, line)
  tab = open_tab("/handouts/1")
  tab.click("Start a draft from this")
  leave_free(tab, 1999)
  expect restore(tab, back_up(laptop))
    .contains("This browser’s storage has no room for that backup. Nothing was changed.")
  expect tab.count(css(".shelf > li")) == 3
  tab.visit("/draft")
  expect tab.value("Title") == "Welcoming a visitor"
}

test "a backup carries a withdrawal that came back, a correction and a label, byte for byte" {
  set_time_limit(120s)
  tab = open_blank_tab()
  add_transcript(tab, line)
  withdraw_and_delete(tab, 6, 6, "Hine")
  add_transcript(tab, line)
  correct(tab, 4, 4, "e whā")
  select(tab, 0, 3)
  record_agreement(tab, "Classroom", "Rāwiri")
  add_to_draft(tab, 2, 3)
  issue_draft(tab, "Counting")
  backup = back_up(tab)

  laptop = open_blank_tab(browser: "laptop")
  restore(laptop, backup)
  laptop.click("Te w'are")
  expect words(laptop, ".word[data-consent=withdrawn]") == "ono"
  laptop.visit("/handouts/4")
  expect laptop.texts(css("blockquote")) == ["Kuia: … rua toru"] and laptop.is_visible("In use")
  expect back_up(laptop) == backup
}

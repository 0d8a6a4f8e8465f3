import test_tabs { css, open_tab }
import ./steps { add_transcript, fill_in_transcript, open_ten_words, select }

with test_tabs

test "a pasted transcript keeps its spelling through a reload, and starts with nothing agreed" {
  tab = open_tab("/paste")
  fill_in_transcript(tab, "Kui: ‘Aere mai, e te w'ānau.\n\nMa\u{304}ori <b>Maaori</b>")
  tab.type("Acknowledgment for every extract (optional)", "Nā Kui")
  tab.click("Save the transcript")
  tab.reload()
  expect tab.texts(css(".line p")) == ["Kui: ‘Aere mai, e te w'ānau.", "Ma\u{304}ori <b>Maaori</b>"]
  expect tab.count(css(".word[data-consent=silent]")) == 8
  select(tab, 7, 7)
  expect tab.texts(css(".asks strong, .acknowledgments p")) == ["Rāwiri", "Nā Kui"]
}

test "a half-filled form can't be saved, and is still there after a look elsewhere" {
  tab = open_tab("/paste")
  fill_in_transcript(tab, " \u{a0}\n")
  expect tab.is_disabled("Save the transcript")
  tab.type("Transcript", "Kia ora")
  tab.type("Who speaks for the family", " ")
  expect tab.is_disabled("Save the transcript")
  tab.click("Transcripts")
  tab.click("Add a transcript")
  expect tab.value("Transcript") == "Kia ora"
}

test "pasting the same words again leads to the first copy" {
  tab = open_tab("/")
  for _ in 0..2 { add_transcript(tab, "Kia ora koutou") }

  tab.click("Open it")
  expect tab.address().ends_with("/transcripts/4")
}

test "a near copy is refused with the first one's title, and stays in the form" {
  tab = open_ten_words()
  tab.visit("/paste")
  for text in [
    "Kore tahi rua toru wha rima ono whitu waru iwa.",
    "kore tahi rua toru whā rima ono whitu tekau rau",
  ] {
    fill_in_transcript(tab, text)
    tab.type("Title", "A second copy")
    tab.click("Save the transcript")
    expect tab.has_text(css("main"), "“Te w'are”") and tab.value("Transcript") == text
  }

  // This shares just half of its runs.
  tab.type("Transcript", "kore tahi rua toru whā rima ono mano tekau rau")
  tab.click("Save the transcript")
  expect tab.address().ends_with("/transcripts/5")
}

test "the acknowledgment on the form goes with the first word, and with the last" {
  tab = open_tab("/paste")
  fill_in_transcript(tab, "Kia ora koutou")
  tab.type("Acknowledgment for every extract (optional)", "Nā Kui")
  tab.click("Save the transcript")
  for word in [0, 2] {
    select(tab, word, word)
    expect tab.texts(css(".acknowledgments p")) == ["Nā Kui"]
  }
}

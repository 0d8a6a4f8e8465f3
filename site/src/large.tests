// An archive of a realistic size: ten interviews of about an hour, each heavily marked.
import json
import test_tabs { BrowserTab, css, open_tab }
import ./rules/archive { Archive }
import ./rules/handout { extract_from }
import ./rules/helpers { account, extract, issue, phrased_archive, span, today, whole, yes }
import ./rules/transcript { Details, Transcript }
import ./views/steps { correct, keep_whole, select, withdraw }

const words_each = 8000

fn interview(number: Int) -> Transcript {
  // The number is in every run of five words, so no interview is a near copy of another.
  line = "Kuia: Kei te haere {number} ngā tamariki ki te {number} i tēnei rā, ā, {number} kai tātou i reira {number}.\n"
  details = Details { title: "Interview {number}", speaker: "Kuia", contact: "Hine" }
  Transcript.from_text(details, line.repeat(words_each / 20)) else panic("it has text")
}

fn large_archive() -> Archive {
  var archive = Archive()
  for number in 1..=10 {
    id = archive.add_transcript(interview(number), today)
    for start in 0..words_each by 40 {
      archive.add_mark(extract(start + 1, start + 4, transcript: id), :phrase("Coming"), today)
    }

    for start in 0..words_each by 400 {
      archive.add_mark(extract(start, start + 300, transcript: id), yes([:classroom]), today)
      archive.add_mark(extract(start + 20, start + 60, transcript: id), whole(), today)
      issue(edit archive, [extract(start, start + 100, transcript: id)])
    }
  }

  archive
}

test "a withdrawal is traced through 80,000 words and 200 handouts" with test_tabs {
  set_time_limit(120s)
  tab = open_tab("/")
  tab.store(:unsent, "archive", json.encode(large_archive()))
  tab.reload()
  expect tab.texts(css(".card:last-child .share"))[0] == "75% agreed"
  tab.click("Interview 10")
  select(tab, 7299, 7600)
  withdraw(tab)
  expect tab.texts(css("dialog li small")) == ["No. 199 · Classroom ·", "No. 200 · Classroom ·"]
}

test "it's still traced once 40 corrections have moved the words" with test_tabs {
  set_time_limit(3m)
  var archive = large_archive()
  for line in reverse 0..39 {
    word = extract_from(10, archive.transcripts[10], span(line * 100 + 2, line * 100 + 3))
    archive.correct(word, "e te", account)
  }

  tab = open_tab("/")
  tab.store(:unsent, "archive", json.encode(archive))
  tab.visit("/transcripts/10")
  correct(tab, 7338, 7339, "tahi")
  select(tab, 7338, 7638)
  withdraw(tab)
  expect tab.texts(css("dialog li small")) == ["No. 199 · Classroom ·", "No. 200 · Classroom ·"]
}

fn expect_whole_phrases(tab: BrowserTab, uses: Str) {
  tab.click("Phrases")
  rows = tab.count(css("tbody tr"))
  expect rows > 0
    and tab.texts(css("tbody small")) == List.filled(rows, "Only with its whole passage")
  expect tab.texts(css("tbody .badge")).join(" ") == List.filled(rows, uses).join(" ")
}

test "the phrases of a long interview that's kept whole are listed" with test_tabs {
  set_time_limit(120s)
  tab = open_tab("/")
  tab.store(:unsent, "archive", json.encode(phrased_archive()))
  tab.visit("/transcripts/1")

  // This also moves the test to Chromium. The simulated browser takes minutes to select so much.
  expect not tab.overflows_horizontally(css("html"))
  tab.click("More")
  tab.click("Select all the words")
  keep_whole(tab, "One story")
  expect_whole_phrases(tab, "Classroom Take-home Online Publication")

  tab.visit("/transcripts/1?start=11999&end=12000")
  withdraw(tab, uses: [:online])
  tab.click("Done")
  expect_whole_phrases(tab, "Classroom Take-home Publication")
}

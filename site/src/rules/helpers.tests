import time { Date }
import ./archive { Archive }
import ./backups { restore, rewrites_by }
import ./correction { Account, correction_of }
import ./handout { Draft, Extract, extract_from }
import ./marks { Kind, Lifting, Protection, Use, Wish }
import ./span { Span }
import ./transcript { Details, Transcript }

pub const today = Date { year: 2027, month: 1, day: 8 }

pub const account = Account { date: today, by: "Moana", reason: "Misheard" }

pub const lifting = Lifting { date: today, reason: "The family asked" }

// Each word names its own position.
pub const ten_words = "kore tahi rua toru whā rima ono whitu waru iwa"

// These differ only in a macron on word 4, so a respelling turns either into the other.
pub const line = "Kuia: tahi rua toru whā rima ono"
pub const slip = "Kuia: tahi rua toru wha rima ono"

// The last release that printed no labels wrote this. Its handout has "toru", which is the last
// word of a line that has a label.
pub const before_labels: [u8] = embed "golden/before-labels.json"

pub fn span(start: Size, end: Size) -> Span { Span { start, end } }

pub fn pasted(text: Str) -> Transcript {
  details = Details { title: "Counting", speaker: "Kuia", contact: "Hine" }
  Transcript.from_text(details, text) else panic("the text isn't empty")
}

pub fn reword(edit transcript: Transcript, start: Size, end: Size, text: Str) {
  transcript.correct(correction_of(transcript.words, span(start, end), text, account))
}

pub fn counting() -> Transcript { pasted(ten_words) }

pub fn yes(uses: List<Use>) -> Kind { :agreement(Wish { uses, by: "Hine", note: "" }) }

pub fn no(uses: List<Use>) -> Kind { :withdrawal(Wish { uses, by: "Rangi", note: "" }) }

pub fn whole(keeper: Str = "") -> Kind { :whole(Protection { reason: "A story", keeper }) }

pub fn extract(start: Size, end: Size, transcript: Int = 1) -> Extract {
  Extract { transcript, span: span(start, end) }
}

// Transcript 1 counts, and transcript 2 has colors. Both are agreed for the classroom and online.
pub fn agreed_archive() -> Archive {
  details = Details { title: "Colors", speaker: "Koro", contact: "Wiremu" }
  colors = Transcript.from_text(details, "mā whero kākāriki pango kōwhai") else panic("it has text")
  var archive = Archive()
  for transcript in [counting(), colors] {
    id = archive.add_transcript(transcript, today)
    everything = Extract { transcript: id, span: transcript.all() }
    archive.add_mark(everything, yes([:classroom, :online]), today)
  }

  archive
}

// Its labels are words 0 and 5, and its last line has none.
pub const dialogue = "Kuia: tahi rua toru whā\nMoko: ono whitu waru\niwa tekau"

// Transcript 1 has the dialogue, and is agreed for the classroom from the word at `first` on.
pub fn dialogue_archive(first: Size = 0) -> Archive {
  var archive = Archive()
  _ = archive.add_transcript(pasted(dialogue), today)
  archive.add_mark(extract(first, 11), yes([:classroom]), today)
  archive
}

// These words of transcript 1, as it reads now.
pub fn chosen(archive: Archive, start: Size, end: Size) -> Extract {
  extract_from(1, archive.transcripts[1], span(start, end))
}

pub fn correct(edit archive: Archive, start: Size, end: Size, text: Str) {
  archive.correct(chosen(archive, start, end), text, account)
}

pub fn issue(edit archive: Archive, extracts: List<Extract>, use: Use = :classroom) {
  _ = archive.issue(Draft { use, extracts }, today)
}

// Restores a backup as someone would who said yes to every question.
pub fn restore_anyway(edit archive: Archive, backup: Archive) -> Bool {
  restore(edit archive, backup, rewrites_by(backup, archive))
}

// Pastes a text, and returns the passages that come back withdrawn.
pub fn withdrawn_words(edit archive: Archive, text: Str) -> Text {
  id = archive.add_transcript(pasted(text), today)
  transcript = archive.transcripts[id]
  transcript.marks.map(mark => transcript.text_of(mark.span)).join("| ").trim()
}

// Transcript 1 has 12,000 words, which are agreed for every use, and 500 phrases.
pub fn phrased_archive() -> Archive {
  var archive = Archive()
  lines = List.filled_by(1000, at => "Kuia: Kei te haere ngā tamariki ki te kura i tēnei {at}.")
  _ = archive.add_transcript(pasted(lines.join("\n")), today)
  archive.add_mark(extract(0, 12_000), yes(Use.all), today)
  for start in 1..12_000 by 24 {
    archive.add_mark(extract(start, start + 3), :phrase("Going"), today)
  }

  archive
}

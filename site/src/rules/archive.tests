import random
import ./handout { Gloss, Label }
import ./helpers {
  account, agreed_archive, chosen, correct, counting, dialogue_archive, extract, issue, no, pasted,
  today, whole, yes,
}

test "a handout has the widened extract, with its acknowledgments and whole phrases" {
  var archive = agreed_archive()
  archive.add_mark(extract(2, 6), whole(), today)
  archive.add_mark(extract(0, 3), :acknowledgment("With thanks"), today)
  archive.add_mark(extract(6, 9), :acknowledgment("Not this one"), today)
  archive.add_mark(extract(4, 5), :phrase("four"), today)
  archive.add_mark(extract(5, 7), :phrase("five, six"), today)
  issue(edit archive, [extract(3, 4)])

  quote = archive.handouts[0].quotes[0]
  expect quote.words.join("") == "rua toru whā rima "
  expect quote.acknowledgments == ["With thanks"]
  expect quote.glossary == [Gloss { phrase: "whā ", meaning: "four" }]
}

test "the words that widening brings in need agreement too" {
  var archive = agreed_archive()
  archive.add_mark(extract(2, 6), whole(), today)
  archive.add_mark(extract(5, 6), no([:classroom]), today)
  expect issue(edit archive, [extract(0, 1), extract(2, 3)]) fails Refusal.not_agreed
  expect archive.handouts.is_empty()
}

test "an empty draft, or one whose words aren't here, isn't issued" {
  var archive = agreed_archive()
  expect issue(edit archive, []) fails Refusal.no_extracts
  expect issue(edit archive, [extract(9, 11)]) fails Refusal.not_agreed
  expect issue(edit archive, [extract(0, 1, transcript: 3)]) fails Refusal.not_agreed
}

test "a passage is traced to the handouts that share a word with it, and no others" {
  var archive = agreed_archive()
  issue(edit archive, [extract(0, 3)])
  issue(edit archive, [extract(0, 4)], use: :online)
  issue(edit archive, [extract(3, 5, transcript: 2)])
  issue(edit archive, [extract(0, 1), extract(4, 5), extract(3, 9)])
  issue(edit archive, [extract(0, 2), extract(5, 9)])
  expect archive.handouts_with(extract(3, 5)).map(handout => handout.number) == [2, 4]
}

test "the same words can't be kept twice, even if they're spaced differently" {
  var archive = agreed_archive()
  text = "kore  tahi rua toru wha\u{304}\nrima ono whitu waru iwa\n"
  again = Transcript.from_text(counting().details, text) else panic("it has text")
  expect archive.add_transcript(again, today) fails Refusal.already_kept(1)
}

test "a copy that a word processor has touched up is still the same words" {
  var archive = Archive()
  _ = archive.add_transcript(pasted("Tēnā koe, e te w'ānau"), today)
  again = pasted(each("Tēnā koe, e te w’ānau", "\u{200b}Tēnā koe, e te w'ā\u{ad}nau"))
  expect archive.add_transcript(again, today) fails Refusal.already_kept(1)
}

test "saved data whose handout misquotes its transcript isn't read" {
  var archive = agreed_archive()
  issue(edit archive, [extract(4, 6)])
  saved = json.encode(archive)
  expect json.try_decode<Archive>(saved) == archive
  expect json.try_decode<Archive>(saved.replace(`["whā ","rima "]`, `["wha ","rima "]`)) is none
}

test "new details keep a transcript's marks, and can't turn it into a sample" {
  var archive = agreed_archive()
  archive.add_mark(extract(2, 4), no([:classroom]), today)
  before = archive.transcripts[1]
  archive.set_details(1, Details { ..before.details, contact: "Huia", is_sample: true })
  archive.remove_samples()
  expect archive.transcripts[1].details == Details { ..before.details, contact: "Huia" }
  expect archive.transcripts[1].marks == before.marks
}

test "a glossary is in the order of the words, without phrases that overhang or were lifted" {
  var archive = agreed_archive()
  archive.add_mark(extract(5, 6), :phrase("five"), today)
  archive.add_mark(extract(2, 4), :phrase("two, three"), today)
  archive.add_mark(extract(3, 5), :phrase("three, four"), today)
  archive.add_mark(extract(4, 5), :phrase("a mistake"), today)
  archive.lift_mark(1, 4, Lifting { date: today, reason: "" })
  issue(edit archive, [extract(3, 6)])
  expect archive.handouts[0].quotes[0].glossary.map(gloss => gloss.meaning)
    == ["three, four", "five"]
}

test "saved data that calls a real quote a sample, or repeats a number, isn't read" {
  var archive = agreed_archive()
  issue(edit archive, [extract(4, 6)])
  issue(edit archive, [extract(0, 1)])
  saved = json.encode(archive)
  expect json.try_decode<Archive>(saved) == archive
  for (right, wrong) in [
    (`"is_sample":false,"acknowledgments"`, `"is_sample":true,"acknowledgments"`),
    (`"number":2`, `"number":1`),
  ] {
    expect json.try_decode<Archive>(saved.replace(right, wrong)) is none
  }
}

// Each row is one word, and the ways that another copy might write it. None is the same as another.
table Kupu | ways: List<Text> {
  wha      | ["whā", "wha", "WHĀ", "Wha\u{304},", "“whā”", "wh\u{ad}ā"]
  whaa     | ["whaa", "Whaa.", "(whaa)"]
  whanau   | ["w'ānau", "w’anau!", "wānau", "Wʻānau", "w-anau"]
}

const gaps: List<Text> = [" ", "\n\n", "\u{a0} ", " — ", ", ", " \u{200b} ", " …"]

fn typed(edit rng: random.Rng, words: [Kupu]) -> Transcript {
  var text = ""
  for word in words {
    text += word.ways[rng.below(word.ways.size)] + gaps[rng.below(gaps.size)]
  }

  pasted(text)
}

fn drawn(edit rng: random.Rng, size: Int) -> List<Kupu> {
  List.filled_by(size, _ => Kupu.all[rng.below(Kupu.all.size)])
}

// A run that's said twice counts twice.
fn is_mostly_in(words: [Kupu], kept: [Kupu]) -> Bool {
  var shared = 0, unshared = 0
  for start in 0..words.size - 4 {
    var is_shared = false
    for at in 0..kept.size - 4 {
      if kept[at..at + 5] == words[start..start + 5] { is_shared = true }
    }

    if is_shared { shared += 1 } else { unshared += 1 }
  }

  shared > unshared
}

test "a paste is refused exactly if one transcript has its words, or most of its runs" (seed: u32) {
  var rng = random.new(seed), archive = Archive(), kept = List<List<Kupu>>()
  for _ in 0..12 {
    // Pieces of the kept transcripts, with other words between them, land on both sides of a half.
    var words = drawn(edit rng, 1 + rng.below(3))
    for _ in 0..1 + rng.below(2) {
      source = kept.get(rng.below(kept.size + 1)) else drawn(edit rng, rng.below(14))
      words += source[rng.below(source.size / 3 + 1)..] + drawn(edit rng, rng.below(4))
    }

    transcript = typed(edit rng, words)
    is_same = archive.transcripts.any((_, other) => other.has_same_words(transcript))
    is_copy = is_same or kept.any(other => is_mostly_in(words, other))
    _ = archive.add_transcript(transcript, today) catch _ {
      expect is_copy
      continue
    }

    expect not is_copy
    kept.push(words)
  }
}

test "a passage is traced to the handouts that have any of its words, in any edition" {
  var archive = agreed_archive()
  for start in [1, 3, 5] { issue(edit archive, [extract(start, start + 2)]) }
  correct(edit archive, 2, 4, "ruatoru")
  issue(edit archive, [chosen(archive, 5, 7)])
  correct(edit archive, 0, 1, "e kore")
  listed = List.filled_by(10, word => {
    archive.handouts_with(chosen(archive, word, word + 1))
      .map(handout => "{handout.number}")
      .join("")
  })

  expect listed == ["", "", "1", "12", "2", "3", "34", "4", "", ""]
}

test "words that were chosen before a correction aren't marked or corrected, but a draft's follow" {
  var archive = agreed_archive()
  ono = extract(6, 7)
  correct(edit archive, 2, 3, "e rua")
  before = copy archive
  expect archive.add_mark(ono, no([:online]), today) fails Refusal.words_changed
  expect archive.correct(ono, "e ono", account) fails Refusal.words_changed
  expect archive == before
  _ = archive.issue(archive.followed_draft(Draft { extracts: [ono] }), today)
  expect archive.handouts[0].quotes[0].words == ["ono "]
}

test "saved data whose handout misquotes an earlier edition isn't read" {
  var archive = agreed_archive()
  issue(edit archive, [extract(4, 6)])
  correct(edit archive, 0, 1, "e kore")
  correct(edit archive, 5, 6, "wha")
  saved = json.encode(archive)
  expect json.try_decode<Archive>(saved) == archive
  expect json.try_decode<Archive>(saved.replace(`["whā ","rima "]`, `["wha ","rima "]`)) is none
}

test "a paste is compared with a transcript as it was first pasted, and as it reads today" {
  var archive = agreed_archive()
  for text in ["a e i o u ha he", "ka ke ki ko ku ma me"] {
    correct(edit archive, 0, archive.transcripts[1].words.size, text)
  }

  for text in [counting().words.join(""), "ka ke ki ko ku ma me"] {
    expect archive.add_transcript(pasted(text), today) fails Refusal.already_kept(1)
    expect archive.add_transcript(pasted("{text} anō"), today) fails Refusal.near_copy(1)
  }

  expect archive.add_transcript(pasted("a e i o u ha he"), today) == 3
}

test "a correction that makes a copy or a near copy of another transcript changes nothing" {
  var archive = agreed_archive()
  if each(true, false) {
    archive.correct(extract(0, 5, transcript: 2), "ngā tae", account)
  }

  before = copy archive
  expect correct(edit archive, 0, 10, "mā whero kākāriki\npango kōwhai") fails Refusal.already_kept(
    2
  )
  expect correct(edit archive, 0, 10, "Ma whero kakariki pango kowhai.") fails Refusal.near_copy(2)
  expect archive == before
}

test "a transcript that's already a near copy can be corrected, but not into an exact one" {
  var archive = Archive()
  for text in ["a e i o u ha", "a e i o u ha ka ke ki ko ku"] {
    _ = archive.add_transcript(pasted(text), today)
  }

  correct(edit archive, 5, 6, "ha ka")
  expect correct(edit archive, 6, 7, "ka ke ki ko ku") fails Refusal.already_kept(2)
}

fn label_of(archive: Archive, start: Size, end: Size, use: Use = :classroom) -> Label? {
  (archive.release(chosen(archive, start, end), use) else panic("it's agreed")).label
}

const kuia = Label { position: 0, word: "Kuia: " }

test "an extract has the label of the line where it starts, once it has been widened" {
  var archive = dialogue_archive()
  expect label_of(archive, 1, 2) == kuia and label_of(archive, 4, 7) == kuia
  expect label_of(archive, 7, 8) == Label { position: 5, word: "Moko: " }
  expect label_of(archive, 5, 7) is none and label_of(archive, 10, 11) is none
  archive.add_mark(extract(4, 8), whole(), today)
  expect label_of(archive, 7, 8) == kuia
  archive.add_mark(extract(0, 3), whole(), today)
  expect label_of(archive, 2, 3) is none
}

test "a label is left off until it's agreed for that use, and the words after it needn't be" {
  var archive = dialogue_archive(first: 3)
  archive.add_mark(extract(0, 1), yes([:online]), today)
  expect label_of(archive, 3, 4) is none
  archive.add_mark(extract(0, 1), yes([:classroom]), today)
  archive.add_mark(extract(1, 3), no([:classroom]), today)
  expect label_of(archive, 3, 4) == kuia
  archive.add_mark(extract(0, 1), no([:classroom]), today)
  expect label_of(archive, 3, 4) is none
}

test "a label is left off if it has to stay with other words, or its keeper hasn't agreed" {
  for (end, keeper, label) in [(2, "", none), (1, "Mere", none), (1, "Hine", some(kuia))] {
    var archive = dialogue_archive()
    archive.add_mark(extract(0, Size(end)), whole(keeper), today)
    expect label_of(archive, 2, 3) == label
  }
}

test "saved data keeps a handout's label through a correction, and isn't read if that's misquoted" {
  var archive = dialogue_archive()
  issue(edit archive, [extract(2, 3)])
  correct(edit archive, 0, 1, "E Kui:")
  saved = json.encode(archive)
  expect json.decode<Archive>(saved).handouts[0].quotes[0].label == kuia
  for wrong in [`"position":0,"word":"Kui: "`, `"position":5,"word":"Moko: "`] {
    expect json.try_decode<Archive>(saved.replace(`"position":0,"word":"Kuia: "`, wrong)) is none
  }
}

test "a label brings its acknowledgments, but not its phrases or those of the words left out" {
  var archive = dialogue_archive()
  archive.add_mark(extract(0, 2), :acknowledgment("For the label"), today)
  archive.add_mark(extract(1, 3), :acknowledgment("Not this one"), today)
  archive.add_mark(extract(0, 1), :phrase("An elder"), today)
  issue(edit archive, [extract(3, 5)])
  archive.add_mark(extract(0, 1), no([:classroom]), today)
  issue(edit archive, [extract(3, 5)])

  (labelled, bare) = (archive.handouts[0].quotes[0], archive.handouts[1].quotes[0])
  expect labelled.acknowledgments == ["For the label"] and labelled.glossary.is_empty()
  expect bare.acknowledgments.is_empty()
}

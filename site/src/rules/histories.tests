// Runs random histories on two computers that pass backups to each other, and compares each
// archive with the model after every step.
import json
import random
import unicode
import ./archive { Archive }
import ./asking { whom_to_ask }
import ./backups { rewrites_by }
import ./coverage { runs_in }
import ./handout { Draft, Extract, Quote }
import ./helpers { account, extract, restore_anyway, today }
import ./lines { lines_of }
import ./marks { Kind, Lifting, Protection, Stamp, Use, Wish }
import ./model {
  Book, Choice, Model, Note, Part, Sheet, Sort, Source, gather, word_count, words_between,
}
import ./phrasebook { phrases_in }
import ./review { handouts_to_recall, recalls_after }
import ./span { Span }
import ./transcript { Details, Transcript }
import ./words { split_words }

const contact = "Hine"

// Marks and drafts come up most, so that a history has something to trace and to back up. One
// that's about deletions issues nothing, since a book that's quoted can't be deleted.
table Action       | weight: Int | deleting_weight: Int {
  paste            | 3           | 6
  mark             | 12          | 4
  lift             | 3           | 4
  correct          | 6           | 6
  rename           | 1           | 0
  retitle          | 1           | 0
  gather           | 6           | 0
  issue            | 4           | 0
  recall           | 2           | 0
  delete           | 2           | 3
  remove_samples   | 1           | 0
  back_up          | 3           | 1
  restore          | 4           | 3
  change_computers | 2           | 3
}

// Each action reads the fields that it needs. `pick` chooses a mark, a handout or a backup.
data Step { action: Action, source: Source, note: Note, use: Use, pick: Int }

data Computer {
  archive: Archive = Archive(),
  draft: Draft = Draft {},
  model: Model = Model {},
  choices: List<Choice> = [],
}

data Backup { text: Text, model: Model }

fn one_of<T: Copy>(edit rng: random.Rng, options: [T]) -> T { options[rng.below(options.size)] }

fn draw_step(edit rng: random.Rng, number: Int) -> Step {
  actions = Action.all.flat_map(action => List.filled(action.weight, action))
  sort = one_of(edit rng, Sort.all)
  is_wish = sort is :yes | :no
  use = one_of(edit rng, [Use.home, :online])
  first = rng.below(word_count)
  note = Note {
    sort,
    words: words_between(first, min(first + one_of(edit rng, [0, 1, 2, 7]), word_count - 1)),
    uses: if not is_wish { [] } else if rng.below(3) == 0 { Use.all } else { [use] },
    name: if sort == :whole and rng.below(2) == 0 {
      ""
    } else {
      one_of(edit rng, ["Mere", "Hemi", "Hēmi", "He\u{304}mi"])
    },
    births: [number],
  }

  source = one_of(edit rng, [Source.counting, :counting, :colors, :sample])
  Step { action: one_of(edit rng, actions), source, note, use, pick: rng.below(1000) }
}

// With one interview and few places, different people's wishes often look alike. Most corrections
// turn one edition into the other.
fn draw_deleting_step(edit rng: random.Rng, number: Int) -> Step {
  action = one_of(edit rng, Action.all.flat_map(it => List.filled(it.deleting_weight, it)))
  (sort, (first, last)) = (
    one_of(edit rng, [Sort.no, :no, :no, :whole, :yes]),
    one_of(edit rng, [(1, 4), (2, 3), (2, 3), (5, 6)]),
  )
  is_slip = action == :correct and rng.below(5) > 0
  note = Note {
    sort,
    words: if is_slip { [4] } else { words_between(first, last) },
    uses: if sort == :whole { [] } else if rng.below(3) == 0 { [:online] } else { Use.all },
    name: one_of(edit rng, ["Hine", "Mere"]),
    births: [number],
  }

  source = one_of(edit rng, [Source.counting, :miscounting])
  pick = if is_slip { Int(Slip.capitals) } else { rng.below(1000) }
  Step { action, source, note, use: :home, pick }
}

// Corrections can leave a book with fewer words than were drawn.
fn within(book: Book, words: [Int]) -> List<Int> {
  last = book.text.size - 1
  words_between(min(words[0], last), min(words[words.size - 1], last))
}

fn extract_of(book: Book, words: [Int]) -> Extract {
  Extract {
    ..extract(words[0], words[0] + words.size, transcript: book.id),
    edition: book.fixes.size,
  }
}

type Slip = capitals | missed_word | run_apart | misheard | extra_word | none_at_all | last_fix

// Each source has its own new words, so that no book becomes a copy of another.
fn retyping(book: Book, words: [Int], slip: Slip) -> (List<Int>, List<Text>) {
  (text, word) = (words.map(at => book.text[at]), "{book.source.name}")
  (first, rest) = (text[0], text[1..])
  match slip {
    :capitals => (
      words,
      [if first == unicode.lower(first) { unicode.upper(first) } else { unicode.lower(first) }]
        + rest,
    )
    :missed_word => (words, text[..text.size / 2] + [word] + text[text.size / 2..])
    :run_apart => (words, [text.join("")])
    :misheard => (words, [word, word] + rest)
    :extra_word => (words, rest)
    :none_at_all => (words, text)
    :last_fix => {
      fix = book.fixes.last() else return (words, text + [word])
      (words_between(fix.words[0], fix.words[0] + fix.text.size - 1), fix.was)
    }
  }
}

fn words_of(span: Span) -> List<Int> { words_between(span.start, span.end - 1) }

fn choice_of(chosen: Extract) -> Choice {
  Choice { id: chosen.transcript, words: words_of(chosen.span), edition: chosen.edition }
}

fn kind_of(note: Note) -> Kind {
  match note.sort {
    :yes => :agreement(Wish { uses: note.uses, by: note.name, note: "" })
    :no => :withdrawal(Wish { uses: note.uses, by: note.name, note: "" })
    :whole => :whole(Protection { reason: "A story", keeper: note.name })
    :thanks => :acknowledgment(note.name)
    :phrase => :phrase(note.name)
  }
}

fn details_of(source: Source, speaker: Text) -> Details {
  Details { title: source.name, speaker, contact, is_sample: source == :sample }
}

fn is_allowed<E>(change: fn() fails E) -> Bool {
  change() catch _ { return false }
  true
}

fn Computer.paste(edit self, source: Source) {
  transcript =
    Transcript.from_text(details_of(source, "Kuia"), source.text) else panic("it has text")
  expect is_allowed(() => _ = @archive.add_transcript(transcript, today))
    == @model.paste(source, "Kuia")
}

// Extracts that a rewording has made overlap become one.
fn Computer.follow_draft(edit self) {
  (extracts, choices) =
    (@archive.followed_draft(@draft).extracts, @choices.map(choice => @model.follow(choice)))
  (@draft, @choices) = (Draft {}, [])
  for followed in extracts { @draft.add(followed) }
  for followed in choices { gather(edit @choices, followed) }
}

fn Computer.change_book(edit self, at: Int, step: Step) {
  book = copy @model.books[at]
  (id, note) = (book.id, Note { ..step.note, words: within(book, step.note.words) })
  match step.action {
    :mark => {
      @archive.add_mark(
        extract_of(book, note.words),
        kind_of(note),
        today,
        stamps: note.births.map(birth => Stamp.drawn(birth)),
      )
      @model.books[at].notes.push(note)
    }
    :lift => {
      position = step.pick % (@model.books[at].notes.size + 1)
      is_there = position < @model.books[at].notes.size
      lifting = Lifting { date: today, reason: "" }
      expect is_allowed(() => @archive.lift_mark(id, position, lifting)) == is_there
      if is_there { @model.books[at].notes[position].stands = false }
    }
    :correct => {
      (words, text) = retyping(book, note.words, Slip.all[step.pick % Slip.all.size])
      (fix, flagged) = (book.fix_for(words, text), @model.to_recall())
      before = copy @archive
      expect is_allowed(() => @archive.correct(extract_of(book, words), text.join(" "), account))
        == (fix is not none)
      @model.correct(at, fix else return)
      warned = recalls_after(before, id, @archive.transcripts[id]).map(handout => handout.number)
      expect warned
        == @model.to_recall().filter(number => warned.has(number) or not flagged.has(number))
      @follow_draft()
    }
    :rename => {
      @archive.set_details(id, Details { ..@archive.transcripts[id].details, speaker: note.name })
      @model.books[at].speaker = note.name
    }
    :retitle => {
      title = if step.pick % 2 == 0 { "{step.source.name}" } else { "{step.source.name} again" }
      @archive.set_details(id, Details { ..@archive.transcripts[id].details, title })
      @model.books[at].title = title
    }
    :gather => {
      @draft.add(extract_of(book, note.words))
      gather(edit @choices, Choice { id, words: note.words, edition: book.fixes.size })
    }
    :delete => expect is_allowed(() => @archive.remove_transcript(id)) == @model.delete(id)
    else => panic("that isn't about one book")
  }
}

fn Computer.take_step(edit self, step: Step, edit backups: List<Backup>) {
  match step.action {
    :paste => @paste(step.source)
    :mark | :lift | :correct | :rename | :retitle | :gather | :delete => {
      if @model.books.find_where(book => book.source.is_like(step.source)) is some(at) {
        @change_book(at, step)
      }
    }
    :issue => {
      draft = Draft { ..@draft, use: step.use }
      expect is_allowed(() => _ = @archive.issue(draft, today)) == @model.issue(@choices, step.use)
      (@draft, @choices) = (Draft {}, [])
    }
    :recall => if not @model.sheets.is_empty() {
      edit sheet = @model.sheets[step.pick % @model.sheets.size]
      sheet.is_recalled = not sheet.is_recalled
      @archive.set_recalled(sheet.number, if sheet.is_recalled { some(today) } else { none })
    }
    :remove_samples => {
      @archive.remove_samples()
      @model.remove_samples()
    }
    :back_up | :change_computers =>
      backups.push(Backup { text: json.encode(@archive), model: @model })
    :restore => if not backups.is_empty() {
      backup = backups[backups.size - 1 - step.pick % min(backups.size, 3)]
      (read_back, is_disputed) =
        (json.decode<Archive>(backup.text), @model.is_disputed_by(backup.model))
      is_asked = not rewrites_by(read_back, @archive).is_empty()
      is_restored = restore_anyway(edit @archive, read_back)
      expect is_restored == @model.restore(backup.model)
      if is_restored { expect is_asked == is_disputed }
      @follow_draft()
    }
  }
}

fn part_of(quote: Quote) -> Part {
  source = Source.from_name(quote.title.cut(' ').0) else panic("its title names its source")
  (choice, text) = (choice_of(quote.extract), unicode.trim(quote.words.join("")))
  expect quote.is_sample == (source == :sample)
  Part {
    choice,
    label: unicode.trim(quote.label?.word else ""),
    text,
    printed: quote.lead_in() + text,
    source,
    title: quote.title,
    speaker: quote.speaker,
    thanks: quote.acknowledgments.sorted(),
    glossary: quote.glossary.map(gloss => (unicode.trim(gloss.phrase), gloss.meaning)),
  }
}

fn compare_passage(archive: Archive, model: Model, book: Book, words: [Int], use: Use) {
  (transcript, passage) = (archive.transcripts[book.id], extract_of(book, words))
  expect transcript.words == split_words(book.text.join(" "))
  expect transcript.first_words().join("") == book.source.text
  expect transcript.marks.map(mark => (words_of(mark.span), mark.stands()))
    == book.notes.map(note => (note.words, note.stands))
  expect archive.handouts_with(passage).map(handout => handout.number)
    == model.sheets_with(book.id, words)
  expect words_of(transcript.widened(passage.span)) == book.widen(words)

  runs = runs_in(transcript, passage.span, use)
  expect runs.flat_map(run => List.filled(run.span.size(), run.consent))
    == words.map(word => book.consent(word, use))

  asks = whom_to_ask(transcript, passage.span, use)
  for word in lines_of(transcript, use).flat_map(line => line.words) {
    at = word.position
    expect word.consent == book.consent(at, use)
    expect word.is_protected == book.standing(:whole).any(note => note.words.has(at))
    asked = asks.flat_map(ask => ask.passages.filter(part => part.has(at)).map(_ => ask.person))
    expect asked.sorted() == if words.has(at) { book.whom_to_ask(at, use, contact) } else { [] }
  }
}

fn Computer.compare(self, words: [Int], use: Use) {
  expect @archive.transcripts.keys() == @model.books.map(book => book.id)
  expect @draft.extracts.map(choice_of) == @choices
  expect handouts_to_recall(@archive).map(handout => handout.number) == @model.to_recall()
  expect @model.sheets == @archive.handouts.map(handout => Sheet {
    number: handout.number,
    use: handout.use,
    parts: handout.quotes.map(part_of),
    is_recalled: handout.recalled is not none,
  })

  expect phrases_in(@archive).map(phrase => (phrase.text, phrase.uses))
    == @model.books.flat_map(book => {
      book.standing(:phrase).sorted_by(note => note.words[0]).map(note => {
        (
          book.spell(note.words),
          Use.all.filter(other => book.allows(book.widen(note.words), other)),
        )
      })
    })

  for book in @model.books {
    compare_passage(@archive, @model, book, within(book, words), use)
  }
}

test "the archive agrees with a word-by-word model" (seed: u32) { run_history(seed) }

test "it does when a phrase is lifted by hand on one computer, and by a correction on the other" {
  run_history(36731527)
}

fn run_history(seed: u32) {
  var rng = random.new(seed), here = Computer {}

  // Some agreement to begin with lets most histories issue a handout.
  for at, source in [Source.counting, :colors, :sample] {
    here.paste(source)
    note = Note {
      sort: :yes,
      words: words_between(0, word_count - 1),
      uses: [:home],
      name: contact,
    }

    here.change_book(at, Step { action: :mark, source, note, use: :home, pick: 0 })
  }

  there = if seed % 2 == 0 { here } else { Computer {} }
  run_steps(here, there, List.filled_by(90, number => draw_step(edit rng, number)))
}

test "each deleted withdrawal comes back, unless that very one has been lifted" (seed: u32) {
  var rng = random.new(seed)
  for _ in 0..10 {
    run_steps(
      Computer {},
      Computer {},
      List.filled_by(50, number => draw_deleting_step(edit rng, number)),
    )
  }
}

fn run_steps(take here: Computer, take there: Computer, steps: [Step]) {
  var backups = List<Backup>()
  for step in steps {
    here.take_step(step, edit backups)
    if step.action == :change_computers { (here, there) = (there, here) }
    here.compare(step.note.words, step.use)
  }
}

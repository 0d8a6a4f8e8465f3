// A slow, plain model of the rules in README.md, for histories.tests. It keeps a list of words for
// each mark and extract, and calls none of the code that it's compared with.
import ./marks { Consent, Use }

// Each text is pasted under the id that's next, so it can have several ids in one history.
pub table Source | text: Str {
  counting       | "kore tahi rua toru whā rima ono whitu"
  colors         | "mā whero kākāriki pango kōwhai kahurangi waiporoporo karaka"
  sample         | "Kai te hauhake au i kā rīwai nei"
}

pub const word_count = 8

pub type Sort = yes | no | whole | thanks | phrase

// `name` is who said so, the keeper, the acknowledgment's wording or the phrase's meaning.
pub data Note { sort: Sort, words: List<Int>, uses: List<Use>, name: Text, stands: Bool = true }
pub data Book { id: Int, source: Source, title: Text, speaker: Text, notes: List<Note> = [] }
pub data Choice { id: Int, words: List<Int> }

pub data Part {
  choice: Choice,
  source: Source,
  title: Text,
  speaker: Text,
  thanks: List<Text>,
  glossary: List<(Text, Text)>,
}

pub data Sheet { number: Int, use: Use, parts: List<Part>, is_recalled: Bool = false }

// Something that has happened, which a backup may or may not know of.
pub type Fact = pasted(Int, Source) | marked(Int, Int, Note) | lifted(Int, Int) | issued(Sheet)

// A mark that was holding words back when its book was deleted.
pub data Lost { id: Int, source: Source, sort: Sort, position: Int, words: List<Int> }

pub data Model {
  books: List<Book> = [],
  sheets: List<Sheet> = [],
  lost: List<Lost> = [],
  last_id: Int = 0,
  last_number: Int = 0,
}

pub fn words_between(a: Int, b: Int) -> List<Int> {
  List.filled_by((a - b).abs() + 1, i => min(a, b) + i)
}

pub fn Source.spell(self, words: [Int]) -> Text {
  all = @text.split(' ').list()
  words.map(word => all[word]).join(" ")
}

fn share_a_word(a: [Int], b: [Int]) -> Bool { a.any(word => b.has(word)) }

pub fn Book.standing(self, sort: Sort) -> List<Note> {
  @notes.filter(note => note.stands and note.sort == sort)
}

fn Book.who_says(self, sort: Sort, word: Int, use: Use) -> List<Text> {
  @standing(sort).filter(note => note.uses.has(use) and note.words.has(word)).map(person_of)
}

// Hēmi's is the one name that's typed in two ways.
fn person_of(note: Note) -> Text { note.name.replace("e\u{304}", "ē") }

fn Book.keepers(self, word: Int) -> List<Text> {
  @standing(:whole).filter(note => note.words.has(word) and note.name != "").map(person_of)
}

pub fn Book.consent(self, word: Int, use: Use) -> Consent {
  if not @who_says(:no, word, use).is_empty() { return :withdrawn }
  (willing, keepers) = (@who_says(:yes, word, use), @keepers(word))
  is_agreed = if keepers.is_empty() {
    not willing.is_empty()
  } else {
    keepers.all(keeper => willing.has(keeper))
  }

  if is_agreed { :agreed } else { :silent }
}

pub fn Book.allows(self, words: [Int], use: Use) -> Bool {
  words.all(word => @consent(word, use) == :agreed)
}

pub fn Book.widen(self, words: [Int]) -> List<Int> {
  var wider = Set.of(words)
  passages = @standing(:whole)
  for _ in passages {
    for passage in passages {
      if passage.words.any(word => wider.has(word)) {
        for word in passage.words { wider.add(word) }
      }
    }
  }

  wider.keys().sorted()
}

pub fn Book.whom_to_ask(self, word: Int, use: Use, contact: Text) -> List<Text> {
  (willing, keepers) = (@who_says(:yes, word, use), @keepers(word))
  names: List<Text> = match @consent(word, use) {
    :agreed => []
    :withdrawn => @who_says(:no, word, use).map(name => if name == "" { contact } else { name })
    :silent => if keepers.is_empty() {
      [contact]
    } else {
      keepers.filter(name => not willing.has(name))
    }
  }

  Set.of(names).keys().sorted()
}

fn Book.part_of(self, words: [Int]) -> Part {
  thanks = @standing(:thanks).filter(note => share_a_word(note.words, words))
  phrases = @standing(:phrase).filter(note => note.words.all(word => words.has(word)))
  Part {
    choice: Choice { id: @id, words },
    source: @source,
    title: @title,
    speaker: @speaker,
    thanks: Set.of(thanks.map(note => note.name)).keys().sorted(),
    glossary: phrases
      .sorted_by(note => note.words[0])
      .map(note => (@source.spell(note.words), note.name)),
  }
}

pub fn Model.book(self, id: Int) -> Book? { @books.first_where(book => book.id == id) }

// Each change returns whether it was allowed.
pub fn Model.paste(edit self, source: Source, speaker: Text) -> Bool {
  if @books.any(book => book.source == source) { return false }
  @last_id += 1
  places = [Sort.no, :whole].flat_map(sort => {
    @lost.filter(lost => lost.source == source and lost.sort == sort).map(lost => lost.words)
  })

  notes = Set.of(places).keys().map(words => Note { sort: :no, words, uses: Use.all, name: "" })
  @books.push(Book { id: @last_id, source, title: source.name, speaker, notes })
  true
}

pub fn Model.delete(edit self, id: Int) -> Bool {
  if not @sheets_with(id, words_between(0, word_count)).is_empty() { return false }
  book = @book(id) else return true
  for position, note in book.notes {
    took_back = note.sort == if note.stands { Sort.no } else { Sort.yes }
    has_keeper = note.stands and note.sort == :whole and note.name != ""
    if (took_back or has_keeper) and book.source != :sample {
      @lost.push(Lost { id, source: book.source, sort: note.sort, position, words: note.words })
    }
  }

  @books.retain(other => other.id != id)
  true
}

pub fn Model.remove_samples(edit self) {
  @sheets.retain(sheet => sheet.parts.any(part => part.source != :sample))
  for book in @books.filter(book => book.source == :sample) { _ = @delete(book.id) }
}

pub fn Model.issue(edit self, choices: [Choice], use: Use) -> Bool {
  var widened = List<Choice>()
  for choice in choices {
    book = @book(choice.id) else return false
    words = book.widen(choice.words)
    if not book.allows(words, use) { return false }
    gather(edit widened, Choice { id: choice.id, words })
  }

  parts = widened.filter_map(choice => @book(choice.id)?.part_of(choice.words))
  if parts.is_empty() { return false }
  @last_number += 1
  @sheets.push(Sheet { number: @last_number, use, parts })
  true
}

fn Model.facts(self) -> List<Fact> {
  var facts = List<Fact>()
  for book in @books.filter(book => book.source != :sample) {
    facts.push(:pasted(book.id, book.source))
    for position, note in book.notes {
      facts.push(:marked(book.id, position, Note { ..note, stands: true }))
      if not note.stands { facts.push(:lifted(book.id, position)) }
    }
  }

  for sheet in @sheets.filter(sheet => sheet.parts.any(part => part.source != :sample)) {
    facts.push(:issued(Sheet { ..sheet, is_recalled: false }))
  }

  facts
}

// Words that were pasted again by someone who knew of the deletion have a history of their own.
fn Model.forgets(self, lost: Lost) -> Bool {
  book = @books.first_where(book => book.source == lost.source) else return false
  if book.id != lost.id and @lost.has(lost) { return false }
  note = book.notes.get(lost.position) else return true
  if note.words != lost.words { return true }
  if lost.sort == :no and book.id != lost.id {
    return note.sort != :no or not note.stands or note.uses != Use.all
  }

  if lost.sort != :whole { return note.sort != :no and note.stands }

  // Another pasting may name another keeper.
  book.id != lost.id or note.sort != :whole or note.name == ""
}

// Whether someone has to say that the backup is right.
pub fn Model.is_disputed_by(self, backup: Model) -> Bool {
  real_books = backup.books.filter(book => book.source != :sample)
  real_books.any(book => match @book(book.id) {
    some(mine) =>
      mine.source != :sample and (mine.title, mine.speaker) != (book.title, book.speaker)
    none => book.id <= @last_id
  })
    or @sheets.any(sheet => {
      sheet.parts.any(part => part.source != :sample)
        and backup.sheets.has(Sheet { ..sheet, is_recalled: not sheet.is_recalled })
    })
}

pub fn Model.restore(edit self, backup: Model) -> Bool {
  known = backup.facts()
  if @facts().any(fact => not known.has(fact)) { return false }
  if @lost.any(lost => backup.forgets(lost)) { return false }
  self = Model {
    ..backup,
    lost: backup.lost + @lost,
    last_id: max(backup.last_id, @last_id),
    last_number: max(backup.last_number, @last_number),
  }

  true
}

pub fn Model.sheets_with(self, id: Int, words: [Int]) -> List<Int> {
  @sheets
    .filter(
      sheet => sheet.parts.any(
        part => part.choice.id == id and share_a_word(part.choice.words, words)
      )
    )
    .map(sheet => sheet.number)
}

pub fn Model.to_recall(self) -> List<Int> {
  @sheets
    .filter(sheet => not sheet.is_recalled and sheet.parts.any(part => @is_stale(part, sheet.use)))
    .map(sheet => sheet.number)
}

fn Model.is_stale(self, part: Part, use: Use) -> Bool {
  book = @book(part.choice.id) else panic("a quoted book stays")
  words = part.choice.words
  today = book.part_of(words)
  not book.allows(words, use)
    or book.widen(words) != words
    or (today.title, today.speaker, today.thanks) != (part.title, part.speaker, part.thanks)
}

// A choice takes in the ones that it shares a word with, and stands where the first of them did.
pub fn gather(edit draft: List<Choice>, choice: Choice) {
  touched = draft.filter(kept => kept.id == choice.id and share_a_word(kept.words, choice.words))
  first = touched.first() else return draft.push(choice)
  words = Set.of(choice.words + touched.flat_map(kept => kept.words)).keys().sorted()
  draft = draft
    .filter(kept => kept == first or not touched.has(kept))
    .map(kept => if kept == first { Choice { id: choice.id, words } } else { kept })
}

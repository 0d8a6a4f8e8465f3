// A slow, plain model of the rules in README.md, for histories.tests. It keeps a list of words for
// each mark and extract, and calls none of the code that it's compared with.
import unicode
import ./marks { Consent, Use }

// Each text is pasted under the id that's next, so it can have several ids in one history. Each is
// one line, and most have a label. One is another with a slip, so it can be corrected into it.
pub table Source | text: Str {
  counting       | "Kuia: tahi rua toru whā rima ono whitu"
  miscounting    | "Kuia: tahi rua toru WHĀ rima ono whitu"
  colors         | "mā whero kākāriki pango kōwhai kahurangi waiporoporo karaka"
  sample         | "Pōua: Kai te hauhake au i kā rīwai"
}

pub const word_count = 8

// Each is a copy or a near copy of the other.
pub fn Source.is_like(self, other: Source) -> Bool {
  unicode.lower(@text) == unicode.lower(other.text)
}

pub type Sort = yes | no | whole | thanks | phrase

// `name` is who said so, the keeper, the acknowledgment's text or the phrase's meaning.
// `reworded` has the words of a yes that it doesn't cover. `births` has the step of the history
// that recorded it, or if it has come back, those that recorded each wish that it stands for.
pub data Note {
  sort: Sort,
  words: List<Int>,
  uses: List<Use>,
  name: Text,
  stands: Bool = true,
  is_lifted_by_fix: Bool = false,
  reworded: List<Int> = [],
  births: List<Int> = [],
}

// A correction, with the words that it replaced and what it put there.
pub data Fix { words: List<Int>, was: List<Text>, text: List<Text>, is_rewording: Bool }

pub data Book {
  id: Int,
  source: Source,
  title: Text,
  speaker: Text,
  text: List<Text>,
  notes: List<Note> = [],
  fixes: List<Fix> = [],
}

// It was chosen when the book had had `edition` fixes.
pub data Choice { id: Int, words: List<Int>, edition: Int }

// `label` is empty if it has none, and `printed` has both that and the text.
pub data Part {
  choice: Choice,
  label: Text,
  text: Text,
  printed: Text,
  source: Source,
  title: Text,
  speaker: Text,
  thanks: List<Text>,
  glossary: List<(Text, Text)>,
}

pub data Sheet { number: Int, use: Use, parts: List<Part>, is_recalled: Bool = false }

// Something that has happened, which a backup may or may not know of.
pub type Fact =
  | pasted(Int, Source, List<Fix>)
  | marked(Int, Int, Note)
  | lifted(Int, Int, Bool)
  | issued(Sheet)

// A mark that was holding words back when its book was deleted, or a fix if there's no sort. `text`
// is the book's first edition or its last.
pub data Lost {
  id: Int,
  text: List<Text>,
  is_first: Bool,
  is_last: Bool,
  sort: Sort?,
  position: Int,
  words: List<Int>,
  births: List<Int> = [],
}

pub data Model {
  books: List<Book> = [],
  sheets: List<Sheet> = [],
  lost: List<Lost> = [],
  last_id: Int = 0,
  last_number: Int = 0,
}

pub fn words_between(a: Int, b: Int) -> List<Int> {
  List.filled_by((a - b).abs() + 1, i => min(a, b) + i)
}

fn Source.words(self) -> List<Text> { @text.split(' ').list().map(word => "{word}") }

pub fn Book.spell(self, words: [Int]) -> Text { words.map(word => @text[word]).join(" ") }

fn Fix.new_words(self) -> List<Int> { List.filled_by(@text.size, at => @words[0] + at) }

// Each word stays itself, but one that's reworded becomes all the new ones.
fn Fix.move(self, words: [Int]) -> List<Int> {
  if not @is_rewording { return words }
  moved = words.flat_map(word => {
    if @words.has(word) { return @new_words() }
    [if word < @words[0] { word } else { word + @text.size - @words.size }]
  })

  Set.of(moved).keys().sorted()
}

fn Book.follow(self, words: [Int], edition: Int) -> List<Int> {
  var place: List<Int> = words
  for fix in @fixes[edition..] { place = fix.move(place) }
  place
}

// The first words that any of these stand for.
fn Book.first_place(self, words: [Int]) -> List<Int> {
  words_between(0, word_count - 1).filter(first => share_a_word(@follow([first], 0), words))
}

// This is none if the text is blank or unchanged.
pub fn Book.fix_for(self, selected: [Int], typed: [Text]) -> Fix? {
  var words: List<Int> = selected, text: List<Text> = typed
  if text.is_empty() or @spell(words) == text.join(" ") { return none }
  is_rewording = unicode.lower(@spell(words)) != unicode.lower(text.join(" "))
  while words.size > 1 and text.size > 1 and @text[words[0]] == text[0] {
    words.remove(0)
    text.remove(0)
  }

  while words.size > 1 and text.size > 1 and @text[words[words.size - 1]] == text[text.size - 1] {
    words.pop()
    text.pop()
  }

  Fix { words, was: words.map(word => @text[word]), text, is_rewording }
}

fn Book.apply(edit self, fix: Fix) {
  @text = @text[..fix.words[0]] + fix.text + @text[fix.words[0] + fix.words.size..]
  @fixes.push(fix)
  for edit note in @notes {
    is_hit = fix.is_rewording and share_a_word(note.words, fix.words)
    if is_hit and note.sort == :phrase and note.stands {
      (note.stands, note.is_lifted_by_fix) = (false, true)
    }

    if is_hit and note.sort == :yes { note.reworded += fix.words }
    (note.words, note.reworded) = (fix.move(note.words), fix.move(note.reworded))
  }
}

fn share_a_word(a: [Int], b: [Int]) -> Bool { a.any(word => b.has(word)) }

pub fn Book.standing(self, sort: Sort) -> List<Note> {
  @notes.filter(note => note.stands and note.sort == sort)
}

fn Book.who_says(self, sort: Sort, word: Int, use: Use) -> List<Text> {
  @standing(sort)
    .filter(note => note.uses.has(use) and note.words.has(word) and not note.reworded.has(word))
    .map(person_of)
}

// Hēmi's is the one name that's typed in two ways.
fn person_of(note: Note) -> Text { note.name.replace("e\u{304}", "ē") }

fn Book.keepers(self, word: Int) -> List<Text> {
  @standing(:whole).filter(note => note.words.has(word) and note.name != "").map(person_of)
}

pub fn Book.consent(self, word: Int, use: Use) -> Consent {
  if not @who_says(:no, word, use).is_empty() { return :withdrawn }
  (willing, keepers) = (@who_says(:yes, word, use), @keepers(word))
  is_agreed = if keepers.is_empty() {
    not willing.is_empty()
  } else {
    keepers.all(keeper => willing.has(keeper))
  }

  if is_agreed { :agreed } else { :silent }
}

pub fn Book.allows(self, words: [Int], use: Use) -> Bool {
  words.all(word => @consent(word, use) == :agreed)
}

pub fn Book.widen(self, words: [Int]) -> List<Int> {
  var wider = Set.of(words)
  passages = @standing(:whole)
  for _ in passages {
    for passage in passages {
      if passage.words.any(word => wider.has(word)) {
        for word in passage.words { wider.add(word) }
      }
    }
  }

  wider.keys().sorted()
}

pub fn Book.whom_to_ask(self, word: Int, use: Use, contact: Text) -> List<Text> {
  (willing, keepers) = (@who_says(:yes, word, use), @keepers(word))
  names: List<Text> = match @consent(word, use) {
    :agreed => []
    :withdrawn => @who_says(:no, word, use).map(name => if name == "" { contact } else { name })
    :silent => if keepers.is_empty() {
      [contact]
    } else {
      keepers.filter(name => not willing.has(name))
    }
  }

  Set.of(names).keys().sorted()
}

fn Book.thanks_for(self, words: [Int]) -> List<Text> {
  notes = @standing(:thanks).filter(note => share_a_word(note.words, words))
  Set.of(notes.map(note => note.name)).keys().sorted()
}

fn Book.part_of(self, words: [Int], use: Use) -> Part {
  has_label = words[0] > 0 and @text[0].ends_with(":") and @allows([0], use) and @widen([0]) == [0]
  (label, text) = (if has_label { @text[0] } else { "" }, @spell(words))
  phrases = @standing(:phrase).filter(note => note.words.all(word => words.has(word)))
  Part {
    choice: Choice { id: @id, words, edition: @fixes.size },
    label,
    text,
    printed: if not has_label {
      text
    } else if words[0] == 1 {
      "{label} {text}"
    } else {
      "{label} … {text}"
    },
    source: @source,
    title: @title,
    speaker: @speaker,
    thanks: @thanks_for(if has_label { [0] + words } else { words }),
    glossary: phrases.sorted_by(note => note.words[0]).map(note => (@spell(note.words), note.name)),
  }
}

pub fn Model.book(self, id: Int) -> Book? { @books.first_where(book => book.id == id) }

// Each change returns whether it was allowed.
pub fn Model.paste(edit self, source: Source, speaker: Text) -> Bool {
  if @books.any(book => book.source.is_like(source)) { return false }
  @last_id += 1
  notes = notes_for(source.words(), @lost)
  @books.push(Book {
    id: @last_id,
    source,
    title: source.name,
    speaker,
    text: source.words(),
    notes,
  })

  true
}

fn notes_for(text: [Text], all_lost: [Lost]) -> List<Note> {
  found = [Sort.no, :whole].flat_map(sort => {
    all_lost.filter(lost => lost.text == text and lost.sort == sort and not lost.births.is_empty())
  })

  Set.of(found.map(lost => lost.words)).keys().map(words => {
    births = found.filter(lost => lost.words == words).flat_map(lost => lost.births)
    Note { sort: :no, words, uses: Use.all, name: "", births: Set.of(births).keys() }
  })
}

// That very wish has been lifted here, or still stands on all of those words.
fn Book.has_heard(self, birth: Int, words: [Int]) -> Bool {
  @notes.any(note => {
    note.births.has(birth) and (not note.stands or words.all(word => note.words.has(word)))
  })
}

pub fn Model.correct(edit self, at: Int, fix: Fix) {
  edit book = @books[at]
  book.apply(fix)
  unheard = @lost.map(lost => {
    Lost { ..lost, births: lost.births.filter(birth => not book.has_heard(birth, lost.words)) }
  })

  book.notes += notes_for(book.text, unheard)
}

pub fn Model.follow(self, choice: Choice) -> Choice {
  book = @book(choice.id) else return choice
  if choice.edition > book.fixes.size { return choice }
  Choice {
    id: choice.id,
    words: book.follow(choice.words, choice.edition),
    edition: book.fixes.size,
  }
}

pub fn Model.delete(edit self, id: Int) -> Bool {
  if @sheets.any(sheet => sheet.parts.any(part => part.choice.id == id)) { return false }
  book = @book(id) else return true
  if book.source != :sample {
    @lost += book.lost(is_first: true, is_last: book.fixes.is_empty())
    if not book.fixes.is_empty() { @lost += book.lost(is_first: false, is_last: true) }
  }

  @books.retain(other => other.id != id)
  true
}

fn Book.lost(self, is_first: Bool = false, is_last: Bool = false) -> List<Lost> {
  var found = List<Lost>()
  (id, text) = (@id, if is_first { @source.words() } else { @text })
  for position, note in @notes {
    took_back = note.sort == if note.stands { Sort.no } else { Sort.yes }
    has_keeper = note.stands and note.sort == :whole and note.name != ""
    words = if is_first { @first_place(note.words) } else { note.words }
    if took_back or has_keeper {
      found.push(Lost {
        id,
        text,
        is_first,
        is_last,
        sort: note.sort,
        position,
        words,
        births: note.births,
      })
    }
  }

  awaits_yes = @standing(:yes).any(note => note.uses.any(use => not @allows(note.reworded, use)))
  if is_first and awaits_yes and @fixes.find_last_where(fix => fix.is_rewording) is some(position) {
    found.push(Lost {
      id,
      text,
      is_first,
      is_last,
      sort: none,
      position,
      words: @fixes[position].words,
    })
  }

  found
}

pub fn Model.remove_samples(edit self) {
  @sheets.retain(sheet => sheet.parts.any(part => part.source != :sample))
  for book in @books.filter(book => book.source == :sample) { _ = @delete(book.id) }
}

pub fn Model.issue(edit self, choices: [Choice], use: Use) -> Bool {
  var widened = List<Choice>()
  for choice in choices {
    book = @book(choice.id) else return false
    if choice.edition != book.fixes.size { return false }
    words = book.widen(choice.words)
    if not book.allows(words, use) { return false }
    gather(edit widened, Choice { ..choice, words })
  }

  parts = widened.filter_map(choice => @book(choice.id)?.part_of(choice.words, use))
  if parts.is_empty() { return false }
  @last_number += 1
  @sheets.push(Sheet { number: @last_number, use, parts })
  true
}

fn Model.facts(self) -> List<Fact> {
  var facts = List<Fact>()
  for book in @books.filter(book => book.source != :sample) {
    facts.push(:pasted(book.id, book.source, book.fixes))
    for position, note in book.notes {
      facts.push(:marked(book.id, position, Note {
        ..note,
        stands: true,
        is_lifted_by_fix: false,
        births: [],
      }))

      if not note.stands {
        facts.push(:lifted(book.id, position, note.is_lifted_by_fix))
      }
    }
  }

  for sheet in @sheets.filter(sheet => sheet.parts.any(part => part.source != :sample)) {
    facts.push(:issued(Sheet { ..sheet, is_recalled: false }))
  }

  facts
}

fn Book.forgets(self, lost: Lost) -> Bool {
  (as_pasted, as_it_reads) = (lost.text == @source.words(), lost.text == @text)
  if not as_pasted and not as_it_reads { return false }
  if lost.sort is none {
    return not (@fixes.get(lost.position) is some(fix)
      and fix.is_rewording
      and fix.words == lost.words)
  }

  note = @notes.get(lost.position) else return true
  if as_it_reads and (lost.is_last or not as_pasted) and note.words != lost.words { return true }
  if as_pasted and (lost.is_first or not as_it_reads) {
    place = @first_place(note.words)
    if lost.words.any(word => not place.has(word)) or (@fixes.is_empty() and place != lost.words) {
      return true
    }
  }

  if lost.sort == :no and @id != lost.id {
    return note.sort != :no or not note.stands or note.uses != Use.all
  }

  if lost.sort != :whole { return note.sort != :no and note.stands }

  // Another pasting may name another keeper.
  @id != lost.id or note.sort != :whole or note.name == ""
}

// Whether someone has to say that the backup is right.
pub fn Model.is_disputed_by(self, backup: Model) -> Bool {
  real_books = backup.books.filter(book => book.source != :sample)
  real_books.any(book => match @book(book.id) {
    some(mine) =>
      mine.source != :sample and (mine.title, mine.speaker) != (book.title, book.speaker)
    none => book.id <= @last_id
  })
    or @sheets.any(sheet => {
      sheet.parts.any(part => part.source != :sample)
        and backup.sheets.has(Sheet { ..sheet, is_recalled: not sheet.is_recalled })
    })
}

pub fn Model.restore(edit self, backup: Model) -> Bool {
  known = backup.facts()
  var caught_up = copy self
  for edit book in caught_up.books {
    later = backup.book(book.id) else continue
    if later.source != book.source
        or later.fixes[..min(book.fixes.size, later.fixes.size)] != book.fixes {
      continue
    }

    for fix in later.fixes[book.fixes.size..] { book.apply(fix) }
  }

  // A phrase that those fixes would lift may have been lifted by hand before them.
  needed = caught_up.facts().filter(fact => fact is not :lifted(_, _, _) or @facts().has(fact))
  if needed.any(fact => not known.has(fact)) { return false }

  // Words that were pasted again by someone who knew of the deletion have a history of their own.
  unknown = @lost.filter(
    lost => not backup.lost.any(theirs => Lost { ..theirs, births: lost.births } == lost)
  )
  if unknown.any(lost => backup.books.any(book => book.forgets(lost))) { return false }
  self = Model {
    ..backup,
    lost: backup.lost + @lost,
    last_id: max(backup.last_id, @last_id),
    last_number: max(backup.last_number, @last_number),
  }

  true
}

// Today's words for a part's label.
fn Model.label_words(self, part: Part) -> List<Int> {
  if part.label == "" { [] } else { @follow(Choice { ..part.choice, words: [0] }).words }
}

// And for all that it printed.
fn Model.words_in(self, part: Part) -> List<Int> {
  Set.of(@label_words(part) + @follow(part.choice).words).keys().sorted()
}

pub fn Model.sheets_with(self, id: Int, words: [Int]) -> List<Int> {
  @sheets
    .filter(
      sheet => sheet.parts.any(
        part => part.choice.id == id and share_a_word(@words_in(part), words)
      )
    )
    .map(sheet => sheet.number)
}

pub fn Model.to_recall(self) -> List<Int> {
  @sheets
    .filter(sheet => not sheet.is_recalled and sheet.parts.any(part => @is_stale(part, sheet.use)))
    .map(sheet => sheet.number)
}

fn Model.is_stale(self, part: Part, use: Use) -> Bool {
  book = @book(part.choice.id) else panic("a quoted book stays")
  (words, extract) = (@words_in(part), @follow(part.choice).words)
  not book.allows(words, use)
    or book.widen(words) != words
    or (book.title, book.speaker, book.thanks_for(words)) != (part.title, part.speaker, part.thanks)
    or (book.spell(@label_words(part)), book.spell(extract)) != (part.label, part.text)
    or (part.label != "" and extract[0] == 0)
}

// A choice takes in the ones that it shares a word with, and stands where the first of them did.
pub fn gather(edit draft: List<Choice>, choice: Choice) {
  touched = draft.filter(kept => kept.id == choice.id and share_a_word(kept.words, choice.words))
  first = touched.first() else return draft.push(choice)
  words = Set.of(choice.words + touched.flat_map(kept => kept.words)).keys().sorted()
  draft = draft
    .filter(kept => kept == first or not touched.has(kept))
    .map(kept => if kept == first { Choice { ..choice, words } } else { kept })
}

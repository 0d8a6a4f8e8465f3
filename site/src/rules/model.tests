// Runs random histories against a model that keeps a set of words for each mark and handout.
import ./archive { Archive }
import ./asking { whom_to_ask }
import ./coverage { runs_in }
import ./handout { Extract }
import ./helpers { counting, extract, issue, no, today, whole, yes }
import ./marks { Lifting, Use }
import ./review { handouts_to_recall }

type Position = Int where 0 <= it < 10
type Sort = yes | no | whole
type Step = mark(Sort, Position, Position, Bool) | lift(Position) | issue(Position, Position, Bool)

data Note { sort: Sort, words: List<Int>, use: Use, stands: Bool = true }
data Sheet { words: List<Int>, use: Use }
data Model { notes: List<Note> = [], sheets: List<Sheet> = [] }

fn use_for(is_online: Bool) -> Use {
  if is_online { :online } else { :home }
}

fn words_between(a: Int, b: Int) -> List<Int> {
  List.filled_by((a - b).abs() + 1, i => min(a, b) + i)
}

fn extract_of(words: [Int]) -> Extract { extract(words[0], words[0] + words.size) }

fn Model.says(self, sort: Sort, word: Int, use: Use) -> Bool {
  @notes.any(note => note.stands and note.sort == sort and note.use == use and note.words.has(word))
}

fn Model.allows(self, word: Int, use: Use) -> Bool {
  @says(:yes, word, use) and not @says(:no, word, use)
}

fn Model.widen(self, words: [Int]) -> List<Int> {
  var wider = Set.of(words)
  for _ in @notes {
    for note in @notes {
      if note.stands and note.sort == :whole and note.words.any(word => wider.has(word)) {
        for word in note.words { wider.add(word) }
      }
    }
  }

  wider.keys().sorted()
}

fn Model.numbers_where(self, is_wanted: fn(Sheet) -> Bool) -> List<Int> {
  List.filled_by(@sheets.size, i => i + 1).filter(number => is_wanted(@sheets[number - 1]))
}

fn take_step(step: Step, edit archive: Archive, edit model: Model) {
  match step {
    :mark(sort, a, b, is_online) => {
      (words, use) = (words_between(a, b), use_for(is_online))
      kind = match sort {
        :yes => yes([use])
        :no => no([use])
        :whole => whole()
      }

      archive.add_mark(extract_of(words), kind, today)
      model.notes.push(Note { sort, words, use })
    }
    :lift(position) => if position < model.notes.size {
      archive.lift_mark(1, position, Lifting { date: today, reason: "" })
      model.notes[position].stands = false
    }
    :issue(a, b, is_online) => {
      (chosen, use) = (words_between(a, b), use_for(is_online))
      words = model.widen(chosen)
      if words.all(word => model.allows(word, use)) { model.sheets.push(Sheet { words, use }) }
      issue(edit archive, [extract_of(chosen)], use: use) catch _ {}
    }
  }
}

test "the archive agrees with a word-by-word model" (steps: List<Step>, a: Position, b: Position) {
  var archive = Archive(), model = Model {}
  _ = archive.add_transcript(counting())

  // Some agreement to begin with lets most histories issue a handout.
  for step in [Step.mark(:yes, 0, 9, false)] + steps { take_step(step, edit archive, edit model) }

  expect archive.handouts.map(handout => handout.quotes[0].extract)
    == model.sheets.map(sheet => extract_of(sheet.words))

  passage = words_between(a, b)
  expect archive.handouts_with(extract_of(passage)).map(handout => handout.number)
    == model.numbers_where(sheet => sheet.words.any(word => passage.has(word)))

  expect handouts_to_recall(archive).map(handout => handout.number)
    == model.numbers_where(sheet => {
      model.widen(sheet.words) != sheet.words
        or sheet.words.any(word => not model.allows(word, sheet.use))
    })

  (transcript, span) = (archive.transcripts[1], extract_of(passage).span)
  held = passage.filter(word => not model.allows(word, :home))
  asked = whom_to_ask(transcript, span, :home).flat_map(ask => ask.passages)
  expect asked.flat_map(part => words_between(part.start, part.end - 1)).sorted() == held

  runs = runs_in(transcript, span, :home)
  expect runs.flat_map(run => List.filled(run.span.size(), run.consent))
    == passage.map(word => transcript.consent(word, :home))
}

// What staff record about a passage, and what that means for each of its words.
import json { Json }
import time { Date }
import unicode
import ./correction { Correction }
import ./editions { descends_from, origin_of }
import ./span { Span }

// Each use is agreed to by itself. None of them implies another.
pub table Use | label: Str    | phrase: Str     | detail: Str {
  classroom   | "Classroom"   | "classroom use" | "Read in class, and handed back"
  home        | "Take-home"   | "take-home use" | "Copies that learners keep"
  online      | "Online"      | "online use"    | "A website, an app or a shared drive"
  publication | "Publication" | "publication"   | "A book or a resource for the public"
}

// What a family has said: which uses it's about, who said it, and anything else worth keeping.
// `by` is empty in a withdrawal that has outlasted a deletion, since that keeps no names.
pub data Wish { uses: List<Use>, by: Text, note: Text }

pub fn Wish.trimmed(self) -> Wish {
  Wish { uses: @uses, by: unicode.trim(@by), note: unicode.trim(@note) }
}

// Only the keeper can agree to this passage. If that's empty, the family's contact is asked about
// it, and anyone can agree.
pub data Protection { reason: Text, keeper: Text }

// Letter for letter, but a macron may have been typed as a separate accent.
pub fn is_same_name(a: Str, b: Str) -> Bool { a == b or unicode.nfc(a) == unicode.nfc(b) }

pub type Kind =
  | phrase(meaning: Text)
  | whole(Protection)
  | acknowledgment(text: Text)
  | agreement(Wish)
  | withdrawal(Wish)

pub data Lifting { date: Date, reason: Text }

// What tells a withdrawal or a protection from every other, on any computer, once a deletion has
// erased its names. It's a number that's drawn at random. A mark from before stamps has none, so
// it's known by its place in its transcript's history, and in its first edition.
pub type Stamp = drawn(Int) | placed(transcript: Int, checksum: u32, position: Size, span: Span)

// A mark is never erased. Once it's lifted it has no effect, and stays as history. Its span follows
// its words through corrections.
pub data Mark {
  span: Span,
  kind: Kind,
  recorded: Date,
  lifted: Lifting? = none,

  // The parts of an agreement's span that were reworded after it was recorded. It doesn't cover
  // them.
  gaps: List<Span> = [],

  // A withdrawal that has come back has the stamp of each deleted mark that it stands for.
  stamps: List<Stamp> = [],
}

// A mark is saved without the fields that have their defaults. If it weren't, the first save of an
// archive from before those fields would use some of the room that's kept for withdrawals.
pub Mark is Json { omits_defaults = true }

pub fn Mark.stands(self) -> Bool { @lifted is none }

pub fn Mark.agrees_to(self, word: Int, use: Use) -> Bool {
  @stands() and @kind is :agreement(wish) and wish.uses.has(use) and @covers(word)
}

pub fn Mark.covers(self, word: Int) -> Bool {
  claim result == is_covered(self, word)

  @span.has(word) and not @gaps.any(gap => gap.has(word))
}

pub fn Mark.withdraws(self, word: Int, use: Use) -> Bool {
  @stands() and @span.has(word) and @kind is :withdrawal(wish) and wish.uses.has(use)
}

pub fn Mark.protects(self) -> Bool { @stands() and @kind is :whole(_) }

pub fn Mark.has_keeper(self) -> Bool { @kind is :whole(protection) and protection.keeper != "" }

// Whether this puts the word in the care of someone who hasn't agreed to it.
pub fn Mark.awaits_keeper(self, marks: [Mark], word: Int, use: Use) -> Bool {
  if not (@stands() and @span.has(word) and @has_keeper()) { return false }
  not marks.any(mark => mark.agrees_to(word, use) and is_same_name(mark.person(), @person()))
}

// This is empty if the mark names nobody.
pub fn Mark.person(self) -> Text {
  match @kind {
    :whole(protection) => protection.keeper
    :agreement(wish) | :withdrawal(wish) => wish.by
    :phrase(_) | :acknowledgment(_) => ""
  }
}

// A withdrawal that has come back from a deleted copy names nobody.
pub fn Mark.has_come_back(self) -> Bool { @kind is :withdrawal(wish) and wish.by == "" }

pub fn Mark.took_words_back(self) -> Bool {
  if @stands() { @kind is :withdrawal(_) } else { @kind is :agreement(_) }
}

fn Mark.after(self, correction: Correction) -> Mark {
  claim has_moved(result, self, correction)

  rewording = correction.rewording else return self
  var moved = Mark {
    ..self,
    span: rewording.moved(@span),
    gaps: @gaps.map(gap => rewording.moved(gap)),
  }

  if not @span.overlaps(rewording.replaced()) { return moved }
  if @kind is :agreement(_) { moved.gaps.push_unique(rewording.written()) }
  if @kind is :phrase(_) and @stands() {
    account = correction.account
    moved.lifted = Lifting {
      date: account.date,
      reason: "{account.by} corrected its words. {account.reason}",
    }
  }

  moved
}

pub fn moved_marks(marks: [Mark], correction: Correction) -> List<Mark> {
  claim result.size == marks.size
    and every position, mark in marks { has_moved(result[position], mark, correction) }
  claim every word: Int, use: Use {
    is_agreed(result, word, use)
      == (origin_of(word, [correction]) is some(origin) and is_agreed(marks, origin, use))
  }

  var moved = List<Mark>()
  for mark in marks { moved.push(mark.after(correction)) }

  proof correcting_keeps_consent(marks, moved, correction)
  moved
}

pub table Consent | label: Str {
  agreed          | "Agreed"
  silent          | "No agreement"
  withdrawn       | "Withdrawn"
}

// A withdrawal outweighs every agreement, even a later one, until it's lifted. Otherwise a yes to
// the whole interview would quietly undo a no to one line of it.
pub fn consent_for(marks: [Mark], word: Int, use: Use) -> Consent {
  claim (result == :agreed) == is_agreed(marks, word, use)
  claim (result == :withdrawn) == is_withdrawn(marks, word, use)

  if marks.any(mark => mark.withdraws(word, use)) { return :withdrawn }
  if marks.any(mark => mark.awaits_keeper(marks, word, use)) { return :silent }
  if marks.any(mark => mark.agrees_to(word, use)) { :agreed } else { :silent }
}

// The rule itself, written without the helpers above so that a slip in them can't hide in it.
pub spec fn is_agreed(marks: [Mark], word: Int, use: Use) -> Bool {
  opaque

  said = marks.filter(mark => mark.lifted is none and mark.span.start <= word < mark.span.end)
  has_yes = any mark in said {
    mark.kind is :agreement(wish) and wish.uses.has(use) and is_covered(mark, word)
  }

  has_no = any mark in said { mark.kind is :withdrawal(wish) and wish.uses.has(use) }
  has_keepers = every mark in said {
    if mark.kind is :whole(protection) and protection.keeper != "" {
      has_said_yes(protection.keeper, marks, word, use)
    }
  }

  has_yes and has_keepers and not has_no
}

pub spec fn is_covered(mark: Mark, word: Int) -> Bool {
  mark.span.start <= word < mark.span.end
    and every gap in mark.gaps { word < gap.start or gap.end <= word }
}

pub spec fn has_said_yes(person: Text, marks: [Mark], word: Int, use: Use) -> Bool {
  any mark in marks {
    mark.lifted is none
      and is_covered(mark, word)
      and mark.kind is :agreement(wish)
      and wish.uses.has(use)
      and unicode.nfc(wish.by) == unicode.nfc(person)
  }
}

pub spec fn is_withdrawn(marks: [Mark], word: Int, use: Use) -> Bool {
  any mark in marks {
    mark.lifted is none
      and mark.span.start <= word < mark.span.end
      and mark.kind is :withdrawal(wish)
      and wish.uses.has(use)
  }
}

pub spec fn has_held_gap(marks: [Mark]) -> Bool {
  any mark in marks {
    mark.lifted is none and mark.kind is :agreement(wish) and any use in wish.uses {
      any gap in mark.gaps {
        any word in gap.start..gap.end { not is_agreed(marks, word, use) }
      }
    }
  }
}

pub spec fn is_in_care(marks: [Mark], word: Int) -> Bool {
  any mark in marks {
    mark.lifted is none
      and mark.span.start <= word < mark.span.end
      and mark.kind is :whole(protection)
      and protection.keeper != ""
  }
}

// Each of the span's words that's in someone's care lies inside that person's own standing yes.
pub spec fn has_each_keepers_yes(marks: [Mark], span: Span, use: Use) -> Bool {
  every passage in marks {
    if passage.lifted is none and passage.kind is :whole(protection) and protection.keeper != "" {
      every word in max(span.start, passage.span.start)..min(span.end, passage.span.end) {
        has_said_yes(protection.keeper, marks, word, use)
      }
    }
  }
}

// Each passage that's still protected is all in the span, or all outside it.
pub spec fn is_intact(marks: [Mark], span: Span) -> Bool {
  every mark in marks {
    if mark.lifted is none and mark.kind is :whole(_) {
      is_inside = span.start <= mark.span.start and mark.span.end <= span.end
      is_inside or mark.span.end <= span.start or span.end <= mark.span.start
    }
  }
}

// Every earlier mark is in its place, on its own words, and says what it said. A lifting is never
// undone or reworded. `corrections` are those that were made in between.
pub spec fn keeps_history(earlier: [Mark], later: [Mark], corrections: [Correction]) -> Bool {
  earlier.size <= later.size and every position, mark in earlier {
    kept = later[position]
    is_on_its_words(kept, mark, corrections)
      and kept.kind == mark.kind
      and kept.recorded == mark.recorded
      and (mark.lifted is none or kept.lifted == mark.lifted)
  }
}

// An agreement covers just the words that it did, apart from any that were reworded.
pub spec fn is_on_its_words(kept: Mark, mark: Mark, corrections: [Correction]) -> Bool {
  if corrections.is_empty() { return kept.span == mark.span and kept.gaps == mark.gaps }
  has_span = every word: Int {
    kept.span.has(word) == descends_from(mark.span, word, corrections)
  }

  has_span and every word in kept.span.start..kept.span.end {
    mark.kind is not :agreement(_)
      or is_covered(kept, word)
        == (origin_of(word, corrections) is some(origin) and is_covered(mark, origin))
  }
}

pub proof fn agreement_has_each_yes(marks: [Mark], span: Span, use: Use) {
  require every word in span.start..span.end { is_agreed(marks, word, use) }
  claim has_each_keepers_yes(marks, span, use)
  claim every word in span.start..span.end {
    any mark in marks { mark.agrees_to(word, use) }
  }
}

pub proof fn only_wishes_count(marks: [Mark], wishes: [Mark], word: Int, use: Use) {
  require every mark in wishes { marks.has(mark) }
  require every mark in marks {
    is_wish = mark.has_keeper() or mark.kind is :agreement(_) | :withdrawal(_)
    if is_wish and mark.stands() and mark.span.has(word) { wishes.has(mark) }
  }

  claim is_agreed(wishes, word, use) == is_agreed(marks, word, use)
  claim is_withdrawn(wishes, word, use) == is_withdrawn(marks, word, use)

  prove every person: Text {
    has_said_yes(person, wishes, word, use) == has_said_yes(person, marks, word, use)
  }
}

proof fn correcting_keeps_consent(earlier: [Mark], later: [Mark], correction: Correction) {
  require earlier.size == later.size
    and every position, mark in earlier { has_moved(later[position], mark, correction) }
  claim every word: Int, use: Use {
    is_agreed(later, word, use)
      == (origin_of(word, [correction]) is some(origin) and is_agreed(earlier, origin, use))
  }

  prove every word: Int, use: Use {
    if origin_of(word, [correction]) is some(origin) {
      is_agreed(later, word, use) == is_agreed(earlier, origin, use)
    }
  } by {
    if origin_of(word, [correction]) is some(origin) {
      agrees_alike(later, word, earlier, origin, use)
    }
  }
}

spec fn says_the_same(kept: Mark, word: Int, mark: Mark, origin: Int) -> Bool {
  kept.kind == mark.kind
    and (mark.kind is :phrase(_) or kept.lifted == mark.lifted)
    and (kept.span.start <= word < kept.span.end) == (mark.span.start <= origin < mark.span.end)
    and (mark.kind is not :agreement(_) or is_covered(kept, word) == is_covered(mark, origin))
}

proof fn agrees_alike(later: [Mark], word: Int, earlier: [Mark], origin: Int, use: Use) {
  require earlier.size == later.size
    and every position, mark in earlier { says_the_same(later[position], word, mark, origin) }
  claim is_agreed(later, word, use) == is_agreed(earlier, origin, use)

  prove every position, kept in later { says_the_same(kept, word, earlier[position], origin) }
}

spec fn has_moved(kept: Mark, mark: Mark, correction: Correction) -> Bool {
  is_spoiled = mark.kind is :phrase(_)
    and mark.lifted is none
    and correction.rewording is some(made)
    and mark.span.overlaps(made.replaced())
  (kept.kind, kept.recorded, kept.stamps) == (mark.kind, mark.recorded, mark.stamps)
    and (if is_spoiled { kept.lifted is not none } else { kept.lifted == mark.lifted })
    and is_on_its_words(kept, mark, [correction])
    and kept.span.end <= max(mark.span.end - correction.old_end(), 0) + correction.new_end()
}

import time { Date }
import ./marks { Kind, Protection, Use, Wish }
import ./span { Span }
import ./transcript { Details, Transcript }

pub const today = Date { year: 2027, month: 1, day: 8 }

pub fn span(start: Size, end: Size) -> Span { Span { start, end } }

// Ten words, which count from zero so that each one names its own position.
pub fn counting() -> Transcript {
  details = Details { title: "Counting", speaker: "Kuia", contact: "Hine" }
  text = "kore tahi rua toru whā rima ono whitu waru iwa"
  Transcript.from_text(details, text) else panic("the text isn't empty")
}

pub fn yes(uses: List<Use>) -> Kind { :agreement(Wish { uses, by: "Hine", note: "" }) }

pub fn no(uses: List<Use>) -> Kind { :withdrawal(Wish { uses, by: "Rangi", note: "" }) }

pub fn whole(keeper: Str = "") -> Kind { :whole(Protection { reason: "A story", keeper }) }

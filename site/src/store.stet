// The archive, as it's saved in this browser. Each change is made to the newest saved copy, so a
// withdrawal in another tab is never missed.
import json
import locale
import storage
import time { Date }
import ./rescue
import ./room
import ./rules/archive { Archive, Refusal }
import ./rules/backups { Rewrite, keeps_record }
import ./rules/correction { Account }
import ./rules/handout { Draft, Extract }
import ./rules/marks { Kind, Lifting, Stamp }
import ./rules/review { handouts_to_recall }
import ./rules/samples { sample_archive }
import ./rules/transcript { Details, Transcript }

pub const key = "archive"

// The area :unsent outlasts a crash of the browser, which could otherwise lose a withdrawal.
live saved = storage.slot(key, sample_archive(), area: :unsent, shows_notice: false)

pub live archive = @saved.value
pub live has_save_failed = @saved.has_failed
pub live is_unreadable = @saved.is_unreadable
pub live to_recall = handouts_to_recall(@archive)

pub fn today() -> Date {
  locale.local_date(Clock.now()) else panic("the clock is within the calendar")
}

pub fn catch_up() { @saved.read_again() }

// Saves what this tab has, in the place of whatever is there, if its last save failed.
pub fn save_again() {
  if @has_save_failed { @saved.set(@archive) }
}

fn save<R: Owned, E>(make_change: pure fn(edit Archive) -> R fails E) -> R fails E {
  answer = @saved.change(make_change)
  rescue.look_for_copies()
  answer
}

fn change<R: Owned, E>(make_change: pure fn(edit Archive) -> R fails E) -> R fails E {
  save(archive => apply(edit archive, make_change))
}

// Tries a change on a copy, and says what saving it would take. A change that fails to save stays
// in this tab, and makes every later save fail too.
fn rehearse<R: Owned, E>(make_change: pure fn(edit Archive) -> R fails E) -> room.Save fails E {
  @saved.read_again()
  var changed = copy @archive
  _ = make_change(edit changed)
  room.Save {
    size: json.encode(changed).utf16_size(),
    replaced: room.taken_by(key),
    is_over_unreadable: @is_unreadable,
  }
}

// A change that adds a transcript, a handout, a phrase, an agreement or a correction has to leave
// room for withdrawals.
fn grow<R: Owned>(make_change: pure fn(edit Archive) -> R fails Refusal) -> R {
  if not rehearse(make_change).leaves_reserve() { fail Refusal.nearly_full }
  change(make_change)
}

// The claim is proved for each change that the page makes, including any that's added later.
fn apply<R: Owned, E>(edit archive: Archive, make_change: pure fn(edit Archive) -> R fails E) -> R
    fails E {
  claim keeps_record(old archive, archive)
  claim every retraction in (old archive).retractions { archive.retractions.has(retraction) }

  // A number that has been printed is never free again, even if its record was a sample's.
  claim archive.next_number >= (old archive).next_number

  make_change(edit archive)
}

// Returns the transcript's id. The acknowledgment covers all of it, and may be empty.
pub fn add_transcript(take transcript: Transcript, acknowledgment: Str) -> Int {
  date = today()
  if not acknowledgment.is_empty() {
    transcript.add_mark(transcript.all(), :acknowledgment(acknowledgment), date)
  }

  grow(archive => archive.add_transcript(transcript, date))
}

pub fn edit_details(id: Int, opened: Details, edited: Details) {
  change(archive => {
    details = archive.transcripts.get(id)?.details else fail Refusal.missing
    archive.set_details(id, details.with_edits(opened, edited))
  })
}

pub fn remove_transcript(id: Int) { save(archive => archive.remove_transcript(id)) }

pub fn add_mark(passage: Extract, kind: Kind) {
  date = today()
  match kind {
    :phrase(_) | :agreement(_) => grow(archive => archive.add_mark(passage, kind, date))
    :acknowledgment(_) => change(archive => archive.add_mark(passage, kind, date))
    :whole(_) | :withdrawal(_) => {
      stamp = Stamp.drawn(Random.below(1 << 48))
      change(archive => archive.add_mark(passage, kind, date, stamps: [stamp]))
    }
  }
}

pub fn correct(passage: Extract, text: Str, account: Account) {
  grow(archive => archive.correct(passage, text, account))
}

pub fn lift_mark(id: Int, position: Size, reason: Str) {
  lifting = Lifting { date: today(), reason }
  change(archive => archive.lift_mark(id, position, lifting))
}

pub fn set_recalled(number: Int, is_recalled: Bool) {
  date = if is_recalled { some(today()) } else { none }
  change(archive => archive.set_recalled(number, date))
}

pub fn issue(draft: Draft) -> Int {
  date = today()
  grow(archive => archive.issue(archive.followed_draft(draft), date))
}

pub fn remove_samples() { change(archive => archive.remove_samples()) }

// Only the first two change anything. A backup is `outdated` if it would forget something, or make
// a rewrite that wasn't accepted. One that's `unsaved` is in this tab alone, like any such change.
pub type Restoring = saved | unsaved | outdated | no_room | unreadable_in_way

pub fn restore(backup: Archive, accepted: [Rewrite]) -> Restoring {
  planned = rehearse(archive => {
    if not backups.restore(edit archive, backup, accepted) { fail Restoring.outdated }
  }) catch outcome {
    return outcome
  }

  if not planned.fits() {
    is_in_way = planned.fits_after_discarding(rescue.size_of_copies())
    return if is_in_way { :unreadable_in_way } else { :no_room }
  }

  if not change(archive => backups.restore(edit archive, backup, accepted)) { return :outdated }
  if @has_save_failed { return :unsaved }

  // A backup that has just the samples changes nothing here, so the slot leaves that text alone.
  if @is_unreadable { :unreadable_in_way } else { :saved }
}

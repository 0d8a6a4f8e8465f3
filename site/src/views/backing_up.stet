// Backups, and warnings about what's saved. The archive is nowhere but in this browser.
import browser
import icons { Icon }
import json
import locale
import uploads
import widgets/dialog
import widgets/toasts
import ../drafting
import ../rescue
import ../rules/archive { Archive }
import ../rules/backups { Rewrite, may_replace, rewrites_by }
import ../rules/transcript { Details }
import ../store

pub view Backups() {
  <div class="backups">
    <p>
      "Everything is kept in this browser, and nothing is sent anywhere. "
      "A backup has every word, even those that are withdrawn, so keep it safe."
    </p>
    <div class="row">
      <button on.click={download_backup()}><Icon name={icons.download}/>"Download a backup"</button>
      <uploads.FileButton
        accept=".json"
        multiple={false}
        on.files={for file in value { restore(file) }}
      >
        <Icon name={icons.upload}/>"Restore a backup"
      </uploads.FileButton>
      if rescue.has_copy {
        <button on.click={download_unreadable()}>"Download what couldn’t be read"</button>
        <button on.click={discard_unreadable()}>"Discard what couldn’t be read"</button>
      }
      if store.archive.has_samples() {
        <button class="ghost" on.click={remove_samples()}>"Remove the samples"</button>
      }
    </div>
  </div>
}

pub view StorageWarning() {
  if store.has_save_failed {
    <div class="alert danger" role="alert">
      <span>
        "This browser couldn’t save your latest changes, and they’ll be lost when the page closes. "
        "Nothing can be printed until it can."
      </span>
      <button type="button" on.click={download_backup()}>"Download a backup now"</button>
    </div>
  }
  if store.is_unreadable {
    <div class="alert danger" role="alert">
      <span>
        "What was saved here can’t be read, so these are the samples. Keep a copy of it before you go on."
      </span>
      <button type="button" on.click={download_unreadable()}>"Download what was saved"</button>
      <button type="button" on.click={discard_unreadable()}>"Discard what was saved"</button>
    </div>
  } else if drafting.has_save_failed and not store.has_save_failed {
    <p class="alert warning" role="alert">
      "This browser couldn’t save the draft, and its latest changes will be lost when the page closes."
    </p>
  }
}

fn download_backup() {
  Files.download(File([json.encode(store.archive)], "elders-words-{store.today()}.json"))
}

fn download_unreadable() {
  text = rescue.offered_text() else return
  Files.download(File([text], "elders-words-unreadable.json"))
}

action discard_unreadable() {
  skip if running

  text = rescue.offered_text() else return
  if await dialog.confirm(
    "Discard what couldn’t be read?",
    detail: "It will be erased for good, and it may hold wishes that no backup has. Download it first, in case it can be repaired.",
    accept: "Discard",
    is_destructive: true,
  ) {
    rescue.discard(text)
  }
}

action restore(file: File) {
  skip if running

  text = await Files.read_text(file) else ""
  backup =
    json.try_decode<Archive>(text) else return refuse("That file isn’t a backup from this page.")
  transcripts = backup.transcripts.size.with_noun("transcript", "transcripts")
  handouts = backup.handouts.size.with_noun("handout", "handouts")
  detail = "It has {transcripts} and {handouts}. It replaces what’s here, and empties the draft."
  if not await dialog.confirm("Restore this backup?", detail: detail, accept: "Restore") { return }
  if not may_replace(backup, store.archive) {
    return refuse(
      "That backup lacks a transcript, a correction, a mark or a handout that was recorded here."
    )
  }

  rewrites = rewrites_by(backup, store.archive)
  if not rewrites.is_empty() and not await accepts(rewrites) { return }
  match store.restore(backup, rewrites) {
    :saved => {
      drafting.clear()
      say_restored()
    }
    :unsaved => {
      drafting.clear()
      toasts.show(
        "This browser couldn’t save the backup, so it will be gone when the page closes.",
        kind: :error,
        duration: 15s,
      )
    }
    :outdated => refuse("Something has just been recorded here that the backup lacks.")
    :no_room => refuse("This browser’s storage has no room for that backup.")
    :unreadable_in_way => refuse(
      "That backup can’t be saved, because data that can’t be read is in the way. Download that, discard it, and try again."
    )
  }
}

fn say_restored() { toasts.show("The backup is restored.", kind: :success) }

fn accepts(rewrites: [Rewrite]) -> Bool {
  await dialog.confirm(
    "This backup may be out of date. Is it right?",
    detail: rewrites.map(describe).join(" "),
    accept: "Yes, restore it",
    is_destructive: true,
  )
}

fn describe(rewrite: Rewrite) -> Text {
  match rewrite {
    :details(here, there) => "“{here.title}”: {locale.list(changes_between(here, there))}."
    :recall(number, true) => "Handout {number} will be marked as recalled."
    :recall(number, false) => "Handout {number} will no longer be marked as recalled."
    :undeletion(title) => {
      warning = "It comes back without any protection, acknowledgment or new name that came later."
      "“{title}” seems to have been deleted here. {warning}"
    }
  }
}

fn changes_between(here: Details, there: Details) -> List<Text> {
  fields: List<(Str, Str, Str)> = [
    ("the title", here.title, there.title),
    ("the speaker", here.speaker, there.speaker),
    ("the dialect", here.dialect, there.dialect),
    ("the family’s contact", here.contact, there.contact),
    ("how to reach them", here.how_to_reach, there.how_to_reach),
  ]
  fields
    .filter(((_, from, to)) => from != to)
    .map(((name, from, to)) => "{name} goes from “{from}” to “{to}”")
}

fn refuse(reason: Str) {
  toasts.show("{reason} Nothing was changed.", kind: :error, duration: 15s)
}

action remove_samples() {
  skip if running

  detail =
    "Their handouts go too. A sample stays if it shares a handout with a transcript of yours."
  if await dialog.confirm(
    "Remove the samples?",
    detail: detail,
    accept: "Remove",
    is_destructive: true,
  ) {
    store.remove_samples()
  }
}

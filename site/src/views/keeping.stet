// Backups, and warnings about what's saved. The archive is nowhere but in this browser.
import browser
import icons { Icon }
import json
import uploads
import widgets/dialog
import widgets/toasts
import ../drafting
import ../rules/archive { Archive }
import ../store

pub view Keeping() {
  <div class="keeping">
    <p>
      "Everything is kept in this browser, and nothing is sent anywhere. "
      "A backup has every word, even those that are withdrawn, so keep it safe."
    </p>
    <div class="row">
      <button on.click={download_backup()}><Icon name={icons.download}/>"Download a backup"</button>
      <uploads.FileButton
        accept=".json"
        multiple={false}
        on.files={for file in value { restore(file) }}
      >
        <Icon name={icons.upload}/>"Restore a backup"
      </uploads.FileButton>
      if store.archive.has_samples() {
        <button class="ghost" on.click={remove_samples()}>"Remove the samples"</button>
      }
    </div>
  </div>
}

pub view StorageWarning() {
  if store.has_save_failed {
    <div class="alert danger" role="alert">
      <span>
        "This browser couldn’t save your latest changes, and they’ll be lost when the page closes. "
        "Nothing can be printed until it can."
      </span>
      <button type="button" on.click={download_backup()}>"Download a backup now"</button>
    </div>
  } else if store.is_unreadable {
    <div class="alert danger" role="alert">
      <span>
        "What was saved here can’t be read, so these are the samples. Keep a copy of it before you go on."
      </span>
      <button type="button" on.click={download_unreadable()}>"Download what was saved"</button>
    </div>
  }
}

fn download_backup() {
  Files.download(File([json.encode(store.archive)], "elders-words-{store.today()}.json"))
}

fn download_unreadable() {
  Files.download(File([store.saved_text()], "elders-words-unreadable.json"))
}

action restore(file: File) {
  skip if running

  text = await Files.read_text(file) else ""
  backup =
    json.try_decode<Archive>(text) else return refuse("That file isn’t a backup from this page.")
  transcripts = backup.transcripts.size.with_noun("transcript", "transcripts")
  handouts = backup.handouts.size.with_noun("handout", "handouts")
  detail = "It has {transcripts} and {handouts}. It replaces what’s here, and empties the draft."
  if not await dialog.confirm("Restore this backup?", detail: detail, accept: "Restore") { return }
  if not store.restore(backup) {
    return refuse("That backup lacks a transcript, a mark or a handout that was recorded here.")
  }

  drafting.clear()
  toasts.show("The backup is restored.", kind: :success)
}

fn refuse(reason: Str) {
  toasts.show("{reason} Nothing was changed.", kind: :error, duration: 15s)
}

action remove_samples() {
  skip if running

  detail =
    "Their handouts go too. A sample stays if it shares a handout with a transcript of yours."
  if await dialog.confirm(
    "Remove the samples?",
    detail: detail,
    accept: "Remove",
    is_destructive: true,
  ) {
    store.remove_samples()
  }
}

// Elders' Words in Lessons. The rules are in rules/, and each screen has a file in views/.
import widgets/dialog
import ./drafting
import ./rescue
import ./room
import ./store
import ./views/backing_up
import ./views/compose
import ./views/issued
import ./views/layout { Layout }
import ./views/library
import ./views/paste
import ./views/phrases
import ./views/reader
import ./views/register
import ./views/verdict

// The archive is saved only through `store.change`, which has to keep its record, or by deleting
// one transcript, or in the place of one that can't be read. A new kind of change goes through that
// too, and not in this list.
claim never uses Storage.set except [
  store.change,
  store.remove_transcript,
  rescue.discard,
  drafting.change,
  room.set_filler,
]

// Nothing is sent anywhere, and these are the only controls that let words leave the page.
claim never uses network
claim never uses Clipboard.write except [issued.copy_text, verdict.copy_request]
claim never uses Files.download except [backing_up.download_backup, backing_up.download_unreadable]

// Nothing is deleted, replaced or taken off the list to recall until someone has confirmed it.
claim before store.remove_transcript(_) { dialog.confirm returned true }
claim before store.remove_samples() { dialog.confirm returned true }
claim before rescue.discard(_) { dialog.confirm returned true }
claim before store.restore(_, _) { dialog.confirm returned true }
claim before store.set_recalled(_, is_recalled) { not is_recalled or dialog.confirm returned true }

// The page says that a backup is restored only once it's saved.
claim before backing_up.say_restored() { store.restore returned :saved }

view NotFound() at else in Layout {
  <title>"Not found"</title>
  <main class="flow narrow">
    <h1>"There’s nothing at this address"</h1>
    <p><a href="/">"Go to the transcripts"</a></p>
  </main>
}

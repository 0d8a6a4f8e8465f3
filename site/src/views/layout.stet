// The bar and the notices that every screen shares.
import icons { Icon }
import router
import widgets/dialog
import widgets/toasts
import ../drafting
import ../store
import ./backing_up { StorageWarning }
import ./paste

pub view Layout(children: view()) {
  live section = router.segments().first() else ""
  live has_unsaved_work = store.has_save_failed or drafting.has_save_failed or paste.is_begun
  live leaving = router.hold_before_leaving(@has_unsaved_work, "Leave without saving?")

  // That work outlasts a move to another screen, so only a reload or a close is asked about.
  task let_moves_through {
    run while @leaving.is_held

    @leaving.go_on()
  }

  <div class="shell">
    <header>
      <a class="brand" href="/"><Icon name={icons.feather}/>"Elders’ Words in Lessons"</a>
      <nav>
        <a href="/" aria-current={if @section is "" | "transcripts" | "paste" { "page" }}>
          <Icon name={icons.book_open}/>"Transcripts"
        </a>
        <a href="/phrases" aria-current={if @section == "phrases" { "page" }}>
          <Icon name={icons.languages}/>"Phrases"
        </a>
        <a href="/draft" aria-current={if @section == "draft" { "page" }}>
          <Icon name={icons.pencil_line}/>"Draft"
          if not drafting.draft.extracts.is_empty() {
            <span class="badge primary">"{drafting.draft.extracts.size}"</span>
          }
        </a>
        <a href="/handouts" aria-current={if @section == "handouts" { "page" }}>
          <Icon name={icons.files}/>"Handouts"
          if not store.to_recall.is_empty() {
            <span class="badge danger">
              "{store.to_recall.size}"<span class="sr-only">" to recall"</span>
            </span>
          }
        </a>
      </nav>
    </header>
    <StorageWarning/>
    children()
    <dialog.ConfirmDialog/>
    <toasts.ToastList/>
  </div>
}

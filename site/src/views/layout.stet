// The bar and the notices that every screen shares.
import icons { Icon }
import router
import widgets/dialog
import widgets/toasts

pub view Layout(children: view()) {
  live section = router.segments().first() else "transcripts"

  <div class="shell">
    <header>
      <a class="brand" href="/"><Icon name={icons.feather}/>"Elders’ Words in Lessons"</a>
      <nav>
        <a href="/" aria-current={if @section == "transcripts" { "page" }}>
          <Icon name={icons.book_open}/>"Transcripts"
        </a>
      </nav>
    </header>
    children()
    <dialog.ConfirmDialog/>
    <toasts.ToastList/>
  </div>
}

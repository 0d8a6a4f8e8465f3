// The handouts that contain any of a passage.
import ../rules/handout { Extract }
import ../rules/marks { Use }
import ../rules/review { status_of }
import ../store
import ./register { StatusBadge }

// `withdrawing` has the uses that are about to be withdrawn, to show what that would do. There are
// no links then, since following one would leave the withdrawal unsaved.
pub view Tracing(passage: Extract, withdrawing: List<Use>? = none) {
  live handouts = store.archive.handouts_with(passage)

  <div class="tracing">
    if @handouts.is_empty() {
      <h3>"No handout has any of these words"</h3>
    } else {
      <h3>"{@handouts.size.with_noun("handout has", "handouts have")} some of these words"</h3>
      <ul>
        for handout in @handouts {
          status = status_of(store.archive, handout)
          <li>
            <div>
              if withdrawing is none {
                <a href="/handouts/{handout.number}">{handout.heading.title}</a>
              } else {
                "{handout.heading.title}"
              }
              <small>
                "No. {handout.number} · {handout.use.label} · {handout.heading.teacher}"
              </small>
            </div>
            if status == :in_use and withdrawing is some(uses) and uses.has(handout.use) {
              <span class="badge warning">"Will need recall"</span>
            } else {
              <StatusBadge status={status}/>
            }
          </li>
        }
      </ul>
    }
  </div>
}

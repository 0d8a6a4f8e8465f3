// Says when a paste or a correction has brought a deleted transcript's withdrawals back.
import widgets/toasts
import ../rules/marks { Mark }
import ../store

const notice = "An earlier withdrawal still stands, or a passage was in someone’s care, in a copy that was deleted. Those words are withdrawn from every use."

// `earlier` has the marks that the transcript had before that.
pub fn warn_of_returns(id: Int, earlier: [Mark]) {
  if count_returned(store.archive.transcripts[id].marks) > count_returned(earlier) {
    toasts.show(notice, kind: :warning, duration: 30s)
  }
}

fn count_returned(marks: [Mark]) -> Int { marks.count(mark => mark.has_come_back()) }

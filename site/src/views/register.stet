// The record of every handout that has been issued.
import fields
import locale
import time { Date }
import extra/data_table { DataTable }
import ../rules/handout { Handout }
import ../rules/review { Status, status_of }
import ../store
import ./layout { Layout }

data Entry {
  number: Int,
  title: Text,
  audience: Text,
  teacher: Text,
  use: Text,
  issued: Date,
  status: Status,
}

Entry is fields.Fields

fn entry_for(handout: Handout, status: Status) -> Entry {
  heading = handout.heading
  Entry {
    number: handout.number,
    title: heading.title,
    audience: heading.audience,
    teacher: heading.teacher,
    use: handout.use.label,
    issued: handout.issued,
    status,
  }
}

view Register() at "/handouts" in Layout {
  live entries = store.archive.handouts.reversed()
    .map(handout => { entry_for(handout, status_of(store.archive, handout)) })
  live statuses = Status.all.map(status => {
    data_table.FilterOption { value: status.name, label: status.label }
  })

  live columns = [
    data_table.column("title", "Handout"),
    data_table.column("number", "No."),
    data_table.column("audience", "For"),
    data_table.column("teacher", "Issued by"),
    data_table.column("use", "Use", filter: true),
    data_table.column("issued", "Date"),
    data_table.column("status", "Status", filter: true, options: @statuses),
  ]
  live table = data_table.table(@entries, entry => "{entry.number}", @columns)

  <title>"Handouts"</title>
  <main class="flow">
    <hgroup>
      <h1>"Handouts"</h1>
      <p>"Everything that has gone out, checked against what the families wish today."</p>
    </hgroup>
    if @entries.is_empty() {
      <p class="empty">"Nothing has been issued yet."</p>
    } else {
      <DataTable table={@table} label="Handouts">
        view cell(entry, field) {
          match field {
            "title" => <a class="row-link" href="/handouts/{entry.number}">{entry.title}</a>
            "issued" => "{locale.date(entry.issued)}"
            "status" => <StatusBadge status={entry.status}/>
            else => "{@table.cell_text(entry, field)}"
          }
        }
      </DataTable>
    }
  </main>
}

pub view StatusBadge(status: Status) {
  <span class="badge" class.success={status == :in_use} class.danger={status == :to_recall}>
    {status.label}
  </span>
}

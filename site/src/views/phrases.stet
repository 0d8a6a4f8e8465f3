// A teacher's way in: find a phrase, and open its transcript there.
import fields
import extra/data_table { DataTable }
import ../drafting
import ../rules/lines { with_newlines }
import ../rules/marks { Use }
import ../rules/phrasebook { phrases_in }
import ../store
import ./layout { Layout }
import ./messages { address_of }

data Entry { position: Size, phrase: Text, meaning: Text, speaker: Text, uses: List<Use> }
Entry is fields.Fields

view Phrases() at "/phrases" in Layout {
  live phrases = phrases_in(store.archive)
  live entries = List.filled_by(@phrases.size, position => {
    found = @phrases[position]
    Entry {
      position,
      phrase: with_newlines(found.text),
      meaning: found.meaning,
      speaker: found.speaker,
      uses: found.uses,
    }
  })

  live uses = Use.all.map(use => data_table.FilterOption { value: use.name, label: use.label })
  live columns = [
    data_table.column("phrase", "Phrase"),
    data_table.column("meaning", "Meaning"),
    data_table.column("speaker", "Speaker", filter: true),
    data_table.column("uses", "Agreed for", sortable: false, filter: true, options: @uses),
  ]
  live table = data_table.table(@entries, entry => "{entry.position}", @columns)

  <title>"Useful phrases"</title>
  <main class="flow">
    <hgroup>
      <h1>"Useful phrases"</h1>
      <p>
        "Each is spelled as its speaker’s transcript has it. You can search with or without macrons."
      </p>
    </hgroup>
    if @entries.is_empty() {
      <p class="empty">
        "No phrases are marked yet. Select some words in a transcript to mark one."
      </p>
    } else {
      <DataTable table={@table} label="Phrases">
        view cell(entry, field) {
          found = @phrases.get(entry.position) else return
          match field {
            "phrase" => {
              <a class="row-link" lang="mi" href={address_of(found.extract, drafting.draft.use)}>
                {entry.phrase}
              </a>
              if found.is_in_passage { <small>"Only with its whole passage"</small> }
            }
            "uses" => <Uses uses={entry.uses}/>
            else => "{@table.cell_text(entry, field)}"
          }
        }
      </DataTable>
    }
  </main>
}

view Uses(uses: [Use]) {
  <span class="uses">
    for use in uses { <span class="badge success">{use.label}</span> }
    if uses.is_empty() { <span class="badge">"Not released"</span> }
  </span>
}

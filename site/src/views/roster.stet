// The table of singers.
import fields
import icons { Icon }
import extra/data_table
import ../rules/chart { Chart }
import ../rules/singer { Confidence, Mobility, Part, Singer }
import ../state
import ../words/units { Units }
import ./singer_form { EditSinger }

data Entry {
  id: Int,
  name: Text,
  part: Part,
  height: Int,
  confidence: Confidence,
  mobility: Mobility,
  place: Text,
  // The search reads these, since the columns sort by a number and a case.
  height_text: Text,
  mobility_text: Text,
}

pub Entry is fields.Fields

const columns = [
  data_table.column("name", "Name"),
  data_table.column("part", "Part"),
  data_table.column("height", "Height", searchable: false, also_shows: ["height_text"]),
  data_table.column("confidence", "Confidence"),
  data_table.column("mobility", "Steps", also_shows: ["mobility_text"]),
  data_table.column("place", "Place"),
  data_table.actions_column("Actions", width: 96),
]

fn entries_of(singers: [Singer], chart: Chart?, units: Units, search: Str) -> List<Entry> {
  singers.map(singer => Entry {
    id: singer.id,
    name: singer.name,
    part: singer.part,
    height: singer.height,
    confidence: singer.confidence,
    mobility: singer.mobility,
    place: chart?.spot_of(singer.id)?.place.label()
      else if singer.is_away { "Away" } else { "No place yet" },
    height_text: sought_height(units.height(singer.height), search),
    mobility_text: singer.mobility.label,
  })
}

// A height is only found by its whole number, or "Step 1" would find everyone who's on any step.
fn sought_height(shown: Str, search: Str) -> Text {
  if search.contains(shown.cut(' ').0.cut('"').0) { shown } else { "" }
}

pub view Roster() {
  // The singer as they were when the form opened.
  var edited: Singer? = none
  var query = data_table.Query {}

  live entries = entries_of(state.asked_choir.singers, state.chart, state.units, @query.search)
  live table = data_table.table(
    @entries,
    entry => "{entry.id}",
    columns,
    query: @query,
    default_sort: "part",
    is_paged: false,
    on.query: @query = value,
  )

  <div class="row">
    <h2>{@entries.size.with_noun("singer", "singers")}</h2>
    <div class="end"><data_table.Search table={@table} label="Find a singer"/></div>
  </div>
  <data_table.Table
    table={@table}
    label="Singers"
    class="roster"
    empty="Nobody is in the choir yet. Add your first singer."
  >
    view cell(entry, field) {
      <Cell entry={entry} field={field} on.change={@edited = state.asked_choir.singer(entry.id)}/>
    }
  </data_table.Table>
  if @edited is some(singer) {
    <EditSinger key={singer.id} singer={singer} on.close={@edited = none}/>
  }
}

view Cell(entry: Entry, field: Str, on.change) {
  match field {
    "name" => <strong>{entry.name}</strong>
    "part" => <span><span class="swatch part-{entry.part.name}"></span>" {entry.part.label}"</span>
    "height" => "{state.units.height(entry.height)}"
    "confidence" => <span class={class_of(entry.confidence)}>{entry.confidence.label}</span>
    "mobility" => <span class={if entry.mobility == :climbs { "muted" } else { "badge primary" }}>
      {entry.mobility.label}
    </span>
    "place" => "{entry.place}"
    else => {
      <button class="ghost icon small" aria-label="Edit {entry.name}" on.click={on.change()}>
        <Icon name={icons.pencil}/>
      </button>
      <button class="ghost icon small" aria-label="Remove {entry.name}" on.click={remove(entry)}>
        <Icon name={icons.trash_2}/>
      </button>
    }
  }
}

table class_of(confidence: Confidence) -> Literal {
  :unsure => "badge warning"
  :steady => "muted"
  :strong => "badge success"
}

fn remove(entry: Entry) {
  state.change(:remove(state.asked_choir.singer(entry.id) else return))
}

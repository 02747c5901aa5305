// The table of singers.
import fields
import icons { Icon }
import extra/data_table
import ../rules/chart { Chart }
import ../rules/singer { Confidence, Singer }
import ../state
import ../words/units { Units }
import ./singer_form { EditSinger }

// One row. The columns sort by the singer's own fields, and the rest is the text that they show.
data Entry {
  singer: Singer,
  height: Text,
  steps: Text,
  place: Text,
  // The search reads this in place of `height`. It's blank unless she has typed the whole number,
  // or the 1 of "Step 1" would be found in nearly every height.
  height_if_sought: Text,
}

pub Entry is fields.Fields

// The search reads each column's own field, and those in its `also_shows`.
const columns = [
  data_table.column("singer.name", "Name"),
  data_table.column("singer.part", "Part"),
  data_table.column("singer.height", "Height", searchable: false, also_shows: ["height_if_sought"]),
  data_table.column("singer.confidence", "Confidence"),
  data_table.column("singer.mobility", "Steps", also_shows: ["steps"]),
  data_table.column("place", "Place"),
  data_table.actions_column("Actions", width: 96),
]

fn entry_of(singer: Singer, chart: Chart?, units: Units, search: Str) -> Entry {
  height = units.height(singer.height)
  Entry {
    singer,
    height,
    steps: singer.mobility.label,
    place: chart?.spot_of(singer.id)?.place.label()
      else if singer.is_away { "Away" } else { "No place yet" },
    height_if_sought: if search.contains(units.height_number(singer.height)) { height } else { "" },
  }
}

pub view Roster() {
  // The singer as they were when the form opened.
  var edited: Singer? = none
  var query = data_table.Query {}

  live entries = state.asked_choir.singers.map(
    singer => entry_of(singer, state.chart, state.units, @query.search)
  )
  live table = data_table.table(
    @entries,
    entry => "{entry.singer.id}",
    columns,
    query: @query,
    default_sort: "singer.part",
    is_paged: false,
    on.query: @query = value,
  )

  <div class="row">
    <h2>{@entries.size.with_noun("singer", "singers")}</h2>
    <div class="end"><data_table.Search table={@table} label="Find a singer"/></div>
  </div>
  <data_table.Table
    table={@table}
    label="Singers"
    class="roster"
    empty="Nobody is in the choir yet. Add your first singer."
  >
    view cell(entry, field) {
      <Cell
        entry={entry}
        field={field}
        on.change={@edited = state.asked_choir.singer(entry.singer.id)}
      />
    }
  </data_table.Table>
  if @edited is some(singer) {
    <EditSinger key={singer.id} singer={singer} on.close={@edited = none}/>
  }
}

view Cell(entry: Entry, field: Str, on.change) {
  singer = entry.singer

  match field {
    "singer.name" => <strong>{singer.name}</strong>
    "singer.part" => <span>
      <span class="swatch part-{singer.part.name}"></span>" {singer.part.label}"
    </span>
    "singer.height" => "{entry.height}"
    "singer.confidence" => <span class={class_of(singer.confidence)}>
      {singer.confidence.label}
    </span>
    "singer.mobility" => <span class={if singer.can_climb() { "muted" } else { "badge primary" }}>
      {entry.steps}
    </span>
    "place" => "{entry.place}"
    else => {
      <button class="ghost icon small" aria-label="Edit {singer.name}" on.click={on.change()}>
        <Icon name={icons.pencil}/>
      </button>
      <button
        class="ghost icon small"
        aria-label="Remove {singer.name}"
        on.click={remove(singer.id)}
      >
        <Icon name={icons.trash_2}/>
      </button>
    }
  }
}

table class_of(confidence: Confidence) -> Literal {
  :unsure => "badge warning"
  :steady => "muted"
  :strong => "badge success"
}

fn remove(id: Int) {
  state.change(:remove(state.asked_choir.singer(id) else return))
}

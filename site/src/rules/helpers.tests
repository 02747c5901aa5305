// Small choirs for tests, drawn as text.
import ./chart { Chart, Places }
import ./choir { Choir, Formation }
import ./risers { Place, Risers }
import ./singer { Part, Singer }

// Reads rows of words, the floor first. A word is "." for an empty place, or else the singer's
// name. That begins with a part's letter, and may have "!" for strong, "?" for unsure, "_" for no
// steps and "h" for a chair. Everyone is 165 cm tall, and ids count from 1.
pub fn drawn(rows: [Str], formation: Formation = :side_by_side) -> (Choir, Places) {
  var singers = List<Singer>(), places = Places(), columns = 3
  for row, line in rows {
    for column, word in line.words().list() {
      columns = max(columns, column + 1)
      if word == "." { continue }
      singers.push(singer_called(word, singers.size + 1))
      places[singers.size] = Place { row, column }
    }
  }

  risers = Risers { rows: rows.size, columns, is_curved: false }
  (Choir { singers, risers, formation }, places)
}

pub fn chart_of(rows: [Str], formation: Formation = :side_by_side) -> Chart? {
  (choir, places) = drawn(rows, formation: formation)
  Chart.of(choir, places)
}

// The other way round: each row of a chart, from the floor up.
pub fn rows_of(found: Chart?) -> List<Text> {
  chart = found else panic("no chart")
  words = chart.choir.risers.places().map(place => chart.spot_at(place)?.singer.name else ".")
  words.chunks(chart.choir.risers.columns).map(row => row.join(" "))
}

// A plain model of a formation's order, which goes by each section's average place number.
pub fn stands_in_order(chart: Chart) -> Bool {
  lines: List<List<Part>> = match chart.choir.formation {
    :side_by_side => [[:soprano, :alto, :tenor, :bass]]
    :low_in_middle => [[:soprano, :bass, :tenor, :alto]]
    :high_in_front => [[:soprano, :alto], [:bass, :tenor]]
    :mixed => []
  }

  lines.all(line => {
    var averages = line.filter_map(part => {
      numbers = chart.spots.filter(it => it.singer.part == part).map(it => it.place.column + 1)
      if numbers.is_empty() { none } else { F64(numbers.sum()) / F64(numbers.size) }
    })

    if chart.choir.risers.is_mirrored { averages.reverse() }
    List.filled_by(averages.size, at => at == 0 or averages[at - 1] <= averages[at]).all(it => it)
  })
}

fn singer_called(name: Str, id: Int) -> Singer {
  Singer {
    id,
    name,
    part: Part.all.first_where(part => name.starts_with(part.letter)) else panic("no such part"),
    height: 165,
    confidence: if name.has('!') { :strong } else if name.has('?') { :unsure } else { :steady },
    mobility: if name.has('_') { :no_steps } else if name.has('h') { :chair } else { :climbs },
  }
}

// Reads a list of singers that was pasted from a spreadsheet, or typed with commas.
import ../rules/singer { Confidence, Mobility, Part, Singer }
import ./draft { Draft, Names }
import ./heights { read_height }

pub data Pasted { singers: List<Singer> = [], problems: List<Text> = [] }

// Each line has a name, and then a part, a height and any notes, in any order. A word that isn't
// understood is a problem and is never skipped, since it may be saying that someone can't climb.
pub fn read_list(text: Str, existing: [Singer]) -> Pasted {
  var pasted = Pasted {}, taken = Names.of(existing)
  for at, line in text.lines() {
    cells = cells_of(line)
    if cells.is_empty() or (at == 0 and cells[0].equals_no_case_ascii("name")) { continue }
    singer = read_singer(cells, taken) catch unreadable {
      pasted.problems.push("Line {at + 1}: {unreadable.why}")
      continue
    }

    taken.add(singer.name)
    pasted.singers.push(singer)
  }

  pasted
}

// A quote here is far likelier to mean inches than to protect a comma, so this isn't read as CSV.
fn cells_of(line: Str) -> List<Text> {
  separator: Ascii = if line.has('\t') { '\t' } else if line.has(';') { ';' } else { ',' }
  line.split(separator).list().map(cell => "{cell.trim()}").filter(cell => not cell.is_empty())
}

data Unreadable { why: Text }

fn read_singer(cells: [Text], taken: Names) -> Singer {
  var draft = Draft { name: cells[0] }, part: Part? = none
  for cell in cells[1..] {
    word = cell.lower_ascii()
    if part is none and part_called(word) is some(found) {
      part = found
    } else if draft.height.is_empty() and read_height(word) is not none {
      draft.height = word
    } else if Confidence.from_name(word) is some(confidence) {
      draft.confidence = confidence
    } else if mobility_called(word) is some(mobility) {
      // Of two notes, the one that asks for more care stands.
      if Int(mobility) > Int(draft.mobility) { draft.mobility = mobility }
    } else {
      fail Unreadable { why: "“{cell}” wasn't understood." }
    }
  }

  draft.part = part else fail Unreadable { why: "Give a part: soprano, alto, tenor or bass." }
  draft.singer(taken) catch mistake { fail Unreadable { why: mistake.message() } }
}

table part_called(word: Str) -> Part? {
  "s" or "sop" or "soprano"   => :soprano
  "a" or "alto"               => :alto
  "t" or "tenor"              => :tenor
  "b" or "bass" or "baritone" => :bass
  else                        => none
}

table mobility_called(word: Str) -> Mobility? {
  "can climb" => :climbs
  "no steps" or "no stairs" or "can't climb" or "floor" => :no_steps
  "chair" or "needs a chair" or "seated" or "wheelchair" => :chair
  else        => none
}

// A singer as they're typed into the form.
import ../rules/roster { name_key, tidy_name }
import ../rules/singer { Confidence, Mobility, Part, Singer }
import ./heights { read_height }
import ./units { Units }

const longest_name = 40

pub data Draft {
  name: Text = "",
  part: Part = :soprano,
  height: Text = "",
  confidence: Confidence = :steady,
  mobility: Mobility = :climbs,
}

pub fn Draft.of(singer: Singer, units: Units) -> Draft {
  Draft {
    name: singer.name,
    part: singer.part,
    height: units.height(singer.height),
    confidence: singer.confidence,
    mobility: singer.mobility,
  }
}

pub type Mistake = no_name | long_name | name_taken(Text) | bad_height

pub fn Mistake.message(self) -> Text {
  match self {
    :no_name => "Give the singer a name."
    :long_name => "A name can have up to {longest_name} letters."
    :name_taken(name) => "There's already a singer called {name}."
    :bad_height => "Give a height such as 168 or 5'6."
  }
}

// Text that's copied from a page or a spreadsheet often has other spaces, which look much the same.
// `name_key` can't ignore them, or a choir that was saved with both spellings wouldn't open.
fn with_plain_spaces(name: Str) -> Text {
  var plain = ""
  for letter in name.chars {
    plain.push_char(if letter.is_space() { ' ' } else { letter })
  }

  plain
}

// The names that are in use.
pub type Names { by_key: Map<Text, Text> }

pub fn Names.of(singers: [Singer]) -> Names {
  Names {
    by_key: Map.of(singers, singer => (name_key(with_plain_spaces(singer.name)), singer.name)),
  }
}

pub fn Names.add(edit self, name: Str) { @by_key[name_key(name)] = name }

// The singer's id is left for the caller to set.
pub fn Draft.singer(self, taken: Names) -> Singer {
  name = tidy_name(with_plain_spaces(@name))
  if name.is_empty() { fail Mistake.no_name }
  if name.char_count() > longest_name { fail Mistake.long_name }
  if taken.by_key.get(name_key(name)) is some(namesake) { fail Mistake.name_taken(namesake) }

  height = read_height(@height) else fail Mistake.bad_height
  Singer { id: 0, name, part: @part, height, confidence: @confidence, mobility: @mobility }
}

// A height that she didn't touch stays as it was, and isn't rounded to the inches that were shown.
pub fn Draft.changed(self, original: Singer, units: Units, everyone: [Singer]) -> Singer {
  is_untouched = @height == units.height(original.height)
  exact = if is_untouched { Draft { ..self, height: "{original.height}" } } else { self }
  Singer { ..exact.singer(Names.of(everyone.filter(it => it.id != original.id))), id: original.id }
}

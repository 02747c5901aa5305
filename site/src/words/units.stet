// Lengths as people read and type them.
import json { Json }
import ../rules/singer { Height }

pub table Units | label: Str | example: Str {
  metric        | "cm"       | "168"
  imperial      | "ft"       | "5'6"
}

pub Units is Json

const cm_per_inch = 2.54

fn inches_in(cm: Int) -> Int { (cm * 100 + 127) / 254 }

// For a step or a podium.
pub fn Units.short(self, cm: Int) -> Text {
  if self == :metric { "{cm} cm" } else { "{inches_in(cm)}\"" }
}

pub fn Units.height(self, cm: Int) -> Text {
  if self == :metric { "{cm} cm" } else { "{inches_in(cm) / 12}'{inches_in(cm) % 12}\"" }
}

pub fn Units.distance(self, cm: Int) -> Text {
  if self == :metric { "{(F64(cm) / 100.0).to_fixed(1)} m" } else { @height(cm) }
}

// Reads 168, 168 cm, 1.68, 1,68 m, 5'6", 5 ft 6, 5-6, 6' or 66 in, whichever units are on show. No
// height in one of those units is also a height in another, so only the numbers matter.
pub fn read_height(text: Str) -> Height? {
  cm = match (try numbers_in(text))[..] {
    [meters] if meters < 2.5 => meters * 100.0
    // "5.6" might be 5'6" or 5'7", so a fraction of a foot is refused.
    [feet] if feet < 8.0 and feet == feet.floor() => feet * 12.0 * cm_per_inch
    [inches] if inches < 87.0 and not text.contains("cm") => inches * cm_per_inch
    [centimeters] => centimeters
    [feet, inches] if feet == feet.floor() and inches < 12.0 => (feet * 12.0 + inches) * cm_per_inch
    else => return none
  }

  Height.of(try cm.round().to_int())
}

const marks = [
  "feet",
  "foot",
  "ft",
  "inches",
  "in",
  "cm",
  "m",
  "'",
  "\"",
  "′",
  "\u{2033}",
  "’",
  "”",
  "-",
]

fn numbers_in(text: Str) -> List<F64>? {
  if text.trim().starts_with("-") { return none }
  var plain = text.lower_ascii().replace(",", ".")
  for mark in marks { plain = plain.replace(mark, " ") }

  var numbers = List<F64>()
  for word in plain.words() { numbers.push(try word.to_float()) }
  numbers
}

// Lengths as people read them.
import json { Json }

pub table Units | label: Str | example: Str {
  metric        | "cm"       | "168"
  imperial      | "ft"       | "5'6"
}

pub Units is Json

fn inches_in(cm: Int) -> Int { (cm * 100 + 127) / 254 }

// For a step or a podium.
pub fn Units.short(self, cm: Int) -> Text {
  if self == :metric { "{cm} cm" } else { "{inches_in(cm)}\"" }
}

pub fn Units.height(self, cm: Int) -> Text {
  @height_number(cm) + if self == :metric { " cm" } else { "\"" }
}

// A height without the "cm" or the inch mark at its end, such as 157 or 5'2.
pub fn Units.height_number(self, cm: Int) -> Text {
  if self == :metric { "{cm}" } else { "{inches_in(cm) / 12}'{inches_in(cm) % 12}" }
}

pub fn Units.distance(self, cm: Int) -> Text {
  if self == :metric { "{(F64(cm) / 100.0).to_fixed(1)} m" } else { @height(cm) }
}

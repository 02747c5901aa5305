// Heights as people type them.
import ../rules/singer { Height }

table Unit | hundredths_of_cm: Int {
  cm       | 100
  meters   | 10_000
  inches   | 254
  feet     | 3048
}

// Amounts are in millionths, so that the arithmetic is exact.
const one = 1_000_000

type Amount = Int where 0 <= it <= 1000 * one

// A number, and the unit that was written after it.
data Measure { amount: Amount, unit: Unit? }

// Reads 168, 168 cm, 1.68, 1,68 m, 5'6", 5 ft 6, 5-6, 6' or 66 in, whichever units are on show.
pub fn read_height(text: Str) -> Height? {
  match (try measures_in(text))[..] {
    [only] => height_of(only.amount, only.unit else likely_unit(only.amount))
    [feet, inches] => feet_and_inches(feet, inches)
    else => none
  }
}

// No height in one of these units is also a height in another.
fn likely_unit(amount: Amount) -> Unit {
  claim every unit: Unit {
    if height_of(amount, unit) is not none { result == unit }
  }

  if amount < 5 * one / 2 { return :meters }
  if amount < 8 * one { return :feet }
  if amount < 87 * one { :inches } else { :cm }
}

// Whether this is the nearest whole centimeter to a length in millionths of a hundredth of one.
spec fn rounds_to(length: Int, cm: Int) -> Bool {
  (100 * cm - 50) * one <= length < (100 * cm + 50) * one
}

fn height_of(amount: Amount, unit: Unit) -> Height? {
  spec length = amount * match unit {
    :cm => 100
    :meters => 100 * 100
    :inches => 254
    :feet => 12 * 254
  }

  claim every cm: Height {
    (result == cm) == (rounds_to(length, cm) and (unit != :feet or amount % one == 0))
  }

  // "5.6" might be 5'6" or 5'7", so a fraction of a foot is refused.
  if unit == :feet and amount % one != 0 { return none }
  nearest_height(amount * unit.hundredths_of_cm)
}

fn feet_and_inches(feet: Measure, inches: Measure) -> Height? {
  claim if result is some(cm) {
    feet.unit is none | some(:feet)
      and inches.unit is none | some(:inches)
      and rounds_to((12 * feet.amount + inches.amount) * 254, cm)
  }

  if (feet.unit else :feet) != :feet or (inches.unit else :inches) != :inches { return none }
  if feet.amount % one != 0 or inches.amount >= 12 * one { return none }
  nearest_height(
    feet.amount * Unit.feet.hundredths_of_cm + inches.amount * Unit.inches.hundredths_of_cm
  )
}

fn nearest_height(length: Int) -> Height? { Height.of((length + 50 * one) / (100 * one)) }

const number_bytes = ascii_set("0123456789.,")

// Returns none unless the text is all numbers, each with a unit or without.
fn measures_in(text: Str) -> List<Measure>? {
  plain = text.trim().lower_ascii()
  var measures = List<Measure>(), rest = plain[..]
  while not rest.is_empty() {
    // The stop in "5ft.10" isn't the start of a fraction.
    if not rest[0].is_digit() { return none }
    number_end = rest.bytes.skip(0, number_bytes)
    number = try rest[..number_end].replace(",", ".").to_float()
    amount = try Amount.of(try (number * F64(one)).round().to_int())
    rest = rest[number_end..]

    // A dash may part the feet from the inches.
    word_end = rest.bytes.find_in(number_bytes) else rest.size
    word = rest[..word_end].trim()
    mark = (word.strip_suffix("-") else word).trim()
    measures.push(Measure {
      amount,
      unit: if mark.is_empty() { none } else { some(try unit_called(mark)) },
    })

    rest = rest[word_end..]
  }

  measures
}

table unit_called(mark: Str) -> Unit? {
  "cm" => :cm
  "m"  => :meters
  "ft" or "foot" or "feet" or "'" or "′" or "’" => :feet
  "in" or "inch" or "inches" or "\"" or "\u{2033}" or "”" or "''" or "’’" => :inches
  else => none
}

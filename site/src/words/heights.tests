import ./units { Units }

test "a height can be written in many ways" {
  expect read_height(
    each("168", " 168 CM", "1.68", "1,68 m", "5'6", "5’6”", "5 ft 6 in", "5-6", "66 in", "66")
  ) == 168
  expect read_height("6'") == 183
}

test "what isn't a person's height is refused" {
  expect read_height(
    each("", "tall", "5.6", "5'13", "66 cm", "17", "221", "-168", "1 2 3", "nan", "1e99")
  ) is none
}

test "a height reads back as it was shown" {
  cm = each(91..=219)
  expect read_height(Units.metric.height(cm)) == cm
  shown = Units.imperial.height(cm)
  expect Units.imperial.height(read_height(shown) else panic("refused")) == shown
}

test "a unit that's given is never taken for another" {
  expect read_height(
    each(
      "2 ft",
      "2'",
      "6 m",
      "6 cm",
      "6 in",
      "1.68 cm",
      "1.68 ft",
      "66 m",
      "66 ft",
      "168 in",
      "168 m",
    )
  ) is none
  expect read_height("2 m") == 200 and read_height("3 ft") == 91 and read_height("86 in") == 218
}

test "two numbers are only ever feet and then inches" {
  expect read_height(each("5 m 6", "5 ft 6 cm", "5 in 6 ft", "5\" 6'", "5 cm 6 in", "5.5 ft 1"))
    is none
  expect read_height(each("5 6", "5 feet 6 inches", "5'-6\"", "5' 6''", "5′6\u{2033}", "5'6.2"))
    == 168
}

test "the stop after ft isn't a decimal point" { expect read_height("5ft.10in") is none }

test "however feet and inches are parted, they're read as that or else refused" {
  between = each("", " ", "'", "ft", " ft", " feet", "-") + each("", ".", ",", "-") + each("", " ")
  if between.is_empty() { return }
  for (inches, cm) in [(1, 155), (6, 168), (10, 178)] {
    for unit in ["", "in", "\""] {
      height = read_height("5{between}{inches}{unit}")
      expect height is none or height == cm
    }
  }
}

test "a unit has to follow its number, and only once" {
  expect read_height(each("ft 168", "m 6", "168 cm in", "6 ft m", "168 mm", "1.6.8")) is none
}

test "each whole number is read in the unit that it's given in" {
  number = each(0..=250)
  for (unit, cm) in [("cm", 1.0), ("m", 100.0), ("in", 2.54), ("ft", 30.48)] {
    exact = F64(number) * cm
    match read_height("{number} {unit}") {
      some(height) => expect (F64(height) - exact).abs() <= 0.5001
      none => expect exact < 89.5 or exact > 220.5
    }
  }
}

test "no text makes it panic" (text: Text) { _ = read_height(each(text, "5{text}", "5'{text}6")) }

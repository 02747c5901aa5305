expect Units.imperial.height(183) == "6'0\"" and Units.imperial.short(20) == "8\""
expect Units.metric.distance(360) == "3.6 m" and Units.imperial.distance(360) == "11'10\""

test "a height can be written in many ways" {
  expect read_height(
    each("168", " 168 CM", "1.68", "1,68 m", "5'6", "5’6”", "5 ft 6 in", "5-6", "66 in", "66")
  ) == 168
  expect read_height("6'") == 183
}

test "what isn't a person's height is refused" {
  expect read_height(
    each("", "tall", "5.6", "5'13", "66 cm", "17", "221", "-168", "1 2 3", "nan", "1e99")
  ) is none
}

test "a height reads back as it was shown" {
  cm = each(91..=219)
  expect read_height(Units.metric.height(cm)) == cm
  shown = Units.imperial.height(cm)
  expect Units.imperial.height(read_height(shown) else panic("refused")) == shown
}

test "cells can come in any order, under a heading, with tabs or commas" {
  pasted = read_list(
    "Name\tPart\r\nLee, Ann\tA\t1,60\t\tStrong\r\n\r\nBo Ode, no steps, 6'1\", bass\r\n",
    [],
  )
  expect pasted.problems == []
  expect pasted.singers == [
    Singer { id: 0, name: "Lee, Ann", part: :alto, height: 160, confidence: :strong },
    Singer { id: 0, name: "Bo Ode", part: :bass, height: 185, mobility: :no_steps },
  ]
}

test "each line that can't be read is reported by its number" {
  pasted = read_list(
    "Ann, alto, 160, bad knee\nBo, 180\n\nCy, tenor\nDi, S, 150\ndi, A, 150\nEd, bass, 6, 1",
    [],
  )
  expect pasted.problems == [
    "Line 1: “bad knee” wasn't understood.",
    "Line 2: Give a part: soprano, alto, tenor or bass.",
    "Line 4: Give a height such as 168 or 5'6.",
    "Line 6: There's already a singer called Di.",
    "Line 7: “1” wasn't understood.",
  ]
}

test "a height that's only right in some other unit is reported" {
  pasted = read_list("Ann, alto, 2 ft\nBo, bass, 6 m", [])
  expect pasted.singers == []
  expect pasted.problems
    == ["Line 1: “2 ft” wasn't understood.", "Line 2: “6 m” wasn't understood."]
}

fn ann_with(cells: Str) -> Singer { read_list("Ann, 160, {cells}", []).singers[0] }

test "each word for a part or a need is read as that" {
  expect ["S", "sop", "Soprano", "A", "alto", "T", "tenor", "B", "bass", "baritone"]
      .map(word => ann_with(word).part.letter)
      .join("")
    == "SSSAATTBBB"
  expect ["no steps", "No stairs", "can't climb", "floor"].all(
    word => ann_with("alto, {word}").mobility == :no_steps
  )
  expect ["chair", "Needs a chair", "seated", "wheelchair"].all(
    word => ann_with("alto, {word}").mobility == :chair
  )
  expect ann_with("alto, can climb").mobility == :climbs
    and ann_with("alto, unsure").confidence == :unsure
}

expect read_list("Ann, alto, 160, chair, no steps, can climb", []).singers[0].mobility == :chair

test "no text makes it panic" (text: Text) { _ = read_list(text, []) }

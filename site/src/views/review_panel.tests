import json
import test_tabs { css, open_tab }
import ../helpers { cards, finish, notes, open_with, paste_singers, pin_at, scores, tall_basses }
import ../plan/drawn_plans { change_singer, plan_of }
import ../rules/choir { Formation }
import ../rules/helpers as rule_helpers { stands_in_order }

with test_tabs

test "a blocked view is flagged with whoever blocks it, as the director moves" {
  tab = open_with(tall_basses())
  expect notes(tab) == ["Nothing needs your attention."] and scores(tab) == ["3 of 3 can see you"]
  tab.type("Left or right", "190")
  expect notes(tab) == ["Sue can't see you past Bob."] and scores(tab) == ["2 of 3 can see you"]
  expect tab.texts(css(".marker.blocked .name")) == ["Sue"]
  tab.type("Left or right", "-160")
  expect notes(tab) == ["Sue can't see you past Ben."]
  tab.click("Try again")
  finish(tab)
  expect scores(tab) == ["3 of 3 can see you"] and tab.count(css(".marker.blocked")) == 0
}

test "each blocked view names everyone who's in the way" {
  var plan = plan_of([". Ben .", ". . .", ". Bob .", ". . .", ". Sue ."], formation: :mixed)
  change_singer(edit plan, "Ben", it => it.height = 215)
  change_singer(edit plan, "Bob", it => it.height = 180)
  change_singer(edit plan, "Sue", it => it.height = 140)
  tab = open_with(plan)
  expect notes(tab) == ["Bob can't see you past Ben.", "Sue can't see you past Ben and Bob."]
  expect scores(tab) == ["1 of 3 can see you"]
}

test "a split section gets a reason and a way out, but no chart" {
  tab = open_with(plan_of(["Sue Ann Sal"]))
  expect tab.is_visible("No way was found to keep each section together on these risers.")
  expect scores(tab) == []
  tab.click("Use a mixed formation")
  finish(tab)
  expect scores(tab) == ["3 of 3 can see you"]
}

test "unsure singers on their own are listed, and gaps can be closed" {
  tab = open_with(plan_of(["Sal? Sam Sue! Sky? . Ann?"]))
  expect scores(tab) == ["5 of 5 can see you", "1 of 3 unsure have a strong neighbor"]
  expect notes(tab) == [
    "Sal? has no strong soprano alongside.",
    "Ann? is unsure, and there's no strong alto here.",
    "The rows have 1 gap. Close up",
  ]

  tab.click("Close up")
  finish(tab)
  expect notes(tab).size == 2
}

const nine = """
  Ann, alto, 146
  Bea, soprano, 167, unsure
  Cath, soprano, 161, strong
  Dan, bass, 172
  Ed, bass, 187
  Fay, soprano, 166, unsure
  Gus, alto, 162
  Hal, soprano, 158
  Ida, tenor, 175
  """

const all_fine: List<Text> = ["Nothing needs your attention."]
const unpinned_order_note = "The sections are out of order for this formation. Press Try again."

const pinned_order_note =
  "The sections are out of order for this formation. Unpin someone, and press Try again."

test "a new choir's sections stand in the formation's order" {
  tab = open_tab("/")
  tab.click("Start your own")
  paste_singers(tab, nine)
  for step in ["Arrange", "Floor plan"] { tab.click(step) }
  shown = cards(tab)
  averages = ["Bea Cath Fay Hal", "Ann Gus", "Ida", "Dan Ed"].map(section => {
    here = shown.filter(card => section.contains(card.cut(',').0))
    100 * here.sum(card => card.cut_last(' ').1?.to_int() else panic("no number")) / here.size
  })

  expect averages == averages.sorted() and notes(tab) == all_fine
}

test "sections that a pin keeps out of order have a note, until she unpins and tries again" {
  set_time_limit(120s)
  tab = open_with(plan_of(["S A T B"], names: ["Ann", "Cath", "Dan", "Ed"]))
  tab.click("Floor plan")
  first = cards(tab)
  expect notes(tab) == all_fine
  pin_at(tab, "Ed", "Floor, place 1")
  expect notes(tab) == [pinned_order_note]
  tab.click("Try again")
  finish(tab)
  expect cards(tab).has("Ed, Floor, place 1") and notes(tab) == [pinned_order_note]
  tab.click("Clear 1 pin")
  expect notes(tab) == [unpinned_order_note]
  tab.click("Try again")
  finish(tab)
  expect cards(tab) == first and notes(tab) == all_fine

  tab.type("Formation", "Mixed")
  finish(tab)
  for number in 1..=4 {
    tab.click("Deselect")
    pin_at(tab, "Ed", "Floor, place {number}")
    expect notes(tab) == all_fine
    tab.click("Clear 1 pin")
  }
}

test "the usual chart has the note just when its sections are out of order, and Sunday's never" {
  set_time_limit(120s)
  tab = open_with(plan_of(["S A T B"]))
  drawings: List<List<Str>> = [
    ["S A T B"],
    ["B T A S"],
    ["S B T A"],
    ["A T B S"],
    ["S T A B"],
    ["S A B T"],
    ["A S T B"],
    ["S T B"],
    ["T S ."],
    ["B S1 S2"],
    ["S A .", "B T ."],
    ["S A .", "T B ."],
    [". S .", "A1 A2 A3"],
    [". S .", "A1 A2 ."],
  ]

  for rows in drawings {
    for formation in Formation.all {
      var plan = plan_of(rows, formation: formation)
      is_due = not stands_in_order(plan.chart() else panic("no chart"))
      for is_mirrored in [false, true] {
        plan.set_mirrored(is_mirrored)
        tab.store(:local, "plan", json.encode(plan))
        expect notes(tab) == if is_due { [unpinned_order_note] } else { all_fine }
      }

      plan.set_away(1, true)
      tab.store(:local, "plan", json.encode(plan))
      expect notes(tab) == all_fine
    }
  }
}

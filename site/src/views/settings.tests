import json
import test_tabs { BrowserTab, css, open_tab }
import ../helpers {
  cards, choose, choose_formation, finish, names_in_picture, open_backup, open_with, paste_singers,
  pin_at, pin_here, pinned_cards, press, scores, stored_plan, tall_basses, toasts,
}
import ../plan/drawn_plans { plan_of }
import ../plan/plan { Plan }
import ../plan/sample { sample_choir }
import ../rules/choir { Director }
import ../rules/singer { Part }

with test_tabs

test "risers that are too small get an explanation and a way out, but no chart" {
  tab = open_with(plan_of(["Sue Sal Ann Amy", "Sam Sky Abi ."]))
  tab.click("Fewer places")
  finish(tab)
  expect tab.is_visible("There are 7 singers, but only 6 places.") and names_in_picture(tab) == []
  expect tab.is_disabled("Fewer places")
  tab.click("Use 2 rows of 4")
  finish(tab)
  expect names_in_picture(tab) == ["Abi", "Amy", "Ann", "Sal", "Sam", "Sky", "Sue"]
  expect tab.texts(css(".capacity")) == ["8 places, counting a row on the floor."]
}

test "a slip of the risers' size costs her nothing, even after a reload" {
  tab = open_tab("/")
  tab.click("Floor plan")
  tab.click("Try again")
  finish(tab)
  tab.click(cards(tab).first_where(card => card.contains("Step 3")) else panic("nobody is there"))
  tab.click("Pin here")
  before = (cards(tab), pinned_cards(tab))
  tab.click("Fewer steps")
  finish(tab)
  expect tab.is_visible("There are 34 singers, but only 30 places.") and toasts(tab) == []
  tab.reload()
  tab.click("More steps")
  finish(tab)
  tab.click("Floor plan")
  expect (cards(tab), pinned_cards(tab)) == before and tab.is_visible("Clear 1 pin")
}

test "a pin whose place is gone comes out only once there's a chart without it" {
  tab = open_tab("/")
  tab.click("Floor plan")
  pin_at(tab, "Nora Quinn", "Step 3, place 2")
  tab.click("Fewer steps")
  tab.click("More places")
  finish(tab)
  expect tab.is_visible("There are 34 singers, but only 33 places.") and toasts(tab) == []
  tab.click("More places")
  finish(tab)
  expect cards(tab).size == 34 and pinned_cards(tab) == []
  expect toasts(tab) == ["Unpinned Nora Quinn, so that everyone has a place."]
}

test "a pin whose place is gone comes out at once if the choir still fits" {
  tab = open_tab("/")
  tab.click("Floor plan")
  pin_at(tab, "Carl Jensen", "Floor, place 10")
  tab.click("Fewer places")
  finish(tab)
  expect cards(tab).size == 34 and pinned_cards(tab) == []
  expect toasts(tab).has("Unpinned Carl Jensen, so that everyone has a place.")
}

test "pins that come out together are named in one message" {
  set_time_limit(120s)
  tab = open_tab("/")
  tab.click("Floor plan")
  for name in ["Owen Price", "Anders Berg"] { pin_here(tab, name) }
  press(tab, ["More places", "More places", "Fewer steps"])
  expect cards(tab).size == 34
  expect toasts(tab) == ["Unpinned Owen Price, Anders Berg, so that everyone has a place."]
}

test "the floor has to hold everyone who can't climb" {
  tab = open_with(plan_of(["Sue_ Sal_ Ann_ Amy_", ". . . ."]))
  tab.click("Fewer places")
  finish(tab)
  expect tab.is_visible("4 singers can't use the steps, but the floor has only 3 places.")
}

test "settings are shown in either units, and outlast a reload" {
  tab = open_with(plan_of(["Sue Sal Ann"]))
  tab.type("Left or right", "-150")
  tab.type("Podium", "30")
  tab.press("tab")
  expect tab.texts(css(".amount")) == ["20 cm", "3.2 m", "1.5 m left", "30 cm", "165 cm"]
  tab.click("ft")
  tab.reload()
  expect tab.texts(css(".amount")) == ["8\"", "10'6\"", "4'11\" left", "12\"", "5'5\""]
}

test "a slider's whole drag is one step to undo" {
  tab = open_with(plan_of(["Sue Sal Ann"]))
  slider = tab.bounding_box("Distance")
  tab.point_at("Distance", slider.width / 2.0, slider.height / 2.0)
  tab.pointer_down()
  tab.point_at("Distance", slider.width + 10.0, slider.height / 2.0)
  expect tab.is_visible("8.0 m") and tab.is_disabled("Undo")
  tab.pointer_up()
  tab.press("ctrl+z")
  expect tab.value("Distance") == "320" and tab.is_disabled("Undo")
  tab.click("Redo")
  expect tab.value("Distance") == "800"
}

test "each riser setting is kept, and higher steps clear a view" {
  var plan = tall_basses()
  plan.set_director(Director { across: 190 })
  tab = open_with(plan)
  expect scores(tab) == ["2 of 3 can see you"]
  tab.type("Step height", "35")
  expect scores(tab) == ["3 of 3 can see you"]
  tab.click("Curved")
  tab.reload()
  expect tab.is_checked("Curved") and tab.value("Step height") == "35"
  tab.click("Curved")
  expect not tab.is_checked("Curved")
}

test "each formation stands the parts as it says" {
  tab = open_with(plan_of(["Sue Ann Tom Ben"]))
  tab.click("Floor plan")
  tab.type("Formation", "Low voices in the middle")
  finish(tab)
  expect cards(tab).map(card => card.replace(", Floor, place", ""))
    == ["Sue 1", "Ann 4", "Tom 3", "Ben 2"]

  pairs = open_with(plan_of(["Sue Sal Ann Amy"]))
  pairs.click("Floor plan")
  pairs.type("Formation", "Mixed")
  finish(pairs)
  letters = cards(pairs)
    .sorted_by(card => card.cut_last(' ').1 else "")
    .map(card => card.first_bytes(1))
    .join("")
  expect letters is "SASA" | "ASAS"
}

// Two sopranos, an alto, a tenor and a bass on one straight row, with Bea pinned.
fn pinned_row() -> Plan {
  var plan = plan_of(["S S A T B . ."], names: ["Ann", "Bea", "Cath", "Dan", "Ed"])
  plan.pin(2)
  plan
}

fn open_pinned_row() -> BrowserTab {
  tab = open_with(pinned_row())
  tab.click("Floor plan")
  tab
}

fn row_of(tab: BrowserTab) -> Text {
  cards(tab).map(card => card.replace(", Floor, place", "")).join(", ")
}

const usual_row = "Ann 1, Bea 2, Cath 3, Dan 4, Ed 5"
const mirrored_row = "Ann 7, Bea 6, Cath 5, Dan 4, Ed 3"

// The line that says why the switch is disabled, which is there just when it is.
fn hindrance(tab: BrowserTab) -> Text? {
  line = copy tab.texts(css("#mirror-hindrance")).first()
  expect tab.is_disabled("Mirrored") == (line is not none)
  line
}

test "Mirrored turns the row round with its pin, leaves her where she is, and is one step to undo" {
  tab = open_pinned_row()
  tab.type("Left or right", "-200")
  tab.press("tab")
  tab.click("Mirrored")
  expect row_of(tab) == mirrored_row and pinned_cards(tab) == ["Bea"] and toasts(tab) == []
  expect tab.is_checked("Mirrored") and tab.is_visible("2.0 m left")
  tab.set_printing(true)
  expect tab.texts(css("p")).has("Floor: Ed (3), Dan (4), Cath (5), Bea (6), Ann (7)")
  tab.set_printing(false)
  tab.click("Undo")
  expect row_of(tab) == usual_row and pinned_cards(tab) == ["Bea"]
  expect not tab.is_checked("Mirrored") and tab.is_visible("2.0 m left")
}

const mirrored_sample: List<Text> = [
  "Edith Lowe, Floor, place 9",
  "Carl Jensen, Floor, place 1",
  "Mei Tanaka, Step 1, place 10",
  "Anders Berg, Step 3, place 2",
]

test "the mirrored sample has the same clear views, outlasts a reload, and turns back exactly" {
  tab = open_tab("/")
  tab.click("Floor plan")
  before = (cards(tab), scores(tab))
  tab.click("Mirrored")
  expect mirrored_sample.all(card => cards(tab).has(card)) and scores(tab) == before.1
  tab.reload()
  tab.click("Floor plan")
  expect tab.is_checked("Mirrored")
  tab.click("Mirrored")
  expect cards(tab).size == 34 and (cards(tab), scores(tab)) == before
}

// The sample's parts, by the average numbers of their places.
fn parts_from_left(tab: BrowserTab) -> List<Part> {
  numbers = cards(tab).map(card => card.cut_last(' ').1?.to_int() else panic("no number"))
  Part.all.sorted_by(part => {
    singers = sample_choir().singers.filter(singer => singer.part == part)
    100 * singers.sum(singer => numbers[singer.id - 1]) / singers.size
  })
}

test "while it's mirrored, whatever arranges everyone afresh starts from her right" {
  set_time_limit(120s)
  tab = open_tab("/")
  expect tab.is_visible("Sopranos, altos, tenors and basses, from your left.")
  for step in ["Floor plan", "Mirrored", each("Try again", "More places")] { tab.click(step) }
  finish(tab)
  expect parts_from_left(tab) == [:bass, :tenor, :alto, :soprano]
  expect tab.is_visible("Sopranos, altos, tenors and basses, from your right.")
  tab.type("Formation", "Low voices in the middle")
  finish(tab)
  expect tab.is_checked("Mirrored") and parts_from_left(tab) == [:alto, :tenor, :bass, :soprano]
}

test "a Sunday starts from the mirrored chart, and disables the switch until the day ends" {
  tab = open_pinned_row()
  for step in ["Mirrored", "Sunday", "Ed is away", "Arrange"] { tab.click(step) }
  finish(tab)
  expect row_of(tab) == "Ann 7, Bea 6, Cath 5, Dan 4"
  expect hindrance(tab) == "Someone is away. The chart can be mirrored once everyone's back."
  for step in ["Sunday", "I've told them", "Ed is away"] { tab.click(step) }
  finish(tab)
  expect tab.texts(css(".moves > ol li")) == ["Ed joins at Floor, place 3, next to Dan."]
  tab.click("Arrange")
  expect hindrance(tab) == "The choir has been told. End the day to mirror the chart."
  tab.click("End the day")
  expect hindrance(tab) is none and tab.is_checked("Mirrored") and row_of(tab) == mirrored_row
}

test "with no chart the switch is disabled, and the mirrored chart comes back with the step" {
  tab = open_tab("/")
  for step in ["Floor plan", "Mirrored"] { tab.click(step) }
  before = cards(tab)
  tab.click("Fewer steps")
  finish(tab)
  expect cards(tab) == [] and hindrance(tab) == "There's no chart to mirror."
  tab.click("More steps")
  finish(tab)
  expect cards(tab) == before and mirrored_sample.all(card => before.has(card))
  expect hindrance(tab) is none and tab.is_checked("Mirrored")
}

test "a backup keeps the switch, and the sample and an older backup open with it off" {
  tab = open_pinned_row()
  tab.click("Mirrored")
  choose(tab, "Save a backup")
  choose(tab, "Load the sample choir")
  tab.click("Replace")
  expect cards(tab).size == 34 and not tab.is_checked("Mirrored")
  open_backup(tab, tab.downloads()[0].body, file: "new.json")
  expect tab.is_checked("Mirrored") and row_of(tab) == mirrored_row and pinned_cards(tab) == ["Bea"]
  older = json.encode(pinned_row()).replace(`,"is_mirrored":false`, "")
  expect not older.contains("mirrored")
  open_backup(tab, older.bytes, file: "old.json")
  expect not tab.is_checked("Mirrored") and row_of(tab) == usual_row
}

test "a new choir isn't mirrored, and has no chart to mirror yet" {
  tab = open_tab("/")
  for step in ["Mirrored", "Start your own", "Arrange"] { tab.click(step) }
  expect not tab.is_checked("Mirrored") and hindrance(tab) == "There's no chart to mirror."
}

test "the switch waits its turn, and mirrors the chart that's there by then" {
  tab = open_with(plan_of(["Ben Ann Sue"]))
  for step in ["Floor plan", "More places", "Mirrored"] { tab.click(step) }
  expect tab.is_checked("Mirrored") and row_of(tab) == "Ben 1, Ann 2, Sue 3"
  finish(tab)
  expect row_of(tab) == "Ben 1, Ann 2, Sue 3" and tab.is_checked("Mirrored")
  tab.click("Undo")
  expect row_of(tab) == "Ben 4, Ann 3, Sue 2" and not tab.is_checked("Mirrored")
}

test "if there's no chart by the switch's turn, nothing is mirrored, and she's told why" {
  tab = open_with(plan_of(["Sue Sal Ann Amy"]))
  for step in ["Fewer places", "Mirrored"] { tab.click(step) }
  finish(tab)
  expect toasts(tab) == ["Nothing was mirrored. There's no chart to mirror."]
  expect not tab.is_checked("Mirrored")
}

test "a waiting switch is stopped if another tab changes the choir" {
  tab = open_pinned_row()
  for step in ["Try again", "Mirrored"] { tab.click(step) }
  var newer = pinned_row()
  newer.unpin_all()
  tab.store(:local, "plan", json.encode(newer))
  finish(tab)
  expect row_of(tab) == usual_row and not tab.is_checked("Mirrored")
  expect toasts(tab).size == 1 and toasts(tab)[0].ends_with("and mirroring the chart.")
}

test "a formation that's chosen while there's no chart is applied, even after a reload" {
  set_time_limit(120s)
  tab = open_tab("/")
  tab.click("Floor plan")
  pin_at(tab, "Edith Lowe", "Floor, place 2")
  press(tab, ["Fewer steps"])
  choose_formation(tab, "High voices in front")
  tab.reload()
  press(tab, ["More steps"])
  tab.click("Floor plan")
  expect pinned_cards(tab) == ["Edith"] and cards(tab).has("Edith Lowe, Floor, place 2")

  // Side by side, their average rows are only about half a row apart.
  chart = stored_plan(tab).chart() else panic("no chart")
  [high, low] = [true, false].map(is_high => {
    spots = chart.spots.filter(it => (it.singer.part is :soprano | :alto) == is_high)
    100 * spots.sum(spot => spot.place.row) / spots.size
  }) else panic("not two")

  expect high + 100 < low
}

test "her last chart returns if she has gone back to its formation" {
  set_time_limit(120s)
  tab = open_tab("/")
  tab.click("Floor plan")
  if each(true, false) { press(tab, ["Try again"]) }
  before = cards(tab)
  press(tab, ["Fewer steps"])
  for formation in ["Mixed", "Side by side"] { choose_formation(tab, formation) }
  press(tab, ["More steps"])
  expect cards(tab) == before
}

test "removing a surplus singer applies the formation that was chosen meanwhile" {
  set_time_limit(120s)
  tab = open_tab("/")
  press(tab, ["Fewer places"])
  for lines in ["Amy, alto, 160\nTim, tenor, 175", "Bob, bass, 180"] { paste_singers(tab, lines) }
  tab.click("Arrange")
  expect tab.is_visible("There are 37 singers, but only 36 places.")
  choose_formation(tab, "Mixed")
  tab.click("Singers")
  press(tab, ["Remove Bob"])

  // Neighbors share a part only to help one of the ten who are unsure.
  spots = stored_plan(tab).chart()?.spots else panic("no chart")
  pairs = spots.sum(
    a => spots.count(b => a.singer.part == b.singer.part and a.place.is_beside(b.place))
  ) / 2
  expect spots.size == 36 and pairs <= 10
}

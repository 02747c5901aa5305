import test_tabs { BrowserTab, css, open_tab }
import ./helpers { cards, names_in_picture, notes, open_with, plan_of, scores }
import ./plan/plan { Plan }

with test_tabs

test "the first visit shows a sample choir, and trying again keeps everyone" {
  tab = open_tab("/")
  before = tab.texts(css(".name"))
  expect before.size == 34
  tab.click("Try again")
  expect tab.texts(css(".name")) != before and tab.texts(css(".name")).sorted() == before.sorted()
}

test "risers that are too small get an explanation and a way out, but no chart" {
  tab = open_with(plan_of(["Sue Sal Ann Amy", "Sam Sky Abi ."]))
  tab.click("Fewer places")
  expect tab.is_visible("There are 7 singers, but only 6 places.") and names_in_picture(tab) == []
  expect tab.is_disabled("Fewer places")
  tab.click("Use 2 rows of 4")
  expect names_in_picture(tab) == ["Abi", "Amy", "Ann", "Sal", "Sam", "Sky", "Sue"]
  expect tab.texts(css(".capacity")) == ["8 places, counting a row on the floor."]
}

test "the floor has to hold everyone who can't climb" {
  tab = open_with(plan_of(["Sue_ Sal_ Ann_ Amy_", ". . . ."]))
  tab.click("Fewer places")
  expect tab.is_visible("4 singers can't use the steps, but the floor has only 3 places.")
}

test "settings are shown in either units, and outlast a reload" {
  tab = open_with(plan_of(["Sue Sal Ann"]))
  tab.type("Left or right", "-150")
  tab.type("Podium", "30")
  tab.press("tab")
  expect tab.texts(css(".amount")) == ["20 cm", "3.2 m", "1.5 m left", "30 cm", "165 cm"]
  tab.click("ft")
  tab.reload()
  expect tab.texts(css(".amount")) == ["8\"", "10'6\"", "4'11\" left", "12\"", "5'5\""]
}

test "a slider's whole drag is one step to undo" {
  tab = open_with(plan_of(["Sue Sal Ann"]))
  slider = tab.bounding_box("Distance")
  tab.point_at("Distance", slider.width / 2.0, slider.height / 2.0)
  tab.pointer_down()
  tab.point_at("Distance", slider.width + 10.0, slider.height / 2.0)
  expect tab.is_visible("8.0 m") and tab.is_disabled("Undo")
  tab.pointer_up()
  tab.press("ctrl+z")
  expect tab.value("Distance") == "320" and tab.is_disabled("Undo")
  tab.click("Redo")
  expect tab.value("Distance") == "800"
}

test "Undo can't erase what another tab did" {
  first = open_with(plan_of(["Sue Sal Ann"]))
  first.click("More places")
  expect first.is_enabled("Undo")
  open_tab("/").click("More steps")
  expect first.texts(css("output")) == ["1", "4"] and first.is_disabled("Undo")
}

// Sue looks through the window between Ben and Bob, who are both much taller.
fn tall_basses() -> Plan {
  var plan = plan_of([". Ben Bob", ". Sue ."])
  plan.choir.singers[0].height = 180
  plan.choir.singers[1].height = 180
  plan
}

test "a blocked view is flagged with whoever blocks it, as the director moves" {
  tab = open_with(tall_basses())
  expect notes(tab) == ["Nothing needs your attention."] and scores(tab) == ["3 of 3 can see you"]
  tab.type("Left or right", "190")
  expect notes(tab) == ["Sue can't see you past Bob."] and scores(tab) == ["2 of 3 can see you"]
  expect tab.texts(css(".marker.blocked .name")) == ["Sue"]
  tab.type("Left or right", "-160")
  expect notes(tab) == ["Sue can't see you past Ben."]
  tab.click("Try again")
  expect scores(tab) == ["3 of 3 can see you"] and tab.count(css(".marker.blocked")) == 0
}

test "unsure singers on their own are listed, and gaps can be closed" {
  tab = open_with(plan_of(["Sal? Sam Sue! Sky? . Ann?"]))
  expect scores(tab) == ["5 of 5 can see you", "1 of 3 unsure have a strong neighbor"]
  expect notes(tab) == [
    "Sal? has no strong soprano alongside.",
    "Ann? is unsure, and there's no strong alto here.",
    "The rows have 1 gap. Close up",
  ]

  tab.click("Close up")
  expect notes(tab).size == 2
}

test "the floor plan has each singer's place, and a line for a blocked view" {
  tab = open_with(tall_basses())
  tab.click("Floor plan")
  expect cards(tab) == ["Ben, Floor, place 2", "Bob, Floor, place 3", "Sue, Step 1, place 2"]
  expect tab.texts(css(".section-size")) == ["Sopranos 1", "Altos 0", "Tenors 0", "Basses 2"]
  expect tab.count(css(".sight.blocked")) == 0

  // Sue is 14 cm right of the middle and 60 cm back. The plan has 1.6 and 0.9 units to a
  // centimeter.
  tab.type("Left or right", "190")
  ends = ["x1", "y1", "x2", "y2"].map(
    name => tab.attribute(css(".sight.blocked"), name)?.to_float()?.round()
  )
  expect ends == [some(22.0), some(-54.0), some(304.0), some(288.0)]
  expect tab.texts(css(".place-card.blocked .name")) == ["Sue"]
}

test "a singer's card says what they see, and who helps them" {
  var plan = plan_of([". Ben Bob", "Sal! Sue? ."])
  plan.choir.singers[1].height = 180
  plan.choir.director.across = 190
  tab = open_with(plan)
  tab.click("Sue? can't see you past Bob.")
  expect tab.texts(css(".singer-card p"))
    == ["Soprano · 165 cm · Unsure", "Can't see you past Bob.", "Sings next to Sal!."]
  expect tab.count(css(".passed.blocking")) == 1
  tab.press("escape")
  expect tab.count(css(".singer-card")) == 0
}

test "pinned singers stay where they are through another try" {
  tab = open_tab("/")
  tab.click("Floor plan")
  before = cards(tab)
  for at in [1, 14, 30] {
    tab.click(before[at])
    tab.click("Pin here")
  }

  tab.click("Try again")
  after = cards(tab)
  expect after != before and [1, 14, 30].all(at => after[at] == before[at])
  expect tab.count(css(".pin")) == 3
  tab.click("Unpin")
  tab.click("Clear 2 pins")
  expect tab.count(css(".pin")) == 0 and cards(tab) == after
}

test "a singer can be moved by the keyboard, but only to where they can stand" {
  tab = open_with(plan_of(["Sue_ Sal Ann", "Sam . ."]))
  tab.click("Floor plan")
  tab.press_in("Sue_, Floor, place 1", "enter")
  expect tab.texts(css(".singer-card option"))
    == ["Move to…", "Floor, place 2: Sal", "Floor, place 3: Ann"]
  tab.type("New place", "Floor, place 2")
  tab.click("Move")
  expect cards(tab)[..2] == ["Sue_, Floor, place 2", "Sal, Floor, place 1"]
  expect tab.is_visible("Unpin") and tab.is_disabled("Move")
}

test "she's told when smaller risers cost someone their pin" {
  var plan = plan_of([". Sue Sal Ann"])
  plan.pin(1)
  plan.pin(3)
  tab = open_with(plan)
  tab.click("Fewer places")
  expect tab.is_visible("Unpinned Ann, so that everyone has a place.")
    and tab.is_visible("Clear 1 pin")
}

fn open_floor_plan(rows: [Str]) -> BrowserTab {
  tab = open_with(plan_of(rows))
  tab.click("Floor plan")
  tab
}

test "dragging one singer onto another swaps them, and pins the first" {
  tab = open_floor_plan(["Sue Sal Ann", "Sam . ."])
  tab.drag("Sue, Floor, place 1", "Sam, Step 1, place 1")
  expect cards(tab)
    == ["Sue, Step 1, place 1", "Sal, Floor, place 2", "Ann, Floor, place 3", "Sam, Floor, place 1"]
  expect tab.is_visible("Clear 1 pin")
  tab.click("Undo")
  expect cards(tab)[0] == "Sue, Floor, place 1"
}

test "she's told when a drag moves others, or would put a chair on a step" {
  tab = open_floor_plan(["Seth Sal Ann Amy Tom", "Sam . . . ."])
  before = cards(tab)
  tab.drag("Seth, Floor, place 1", "Sam, Step 1, place 1")
  expect tab.is_visible("Seth has to stay on the floor.") and cards(tab) == before
  tab.drag("Sam, Step 1, place 1", "Amy, Floor, place 4")
  expect tab.count(css(".toast", showing: "moved to make that work.")) == 1
}

test "a drag that ends nowhere, or is canceled, changes nothing" {
  tab = open_floor_plan(["Sue Sal Ann"])
  tab.drag("Sue, Floor, place 1", css(".you"))
  tab.point_at(css("#floor-plan"), 0.0, 288.0)
  tab.pointer_down()
  tab.point_at(css("#floor-plan"), 80.0, 225.0)
  expect tab.value("Left or right") == "50"
  tab.press("escape")
  tab.pointer_up()
  expect tab.value("Left or right") == "0" and tab.is_disabled("Undo")
}

test "the director can be dragged to where she stands" {
  tab = open_floor_plan(["Sue Sal Ann"])
  tab.point_at(css("#floor-plan"), 0.0, 288.0)
  tab.pointer_down()
  tab.point_at(css("#floor-plan"), -160.0, 225.0)
  tab.pointer_up()
  tab.reload()
  expect (tab.value("Left or right"), tab.value("Distance")) == ("-100", "250")
}

import test_tabs { BrowserTab, css }
import ../helpers { cards, finish, open_with, tall_basses }
import ../plan/drawn_plans { plan_of }
import ../rules/risers { Place }

with test_tabs

test "the floor plan has each singer's place, and a line for a blocked view" {
  tab = open_with(tall_basses())
  tab.click("Floor plan")
  expect cards(tab) == ["Ben, Floor, place 2", "Bob, Floor, place 3", "Sue, Step 1, place 2"]
  expect tab.texts(css(".section-size")) == ["Sopranos 1", "Altos 0", "Tenors 0", "Basses 2"]
  expect tab.count(css(".sight.blocked")) == 0

  // Sue is 14 cm right of the middle and 60 cm back. The plan has 1.6 and 0.9 units to a
  // centimeter.
  tab.type("Left or right", "190")
  ends = ["x1", "y1", "x2", "y2"].map(
    name => tab.attribute(css(".sight.blocked"), name)?.to_float()?.round()
  )
  expect ends == [some(22.0), some(-54.0), some(304.0), some(288.0)]
  expect tab.texts(css(".place-card.blocked .name")) == ["Sue"]
}

fn open_floor_plan(rows: [Str]) -> BrowserTab {
  tab = open_with(plan_of(rows))
  tab.click("Floor plan")
  tab
}

test "dragging one singer onto another swaps them, and pins the first" {
  tab = open_floor_plan(["Sue Sal Ann", "Sam . ."])
  tab.drag("Sue, Floor, place 1", "Sam, Step 1, place 1")
  finish(tab)
  expect cards(tab)
    == ["Sue, Step 1, place 1", "Sal, Floor, place 2", "Ann, Floor, place 3", "Sam, Floor, place 1"]
  expect tab.is_visible("Clear 1 pin")
  tab.click("Undo")
  expect cards(tab)[0] == "Sue, Floor, place 1"
}

test "she's told when a drag moves others, or would put a chair on a step" {
  tab = open_floor_plan(["Seth Sal Ann Amy Tom", "Sam . . . ."])
  before = cards(tab)
  tab.drag("Seth, Floor, place 1", "Sam, Step 1, place 1")
  finish(tab)
  expect tab.is_visible("Seth has to stay on the floor.") and cards(tab) == before
  tab.drag("Sam, Step 1, place 1", "Amy, Floor, place 4")
  finish(tab)
  expect tab.count(css(".toast", showing: "moved to make that work.")) == 1
}

test "a drag onto a pin, or out of the section's reach, is refused with the reason" {
  var plan = plan_of(["Sue Sal Ann Amy"])
  plan.pin(1)
  tab = open_with(plan)
  tab.click("Floor plan")
  before = cards(tab)
  tab.drag("Sal, Floor, place 2", "Sue, Floor, place 1")
  finish(tab)
  expect tab.is_visible("Sue is pinned there. Take out that pin first.")
  tab.drag("Sal, Floor, place 2", "Amy, Floor, place 4")
  finish(tab)
  expect tab.is_visible("No way was found to keep the sections together with Sal there.")
  expect cards(tab) == before and tab.is_disabled("Undo")
}

test "a drag that ends nowhere, or is canceled, changes nothing" {
  tab = open_floor_plan(["Sue Sal Ann"])
  tab.drag("Sue, Floor, place 1", css(".you"))
  finish(tab)
  tab.point_at(css("#floor-plan"), 0.0, 288.0)
  tab.pointer_down()
  tab.point_at(css("#floor-plan"), 80.0, 225.0)
  expect tab.value("Left or right") == "50"
  tab.press("escape")
  tab.pointer_up()
  expect tab.value("Left or right") == "0" and tab.is_disabled("Undo")
}

test "the director can be dragged to where she stands" {
  tab = open_floor_plan(["Sue Sal Ann"])
  tab.point_at(css("#floor-plan"), 0.0, 288.0)
  tab.pointer_down()
  tab.point_at(css("#floor-plan"), -160.0, 225.0)
  tab.pointer_up()
  tab.reload()
  expect (tab.value("Left or right"), tab.value("Distance")) == ("-100", "250")
}

test "every place shows the number that the moves give it, whether or not anyone is there" {
  tab = open_floor_plan([". Sue Sal", "Sam . ."])
  expect tab.texts(css(".place-number")).join(" ") == "1 2 3 1 2 3"
  card = tab.bounding_box("Sal, Floor, place 3")
  number = tab.bounding_box(css("#floor-plan .place-number:nth-child(3)"))
  expect card.x < number.x < card.x + card.width and card.y < number.y < card.y + card.height
}

test "arrows go under the cards, so that they strike through no name" {
  var plan = plan_of(["Sue Sal Sam Sky"])
  plan.set_away(4, true)
  plan.move(1, Place { row: 0, column: 2 })
  tab = open_with(plan)
  tab.click("Floor plan")
  expect tab.count(css(".arrow")) == 2 and tab.count(css(".arrow ~ .place-card")) == 3
  expect tab.count(css(".place-card ~ .arrow")) == 0
}

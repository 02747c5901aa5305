import test_tabs { css, open_tab }
import ../helpers {
  cards, finish, names_in_picture, open_with, pin_at, pinned_cards, plan_of, scores, tall_basses,
  toasts,
}
import ../rules/choir { Director }

with test_tabs

test "risers that are too small get an explanation and a way out, but no chart" {
  tab = open_with(plan_of(["Sue Sal Ann Amy", "Sam Sky Abi ."]))
  tab.click("Fewer places")
  finish(tab)
  expect tab.is_visible("There are 7 singers, but only 6 places.") and names_in_picture(tab) == []
  expect tab.is_disabled("Fewer places")
  tab.click("Use 2 rows of 4")
  finish(tab)
  expect names_in_picture(tab) == ["Abi", "Amy", "Ann", "Sal", "Sam", "Sky", "Sue"]
  expect tab.texts(css(".capacity")) == ["8 places, counting a row on the floor."]
}

test "a slip of the risers' size costs her nothing, even after a reload" {
  tab = open_tab("/")
  tab.click("Floor plan")
  tab.click("Try again")
  finish(tab)
  tab.click(cards(tab).first_where(card => card.contains("Step 3")) else panic("nobody is there"))
  tab.click("Pin here")
  before = (cards(tab), pinned_cards(tab))
  tab.click("Fewer steps")
  finish(tab)
  expect tab.is_visible("There are 34 singers, but only 30 places.") and toasts(tab) == []
  tab.reload()
  tab.click("More steps")
  finish(tab)
  tab.click("Floor plan")
  expect (cards(tab), pinned_cards(tab)) == before and tab.is_visible("Clear 1 pin")
}

test "a pin whose place is gone comes out only once there's a chart without it" {
  tab = open_tab("/")
  tab.click("Floor plan")
  pin_at(tab, "Nora Quinn", "Step 3, place 2")
  tab.click("Fewer steps")
  tab.click("More places")
  finish(tab)
  expect tab.is_visible("There are 34 singers, but only 33 places.") and toasts(tab) == []
  tab.click("More places")
  finish(tab)
  expect cards(tab).size == 34 and pinned_cards(tab) == []
  expect toasts(tab) == ["Unpinned Nora Quinn, so that everyone has a place."]
}

test "a pin whose place is gone comes out at once if the choir still fits" {
  tab = open_tab("/")
  tab.click("Floor plan")
  pin_at(tab, "Carl Jensen", "Floor, place 10")
  tab.click("Fewer places")
  finish(tab)
  expect cards(tab).size == 34 and pinned_cards(tab) == []
  expect toasts(tab).has("Unpinned Carl Jensen, so that everyone has a place.")
}

test "the floor has to hold everyone who can't climb" {
  tab = open_with(plan_of(["Sue_ Sal_ Ann_ Amy_", ". . . ."]))
  tab.click("Fewer places")
  finish(tab)
  expect tab.is_visible("4 singers can't use the steps, but the floor has only 3 places.")
}

test "settings are shown in either units, and outlast a reload" {
  tab = open_with(plan_of(["Sue Sal Ann"]))
  tab.type("Left or right", "-150")
  tab.type("Podium", "30")
  tab.press("tab")
  expect tab.texts(css(".amount")) == ["20 cm", "3.2 m", "1.5 m left", "30 cm", "165 cm"]
  tab.click("ft")
  tab.reload()
  expect tab.texts(css(".amount")) == ["8\"", "10'6\"", "4'11\" left", "12\"", "5'5\""]
}

test "a slider's whole drag is one step to undo" {
  tab = open_with(plan_of(["Sue Sal Ann"]))
  slider = tab.bounding_box("Distance")
  tab.point_at("Distance", slider.width / 2.0, slider.height / 2.0)
  tab.pointer_down()
  tab.point_at("Distance", slider.width + 10.0, slider.height / 2.0)
  expect tab.is_visible("8.0 m") and tab.is_disabled("Undo")
  tab.pointer_up()
  tab.press("ctrl+z")
  expect tab.value("Distance") == "320" and tab.is_disabled("Undo")
  tab.click("Redo")
  expect tab.value("Distance") == "800"
}

test "each riser setting is kept, and higher steps clear a view" {
  var plan = tall_basses()
  plan.set_director(Director { across: 190 })
  tab = open_with(plan)
  expect scores(tab) == ["2 of 3 can see you"]
  tab.type("Step height", "35")
  expect scores(tab) == ["3 of 3 can see you"]
  tab.click("Curved")
  tab.reload()
  expect tab.is_checked("Curved") and tab.value("Step height") == "35"
  tab.click("Curved")
  expect not tab.is_checked("Curved")
}

test "each formation stands the parts as it says" {
  tab = open_with(plan_of(["Sue Ann Tom Ben"]))
  tab.click("Floor plan")
  tab.type("Formation", "Low voices in the middle")
  finish(tab)
  expect cards(tab).map(card => card.replace(", Floor, place", ""))
    == ["Sue 1", "Ann 4", "Tom 3", "Ben 2"]

  pairs = open_with(plan_of(["Sue Sal Ann Amy"]))
  pairs.click("Floor plan")
  pairs.type("Formation", "Mixed")
  finish(pairs)
  letters = cards(pairs)
    .sorted_by(card => card.cut_last(' ').1 else "")
    .map(card => card.first_bytes(1))
    .join("")
  expect letters is "SASA" | "ASAS"
}

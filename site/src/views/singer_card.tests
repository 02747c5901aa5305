import test_tabs { css, open_tab }
import ../helpers { cards, finish, open_with, toasts }
import ../plan/drawn_plans { change_singer, plan_of }
import ../plan/plan { Plan }
import ../rules/choir { Director }

with test_tabs

test "a singer's card says what they see, and who helps them" {
  var plan = plan_of([". Ben Bob", "Sal! Sue? ."])
  change_singer(edit plan, "Bob", it => it.height = 180)
  plan.set_director(Director { across: 190 })
  tab = open_with(plan)
  tab.click("Sue? can't see you past Bob.")
  expect tab.texts(css(".singer-card p"))
    == ["Soprano · 165 cm · Unsure", "Can't see you past Bob.", "Sings next to Sal!."]
  expect tab.count(css(".passed.blocking")) == 1

  // Her eyes are 11 cm below 165, and on a step of 20.
  expect ["y1", "y2"].map(end => tab.attribute(css(".singer-card line.blocked"), end) else "")
    == ["-174", "-154"]
  tab.press("escape")
  expect tab.count(css(".singer-card")) == 0
}

test "pinned singers stay where they are through another try" {
  tab = open_tab("/")
  tab.click("Floor plan")
  before = cards(tab)
  for at in [1, 14, 30] {
    tab.click(before[at])
    tab.click("Pin here")
  }

  tab.click("Try again")
  finish(tab)
  after = cards(tab)
  expect after != before and [1, 14, 30].all(at => after[at] == before[at])
  expect tab.count(css(".pin")) == 3
  tab.click("Unpin")
  tab.click("Clear 2 pins")
  expect tab.count(css(".pin")) == 0 and cards(tab) == after
}

test "a singer can be moved by the keyboard, but only to where they can stand" {
  tab = open_with(plan_of(["Sue_ Sal Ann", "Sam . ."]))
  tab.click("Floor plan")
  tab.press_in("Sue_, Floor, place 1", "enter")
  expect tab.texts(css(".singer-card option"))
    == ["Move to…", "Floor, place 2: Sal", "Floor, place 3: Ann"]
  tab.type("New place", "Floor, place 2")
  tab.click("Move")
  finish(tab)
  expect cards(tab)[..2] == ["Sue_, Floor, place 2", "Sal, Floor, place 1"]
  expect tab.is_visible("Unpin") and tab.is_disabled("Move")
}

test "she's told when smaller risers cost someone their pin" {
  var plan = plan_of([". Sue Sal Ann"])
  plan.pin(1)
  plan.pin(3)
  tab = open_with(plan)
  tab.click("Fewer places")
  finish(tab)
  expect tab.is_visible("Unpinned Ann, so that everyone has a place.")
    and tab.is_visible("Clear 1 pin")
}

// Sam is pinned on the top step, and the floor has room for everyone.
fn pinned_on_top() -> Plan {
  var plan = plan_of(["Sue Sal Sky . .", "Sam . . . ."])
  plan.pin(4)
  plan
}

test "she's told when someone who's away loses their usual pin" {
  tab = open_with(pinned_on_top())
  tab.click("Sunday")
  tab.click("Sam is away")
  finish(tab)
  tab.click("Arrange")
  expect toasts(tab) == []
  tab.click("Fewer steps")
  finish(tab)
  expect toasts(tab) == ["Unpinned Sam, so that everyone has a place."]
}

test "risers that fit only those who are here cost a pin only for the day" {
  var plan = plan_of(["Sue Sal Sky", "Sam . ."])
  plan.pin(4)
  plan.set_away(1, true)
  tab = open_with(plan)
  tab.click("Fewer steps")
  finish(tab)
  expect toasts(tab) == ["Unpinned Sam, so that everyone has a place."]
  tab.click("Everyone's back")
  tab.click("More steps")
  finish(tab)
  expect tab.texts(css(".placed:has(.pin) .name")) == ["Sam"]
}

test "she's told when a usual pin goes that she had taken out for the day" {
  var plan = pinned_on_top()
  plan.set_away(3, true)
  tab = open_with(plan)
  tab.click("Clear 1 pin")
  expect toasts(tab) == []
  tab.click("Fewer steps")
  finish(tab)
  expect toasts(tab) == ["Unpinned Sam, so that everyone has a place."]
}

test "she's told when a move takes the pinned place of someone who's away" {
  var plan = pinned_on_top()
  plan.set_away(4, true)
  tab = open_with(plan)
  tab.click("Floor plan")
  tab.press_in("Sue, Floor, place 1", "enter")
  tab.type("New place", "Step 1, place 1")
  tab.click("Move")
  finish(tab)
  expect toasts(tab) == ["Unpinned Sam, so that everyone has a place."]
}

test "she's told when removing the only one who's away costs a usual pin" {
  var plan = plan_of(["Sue Sal Sam"])
  plan.pin(1)
  plan.pin(3)
  plan.set_away(2, true)
  tab = open_with(plan)
  tab.click("Singers")
  tab.click("Remove Sal")
  finish(tab)
  expect toasts(tab).count(toast => toast.starts_with("Unpinned")) == 1
}

test "nothing is said of a pin that she takes out, or that was only for the day" {
  var plan = pinned_on_top()
  plan.set_away(3, true)
  plan.pin(1)
  tab = open_with(plan)
  tab.click("Sunday")
  tab.click(each("Sky is away", "Everyone's back"))
  finish(tab)
  tab.click("Floor plan")
  tab.press_in("Sam, Step 1, place 1", "enter")
  tab.click("Unpin")
  expect toasts(tab) == [] and tab.count(css(".pin")) == 0
}

test "both pictures show the day's pins while someone is away" {
  var plan = pinned_on_top()
  plan.set_away(3, true)
  plan.unpin(4)
  plan.pin(1)
  tab = open_with(plan)
  expect tab.texts(css(".placed:has(.pin) .name")) == ["Sue"]
  tab.click("Floor plan")
  expect tab.texts(css(".place-card:has(.pin) .name")) == ["Sue"]
}

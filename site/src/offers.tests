import json
import test_tabs { BrowserTab, css, open_tab, wait }
import ./helpers { cards, finish, notes, open_with, pin_at, pinned_cards, toasts }
import ./plan/sample { sample_choir }
import ./rules/risers { Place }

with test_tabs

fn move_count(tab: BrowserTab) -> Int { tab.count(css(".moves li")) }

test "if one pin makes Sunday's list long, she's offered the short one" {
  set_time_limit(120s)
  tab = open_tab("/")
  tab.click("Floor plan")
  pin_at(tab, "Priya Nair", "Step 2, place 8")
  pin_at(tab, "Joy Adeyemi", "Floor, place 3")
  usual = cards(tab)
  for step in ["Sunday", "Mei Tanaka is away"] { tab.click(step) }
  finish(tab)
  expect move_count(tab) == 31 and pinned_cards(tab) == ["Priya", "Joy"]
  expect notes(tab) == ["Without Joy Adeyemi's pin, 2 singers would move. Unpin for today"]

  tab.click("Unpin for today")
  expect move_count(tab) == 2 and pinned_cards(tab) == ["Priya"]
  expect not tab.is_visible("Unpin for today")
  tab.click("Undo")
  expect move_count(tab) == 31 and pinned_cards(tab) == ["Priya", "Joy"]
  tab.click("Redo")
  tab.press_in("Everyone's back", "enter")
  expect cards(tab) == usual and pinned_cards(tab) == ["Priya", "Joy"]
}

test "with no pins, there's no offer" {
  tab = open_tab("/")
  for step in ["Sunday", "Mei Tanaka is away"] { tab.click(step) }
  finish(tab)
  expect notes(tab) == ["Nothing needs your attention."]
}

fn long_sunday() -> Plan {
  var plan = Plan.of(sample_choir())
  plan.move(5, Place { row: 2, column: 7 })
  plan.move(9, Place { row: 0, column: 2 })
  plan.set_away(2, true)
  plan
}

test "an offer goes as soon as its chart changes, here or in another tab" {
  set_time_limit(120s)
  var plan = long_sunday()
  tab = open_with(plan)
  finish(tab)
  expect tab.is_visible("Unpin for today")
  match each(0..4) {
    0 => tab.click("Clear 2 pins")
    1 => tab.click("Everyone's back")
    2 => {
      tab.click("Try again")
      expect tab.is_disabled("Unpin for today")
      wait(10ms)
    }
    else => {
      plan.set_away(30, true)
      tab.store(:local, "plan", json.encode(plan))
    }
  }

  expect not tab.is_visible("Unpin for today")
}

test "an offer can't erase a change that this tab hasn't heard of" {
  set_time_limit(120s)
  var plan = long_sunday()
  tab = open_with(plan)
  finish(tab)
  plan.set_away(30, true)
  tab.store(:local, "plan", json.encode(plan), is_heard: false)
  tab.click("Unpin for today")
  expect tab.stored(:local, "plan") == json.encode(plan)
  expect toasts(tab) == ["The chart has changed since that offer."]
}

test "looking for an offer can be canceled, and holds up no change" {
  set_time_limit(120s)
  plan = long_sunday()
  tab = open_with(plan)
  expect tab.is_visible("Working on a way to move fewer singers…") and notes(tab) == []
  if each(true, false) {
    tab.press_in("Cancel", "enter")
    wait(1m)
    expect notes(tab) == ["Nothing needs your attention."] and tab.is_disabled("Undo")
    expect tab.stored(:local, "plan") == json.encode(plan)
  } else {
    tab.click("Clear 2 pins")
    expect tab.count(css(".pin, .work-bar")) == 0
  }
}

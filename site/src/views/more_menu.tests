import json
import test_tabs { BrowserTab, css, open_tab }
import ../helpers { cards, choose, names_in_picture, open_backup, open_with }
import ../plan/drawn_plans { change_singer, plan_of }
import ../plan/plan { Plan }
import ../rules/risers { Place }

with test_tabs

test "a backup opens on another device, with its places and pins" {
  var plan = plan_of(["Sue Sal Ann", "Sam . ."])
  plan.pin(4)
  tab = open_with(plan)
  choose(tab, "Save a backup")

  phone = open_tab("/", browser: "phone")
  open_backup(phone, tab.downloads()[0].body)
  phone.click("Floor plan")
  tab.click("Floor plan")
  expect cards(phone) == cards(tab) and phone.is_visible("Clear 1 pin")
}

test "a file that isn't a backup replaces nothing" {
  tab = open_with(plan_of(["Sue Sal Ann"]))
  open_backup(tab, each(`{"title": "Hymns"}`, "Sue, soprano").bytes, file: "other.json")
  expect tab.is_visible("That file isn't a backup from this page.")
  tab.click("Cancel")
  expect names_in_picture(tab) == ["Ann", "Sal", "Sue"]
}

test "a backup with one name twice, or a blank one, replaces nothing" {
  tab = open_with(plan_of(["Sue Sal Ann"]))
  backup = json.encode(plan_of(["Tom Tim Ben"])).replace("Tim", each("Tom", ""))
  open_backup(tab, backup.bytes)
  expect tab.is_visible("That file isn't a backup from this page.")
  tab.click("Cancel")
  expect names_in_picture(tab) == ["Ann", "Sal", "Sue"]
}

test "she's asked before her own choir is replaced" {
  tab = open_with(plan_of(["Sue Sal Ann"]))
  choose(tab, "Start a new choir")
  tab.click("Cancel")
  expect names_in_picture(tab).size == 3
  choose(tab, "Load the sample choir")
  tab.click("Replace")
  expect names_in_picture(tab).size == 34
}

test "the printout lists each row and the day's moves, but not who's unsure" {
  var plan = plan_of(["Sue Sal Ann Amy", "Sky Sam . ."])
  change_singer(edit plan, "Sky", it => it.confidence = :unsure)
  change_singer(edit plan, "Amy", it => it.mobility = :chair)
  plan.set_away(2, true)
  tab = open_with(plan)
  tab.set_printing(true)
  expect tab.texts(css("p")) == [
    "Each row is listed from the director's left, with the numbers of the places.",
    "Step 1: Sky (1), Sam (2)",
    "Floor: Sue (2), Ann (3), Amy (4)",
    "Chairs for: Amy",
    "Away: Sal",
    "Sue moves to Floor, place 2, next to Ann.",
  ]

  expect tab.count(css(".sign")) == 0
  expect tab.texts(css(".place-number")).join(" ") == "1 2 3 4 1 2 3 4"
}

test "the printout lists a row as it stands, and not in the roster's order" {
  var plan = plan_of(["Sue Sal Sam"])
  plan.move(1, Place { row: 0, column: 2 })
  expect printout(plan).0.contains("Floor: Sam (1), Sal (2), Sue (3)")
}

test "nothing on the printout depends on heights, or on who's unsure" {
  var plan = plan_of(["Sue Sal Ann Amy", "Sky Sam . ."])
  plan.set_away(2, true)
  var other = copy plan
  change_singer(edit other, "Sky", it => {
    it.height = 100
    it.confidence = :unsure
  })

  change_singer(edit other, "Sue", it => {
    it.height = 210
    it.confidence = :strong
  })

  expect printout(plan) == printout(other)
}

// All of its text, and how many shapes it has.
fn printout(plan: Plan) -> (Text, Int) {
  tab = open_with(plan)
  tab.set_printing(true)
  expect tab.screen().contains("Where we stand")
  printed = (tab.screen(), tab.count(css(".print-sheet *")))
  tab.close()
  printed
}

import json
import test_tabs { BrowserTab, css, open_tab, role, wait }
import ../helpers {
  cards, finish, names_in_picture, open_with, paste_singers, pin_here, press, stored_plan, toasts,
  zak,
}
import ../plan/drawn_plans { change_singer, plan_of }
import ../rules/risers { Risers }
import ../rules/singer { Part }

with test_tabs

fn add_singer(tab: BrowserTab, name: Str, height: Str, part: Str, steps: Str = "Can climb") {
  tab.type(role(:field, "Name"), name)
  tab.type(role(:field, "Height"), height)
  tab.type(role(:field, "Part"), part)
  tab.type(role(:field, "Steps"), steps)
  tab.click("Add singer")
  finish(tab)
}

fn roster(tab: BrowserTab) -> List<Text> { tab.texts(css(".roster tbody tr:has(strong)")) }

// Opens the floor plan, and reads where each singer stands on the floor.
fn places(tab: BrowserTab) -> List<Text> {
  tab.click("Arrange")
  tab.click("Floor plan")
  cards(tab).map(card => card.replace(", Floor, place", ""))
}

test "she starts her own choir, and everyone she enters gets a place" {
  tab = open_tab("/")
  tab.click("Start your own")
  expect roster(tab) == [] and not tab.is_visible("Start your own")
  add_singer(tab, "Ben Ode", "6'1", "Bass", steps: "Needs a chair")
  expect tab.is_focused(role(:field, "Name"))
    and tab.value(role(:field, "Name")) == ""
    and tab.value(role(:field, "Steps")) == "climbs"
  add_singer(tab, "Sue Lam", "1.58", "Soprano")
  expect roster(tab) == [
    "Sue Lam Soprano 158 cm Steady Can climb Floor, place 5",
    "Ben Ode Bass 185 cm Steady Needs a chair Floor, place 6",
  ]

  tab.reload()
  expect names_in_picture(tab) == ["Ben", "Sue"]
}

test "a form with a mistake says what's wrong, and keeps what was typed" {
  tab = open_with(plan_of(["Sue Sal ."]))
  tab.click("Singers")
  add_singer(tab, "sue", "160", "Alto")
  expect tab.is_visible("There's already a singer called Sue.")
  add_singer(tab, "Ann", "5.6", "Alto")
  expect tab.is_visible("Give a height such as 168 or 5'6.")
    and tab.value(role(:field, "Name")) == "Ann"
  expect roster(tab).size == 2
}

test "the form refuses one more than 120 singers, and keeps what was typed" {
  set_time_limit(120s)
  rows = List.filled_by(120, at => "S{at}").chunks(20).map(row => row.join(" "))
  tab = open_with(plan_of(rows.map(row => row[..])))
  tab.click("Singers")
  add_singer(tab, "Zoe", "160", "Soprano")
  expect tab.texts(css("form [role=alert]")) == ["A choir can have up to 120 singers."]
  expect tab.value(role(:field, "Name")) == "Zoe" and stored_plan(tab).choir.singers.size == 120
}

test "a newcomer is fitted in without upsetting the chart, or else she's told there's no room" {
  tab = open_with(plan_of(["Sal Sue ."]))
  tab.click("Singers")
  add_singer(tab, "Ann", "160", "Alto")
  expect roster(tab).map(line => line.cut(',').1)
    == [some(" place 1"), some(" place 2"), some(" place 3")]
  add_singer(tab, "Tom", "170", "Tenor")
  expect tab.has_text(css(".notice"), "There are 4 singers, but only 3 places.")
  tab.click("Remove Tom")
  finish(tab)
  expect roster(tab)[0] == "Sal Soprano 165 cm Steady Can climb Floor, place 1"
}

test "a newcomer doesn't undo an order that she chose" {
  tab = open_with(plan_of(["Ben Ann Sue ."]))
  tab.click("Singers")
  add_singer(tab, "Sal", "160", "Soprano")
  expect places(tab) == ["Ben 1", "Ann 2", "Sue 3", "Sal 4"]
}

test "a new choir keeps her room, and is arranged afresh only until she has looked at it" {
  tab = open_with(plan_of(["Amy . . ."]))
  tab.click("More")
  tab.click(role(:menuitem, "Start a new choir"))
  tab.click("Replace")
  add_singer(tab, "Ben", "180", "Bass")
  add_singer(tab, "Sue", "160", "Soprano")
  add_singer(tab, "Tom", "170", "Tenor")
  expect places(tab) == ["Ben 4", "Sue 2", "Tom 3"]
  expect tab.texts(css("output")) == ["0", "4"]

  tab.click("Singers")
  add_singer(tab, "Ann", "160", "Alto")
  expect places(tab) == ["Ben 4", "Sue 2", "Tom 3", "Ann 1"]
}

test "a choir that comes back while she's entering a new one isn't arranged afresh" {
  mine = plan_of(["Ben Ann Sue ."])
  tab = open_with(mine)
  tab.click("More")
  tab.click(role(:menuitem, "Start a new choir"))
  tab.click("Replace")
  add_singer(tab, "Tom", "170", "Tenor")
  if each("by undo", "from another tab") == "by undo" {
    for _ in 0..2 { tab.click("Undo") }
  } else {
    _ = open_with(mine)
  }

  add_singer(tab, "Sal", "160", "Soprano")
  expect places(tab) == ["Ben 1", "Ann 2", "Sue 3", "Sal 4"]
}

test "nor is one that comes back after she has canceled the new choir's first singer" {
  tab = open_with(plan_of(["Ben Ann Sue ."]))
  for step in ["More", role(:menuitem, "Start a new choir"), "Replace"] { tab.click(step) }
  tab.type(role(:field, "Name"), "Tom")
  tab.type(role(:field, "Height"), "170")
  tab.click("Add singer")
  tab.press_in("Cancel", "enter")
  tab.click("Undo")
  add_singer(tab, "Sal", "160", "Soprano")
  expect places(tab) == ["Ben 1", "Ann 2", "Sue 3", "Sal 4"]
}

test "a singer who can no longer climb comes down to the floor" {
  tab = open_with(plan_of(["Sue Sal .", "Sam . ."]))
  tab.click("Singers")
  tab.click("Edit Sam")
  tab.type(css("dialog [name=mobility]"), "No steps")
  tab.click("Cancel")
  expect roster(tab)[2] == "Sam Soprano 165 cm Steady Can climb Step 1, place 1"
  tab.click("Edit Sam")
  expect tab.value(css("dialog [name=mobility]")) == "climbs"
  tab.type(css("dialog [name=mobility]"), "No steps")
  tab.click("Save")
  finish(tab)
  expect roster(tab)[2] == "Sam Soprano 165 cm Steady No steps Floor, place 3"
}

test "an edit can change a height, but can't take another singer's name" {
  tab = open_with(plan_of(["Sue Sal ."]))
  tab.click("Singers")
  tab.click("Edit Sal")
  tab.type(css("dialog [name=name]"), "SUE")
  tab.type(css("dialog [name=height]"), "5 ft 1")
  tab.click("Save")
  finish(tab)
  expect tab.is_visible("There's already a singer called Sue.")
  tab.type(css("dialog [name=name]"), "SAL")
  tab.click("Save")
  finish(tab)
  expect roster(tab)[1] == "SAL Soprano 155 cm Steady Can climb Floor, place 2"
}

test "a form that was left open doesn't erase what another tab said of that singer" {
  tab = open_with(plan_of(["Sue Sal .", "Sam . ."]))
  tab.click("Singers")
  tab.click("Edit Sam")

  other = open_tab("/")
  other.click("Singers")
  other.click("Edit Sam")
  other.type(css("dialog [name=mobility]"), "No steps")
  other.click("Save")
  finish(other)

  tab.type(css("dialog [name=height]"), "170")
  tab.click("Save")
  finish(tab)
  expect roster(other)[2] == "Sam Soprano 165 cm Steady No steps Floor, place 3"
}

test "an edit is saved just when no other tab has changed that singer since the form opened" {
  set_time_limit(120s)
  var plan = plan_of(["Sue Sal Sam"])
  tab = open_with(plan)
  tab.click("Singers")
  tab.click("Edit Sam")
  tab.type(css("dialog [name=height]"), "170")

  elsewhere = each(0..9)
  match elsewhere {
    0 => change_singer(edit plan, "Sue", it => it.height = 150)
    1 => plan.set_away(3, true)
    2 => change_singer(edit plan, "Sam", it => it.name = "Samantha")
    3 => change_singer(edit plan, "Sam", it => it.height = 150)
    4 => change_singer(edit plan, "Sam", it => it.part = :alto)
    5 => change_singer(edit plan, "Sam", it => it.confidence = :unsure)
    6 => change_singer(edit plan, "Sam", it => it.mobility = :chair)
    7 => plan.remove(3)
    else => plan = plan_of(["Ann Amy Abi"])
  }

  tab.store(:local, "plan", json.encode(plan))
  tab.click("Save")
  finish(tab)
  is_unchanged = elsewhere <= 1
  if is_unchanged { change_singer(edit plan, "Sam", it => it.height = 170) }
  expect tab.stored(:local, "plan") == json.encode(plan)
  expect tab.is_visible("Sam has been changed in another tab. Cancel, and look again.")
    != is_unchanged
}

test "whatever she has typed about new singers is still there after she's been elsewhere" {
  tab = open_with(plan_of(["Sue . ."]))
  tab.click("Singers")
  typed = [
    ("name", "Ann"), ("height", "160"), ("part", "alto"), ("confidence", "unsure"),
    ("mobility", "chair"),
  ]

  for (field, text) in typed { tab.type(css("[name={field}]"), text) }
  tab.click("Paste a list")
  tab.type(css("textarea"), "Ben, bass, 180")
  tab.click("Cancel")
  tab.click(each("Arrange", "Sunday", "ft", "Remove Sue"))
  tab.click("Singers")
  for (field, text) in typed { expect tab.value(css("[name={field}]")) == text }
  tab.click("Paste a list")
  expect tab.value(css("textarea")) == "Ben, bass, 180"
}

test "a visitor's moves are reported, and undone when he's removed, even after a reload" {
  set_time_limit(120s)
  tab = open_tab("/")
  tab.click("Floor plan")
  usual = cards(tab)
  for step in ["Sunday", "Carl Jensen is away", "I've told them"] {
    tab.click(step)
    finish(tab)
  }

  paste_singers(tab, zak)
  said = toasts(tab)
  is_ended_first = each(true, false)
  if is_ended_first { tab.click("End the day") }
  tab.reload()
  tab.click("Singers")
  tab.press_in("Remove Zak Visitor", "enter")
  finish(tab)
  if not is_ended_first { tab.click("End the day") }
  for step in ["Arrange", "Floor plan"] { tab.click(step) }
  expect cards(tab) == usual
  expect usual.has("Carl Jensen, Floor, place 10") and usual.has("June Park, Floor, place 8")
  expect said
    == ["4 other singers have new usual places: June Park, Owen Price, Theo Grant and Henry Ward."]
}

test "a change that's been put back, or another unit, doesn't stop a visitor's moves being undone" {
  set_time_limit(120s)
  tab = open_tab("/")
  tab.click("Floor plan")
  usual = cards(tab)
  paste_singers(tab, zak)
  for step in ["Arrange", "Curved", "Curved", "ft"] { tab.click(step) }
  tab.reload()
  tab.click("Singers")
  press(tab, ["Remove Zak Visitor"])
  for step in ["Arrange", "Floor plan"] { tab.click(step) }
  expect usual.size == 34 and cards(tab) == usual
}

test "after a change to a setting or to the visitor, his removal only closes the gap" {
  set_time_limit(120s)
  tab = open_tab("/")
  paste_singers(tab, zak)
  if each(true, false) {
    for step in ["Arrange", "Curved", "Singers"] { tab.click(step) }
  } else {
    tab.click("Edit Zak Visitor")
    tab.type(css("dialog [name=height]"), "171")
    press(tab, ["Save"])
  }

  press(tab, ["Remove Zak Visitor"])
  expect toasts(tab).first() == "1 other singer has a new usual place: Carl Jensen."
  for step in ["Arrange", "Floor plan"] { tab.click(step) }
  expect cards(tab).has("Carl Jensen, Floor, place 8")
  expect cards(tab).has("June Park, Step 3, place 6")
}

test "an edit says whose pin it took out, and then who else has a new usual place" {
  set_time_limit(120s)
  tab = open_tab("/")
  tab.click("Floor plan")
  pin_here(tab, "Owen Price")
  for step in ["Singers", "Edit Owen Price"] { tab.click(step) }
  tab.type(css("dialog [name=mobility]"), "No steps")
  press(tab, ["Save"])
  expect toasts(tab).reversed() == [
    "Unpinned Owen Price, so that everyone has a place.",
    "7 other singers have new usual places: Isaac Bell, Pat Nolan, Theo Grant, Walter Boyd, "
      + "Carl Jensen, Victor Osei and Ray Molina.",
  ]
}

type RosterChange = add(Part) | edit_as(member: Int, part: Part) | remove(member: Int)

test "whoever else gets a new usual place is counted and named" {
  set_time_limit(120s)
  change: RosterChange = match each(0..3) {
    0 => :add(each(Part.soprano, Part.tenor))
    1 => :edit_as(each(3, 4), each(Part.soprano, Part.tenor))
    else => :remove(each(3, 4))
  }

  var before = plan_of(["Sue Sal Ann Tom .", "Sam Amy Abi Ben ."])
  before.set_away(2, each(false, true))
  tab = open_with(before)
  tab.click("Singers")
  var others = before.choir.singers.map(singer => (singer.id, singer.name))
  match change {
    :add(part) => add_singer(tab, "Zak", "170", part.name, steps: "No steps")
    :edit_as(member, part) => {
      tab.click("Edit {others.remove(member).1}")
      tab.type(css("dialog [name=part]"), part.name)
      tab.type(css("dialog [name=mobility]"), "No steps")
      tab.click("Save")
    }
    :remove(member) => tab.click("Remove {others.remove(member).1}")
  }

  finish(tab)
  after = stored_plan(tab)
  moved = others.filter(it => after.usual.places[it.0] != before.usual.places[it.0])
  said = toasts(tab).filter(text => text.contains("usual place"))
  expect said.size == min(moved.size, 1)
  for text in said {
    expect text.starts_with("{moved.size} other ")
    expect others.filter(it => text.contains(it.1)) == moved
  }
}

test "new usual places aren't reported while a new choir is first being entered" {
  tab = open_with(plan_of(["Amy . . . ."]))
  for step in ["More", role(:menuitem, "Start a new choir"), "Replace"] { tab.click(step) }
  for (name, part) in [("Ben", "Bass"), ("Sue", "Soprano"), ("Ann", "Alto"), ("Tom", "Tenor")] {
    add_singer(tab, name, "165", part)
  }

  is_entering = each(true, false)
  if not is_entering {
    for step in ["Arrange", "Singers"] { tab.click(step) }
  }

  tab.click("Remove Ann")
  finish(tab)
  expect toasts(tab).filter(text => not text.starts_with("Removed Ann."))
    == if is_entering { [] } else { ["1 other singer has a new usual place: Sue."] }
}

fn find(tab: BrowserTab, text: Str) -> List<Text> {
  tab.type("Find a singer", text)
  wait(1s)
  tab.texts(css(".roster tbody strong")).sorted()
}

test "Find a singer goes by what the Steps and Height columns say" {
  tab = open_tab("/")
  tab.click("Singers")
  for text in ["chair", "Needs a chair"] { expect find(tab, text) == ["Dot Fisher", "Edith Lowe"] }
  expect find(tab, "Can climb").size == 30
  expect find(tab, "No steps") == ["Ruth Becker", "Walter Boyd"]
  expect find(tab, "157 cm") == ["Edith Lowe", "Teresa Silva"]
}

test "a height is found only by its whole number, in the units that are shown" {
  tab = open_tab("/")
  tab.click("Singers")
  expect find(tab, "157") == ["Edith Lowe", "Teresa Silva"]
  for text in ["15", "cm", "5'2"] { expect find(tab, text) == [] }
  tab.click("ft")
  for text in ["5'2", "5'2\""] { expect find(tab, text) == ["Edith Lowe", "Teresa Silva"] }
  expect find(tab, "5'1") == ["Dot Fisher", "Mei Tanaka"] and find(tab, "157") == []
}

test "any cell's text finds every row that shows it, in either units" {
  set_time_limit(120s)
  var plan = plan_of(["Sue_ Seth? Ann! Tom", "Sal Amy? Abi Ben!"])
  for singer in copy plan.choir.singers {
    change_singer(edit plan, singer.name, it => it.height = 145 + 6 * it.id)
  }

  plan.set_away(5, true)
  if each(false, true) { plan.set_risers(Risers { rows: 1, columns: 3 }) }
  tab = open_with(plan)
  for step in ["Singers", each("cm", "ft")] { tab.click(step) }
  names = tab.texts(css(".roster tbody strong"))
  headings = tab.texts(css(".roster thead th"))
  cells = tab.texts(css(".roster tbody tr:has(strong) td"))
  expect names.size == 8 and cells.size == 8 * headings.size
  for text in Set.of(cells.filter(cell => not cell.is_blank())) {
    found = find(tab, text)
    for at, cell in cells {
      if cell == text { expect found.has(names[at / headings.size]) }
    }
  }
}

test "a step's number isn't looked for in the heights" {
  tab = open_with(plan_of(["Sue . Ann", ". Sal ."], formation: :mixed))
  tab.click("Singers")
  expect find(tab, "place 1") == ["Sal", "Sue"] and find(tab, "Floor 1") == ["Sue"]
}

test "the roster sorts by the height itself, and not by how it's written" {
  var plan = plan_of(["Sue Ann Tom"])
  for (name, height) in [("Sue", 178), ("Ann", 157)] {
    change_singer(edit plan, name, it => it.height = height)
  }

  tab = open_with(plan)
  for step in ["Singers", "ft"] { tab.click(step) }
  tab.click(css(".roster th button", text: "Height"))
  expect tab.texts(css(".roster tbody strong")) == ["Ann", "Tom", "Sue"]
}

import json
import test_tabs { BrowserTab, css, open_tab, wait }
import ./helpers { change_singer, finish, open_with, plan_of, toasts }
import ./plan/seating { Seating }
import ./rules/risers { Place, Risers }
import ./rules/singer { Part }

// In these tests a search takes 10 ms on the page's clock, however long it really is.
with test_tabs

fn working(tab: BrowserTab) -> List<Text> { tab.texts(css(".work-bar p")) }

fn stored(tab: BrowserTab) -> Plan {
  read_plan(tab.stored(:local, "plan") else panic("unsaved")) else panic("unreadable")
}

// 114 singers in a mixed formation on six rows of 20, of whom 38 are pinned. The pins suit
// sections, since a test sits through the whole of a search even if it's canceled.
fn large_choir() -> Plan {
  singers = List.filled_by(114, id => Singer {
    id,
    name: "Singer {id}",
    part: Part.all[id % 20 / 5],
    height: 150 + id % 41,
  })

  places = Map.of(singers, it => (it.id, Place { row: it.id / 20, column: it.id % 20 }))
  choir = Choir { singers, risers: Risers { rows: 6, columns: 20 }, formation: :mixed }
  Plan(choir, usual: Seating(places: places, pins: places.filter((id, _) => id % 3 == 0)))
}

test "turning a large choir into sections says that it's working, and can be canceled" {
  set_time_limit(120s)
  tab = open_with(large_choir())
  before = tab.screen()
  tab.type("Formation", "Side by side")
  expect working(tab) == ["Working on changing the formation…"]
  tab.click("Cancel")
  expect tab.value("Formation") == "mixed" and working(tab) == []
  wait(2m)
  expect tab.screen() == before and stored(tab) == large_choir()
}

test "a singer who's renamed in another tab during that work keeps the new name" {
  set_time_limit(120s)
  tab = open_with(large_choir())
  other = open_tab("/")
  other.click("Singers")
  other.click("Edit Singer 0")
  other.type(css("dialog [name=name]"), "Zoe")
  other.click("Save")
  wait(5ms)
  tab.type("Formation", "Side by side")
  expect working(tab) != [] and stored(tab) == large_choir()
  wait(1s)
  expect stored(tab).choir.singers[0].name == "Zoe" and stored(tab).usual == large_choir().usual
  expect tab.value("Formation") == "mixed" and working(tab) == []
  expect toasts(tab)
    == ["Another tab changed the choir, so this one stopped changing the formation."]
}

// It has a gap, a pin, and a note by which Sal can be selected.
fn small_choir() -> Plan {
  var small = plan_of(["Ann Sue Sal? . Sam", ". . . . ."], formation: :mixed)
  small.pin(2)
  small
}

// Each way in which she can begin a search.
type Search =
  | try_again
  | close_up
  | move
  | formation
  | steps
  | places
  | away
  | add
  | paste
  | rename
  | remove

fn begin(tab: BrowserTab, search: Search) {
  if search is :add | :paste | :rename | :remove { tab.click("Singers") }
  match search {
    :try_again => tab.click("Try again")
    :close_up => tab.click("Close up")
    :move => {
      tab.click(css(".notes .alone button"))
      tab.type("New place", "Floor, place 4")
      tab.click("Move")
    }
    :formation => tab.type("Formation", "Side by side")
    :steps => tab.click("Fewer steps")
    :places => tab.click("More places")
    :away => for step in ["Sunday", "Sam is away"] { tab.click(step) }
    :add => {
      tab.type(css("[name=name]"), "Amy")
      tab.type(css("[name=height]"), "160")
      tab.click("Add singer")
    }
    :paste => {
      tab.click("Paste a list")
      tab.paste(css("textarea"), "Amy, alto, 160")
      tab.click("Add 1 singer")
    }
    :rename => {
      tab.click("Edit Sam")
      tab.type(css("dialog [name=name]"), "Sky")
      tab.click("Save")
    }
    :remove => tab.click("Remove Sam")
  }
}

fn cancel(tab: BrowserTab) { tab.press_in(css(".work-bar button"), "enter") }

test "every search says that it's working, and Cancel leaves the plan, Undo and Redo as they were" {
  set_time_limit(5m)
  tab = open_with(small_choir())
  for step in ["Curved", "Undo"] { tab.click(step) }
  before = tab.screen()
  begin(tab, each(Search.all))
  expect working(tab).size == 1
  cancel(tab)
  expect working(tab) == [] and toasts(tab).count(it => it.starts_with("Canceled ")) == 1
  wait(20s)
  for screen in ["Sunday", "Arrange"] { tab.click(screen) }
  expect tab.screen() == before and stored(tab) == small_choir()
}

test "no search overwrites another tab's change, and each one is either made or reported" {
  set_time_limit(5m)
  tab = open_with(small_choir())
  search = each(Search.all)
  begin(tab, search)
  var newer = small_choir()
  change_singer(edit newer, "Ann", it => it.name = "Zoe")
  tab.store(:local, "plan", json.encode(newer), is_heard: each(true, false))
  finish(tab)
  is_stopped = toasts(tab).any(it => it.starts_with("Another tab changed the choir"))
  expect is_stopped != (search is :away | :add | :paste | :rename | :remove)
  expect stored(tab).choir.singers[0].name == "Zoe" and (stored(tab) == newer) == is_stopped
}

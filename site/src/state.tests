import json
import test_tabs { BrowserTab, css, open_tab, role, wait }
import ./helpers { finish, open_with, stored_plan, toasts }
import ./plan/drawn_plans { change_singer, plan_of }
import ./plan/seating { Seating }
import ./rules/risers { Place, Risers }
import ./rules/singer { Part }

// In these tests a search takes 10 ms on the page's clock, however long it really is.
with test_tabs

fn working(tab: BrowserTab) -> List<Text> { tab.texts(css(".work-bar p")) }

// 114 singers in a mixed formation on six rows of 20, of whom 38 are pinned. The pins suit
// sections, since a test sits through the whole of a search even if it's canceled.
fn large_plan() -> Plan {
  singers = List.filled_by(114, id => Singer {
    id,
    name: "Singer {id}",
    part: Part.all[id % 20 / 5],
    height: 150 + id % 41,
  })

  places = Map.of(singers, it => (it.id, Place { row: it.id / 20, column: it.id % 20 }))
  choir = Choir { singers, risers: Risers { rows: 6, columns: 20 }, formation: :mixed }
  Plan(choir, usual: Seating(places: places, pins: places.filter((id, _) => id % 3 == 0)))
}

test "turning a large choir into sections says that it's working, and can be canceled" {
  set_time_limit(120s)
  tab = open_with(large_plan())
  before = tab.screen()
  tab.type("Formation", "Side by side")
  expect working(tab) == ["Working on changing the formation…"]
  tab.click("Cancel")
  expect tab.value("Formation") == "mixed" and working(tab) == []
  wait(2m)
  expect tab.screen() == before and stored_plan(tab) == large_plan()
}

test "a singer who's renamed in another tab during that work keeps the new name" {
  set_time_limit(120s)
  tab = open_with(large_plan())
  other = open_tab("/")
  other.click("Singers")
  other.click("Edit Singer 0")
  other.type(css("dialog [name=name]"), "Zoe")
  other.click("Save")
  wait(5ms)
  tab.type("Formation", "Side by side")
  expect working(tab) != [] and stored_plan(tab) == large_plan()
  wait(1s)
  expect stored_plan(tab).choir.singers[0].name == "Zoe"
    and stored_plan(tab).usual == large_plan().usual
  expect tab.value("Formation") == "mixed" and working(tab) == []
  expect toasts(tab)
    == ["Another tab changed the choir, so this one stopped changing the formation."]
}

// It has a gap, a pin, and a note by which Sal can be selected.
fn small_plan() -> Plan {
  var small = plan_of(["Ann Sue Sal? . Sam", ". . . . ."], formation: :mixed)
  small.pin(2)
  small
}

// Each way in which she can begin a search.
type Search =
  | try_again
  | close_up
  | move
  | formation
  | steps
  | places
  | away
  | add
  | paste
  | rename
  | remove

fn begin(tab: BrowserTab, search: Search) {
  if search is :add | :paste | :rename | :remove { tab.click("Singers") }
  match search {
    :try_again => tab.click("Try again")
    :close_up => tab.click("Close up")
    :move => {
      tab.click(css(".notes .alone button"))
      tab.type("New place", "Floor, place 4")
      tab.click("Move")
    }
    :formation => tab.type("Formation", "Side by side")
    :steps => tab.click("Fewer steps")
    :places => tab.click("More places")
    :away => for step in ["Sunday", "Sam is away"] { tab.click(step) }
    :add => {
      tab.type(css("[name=name]"), "Amy")
      tab.type(css("[name=height]"), "160")
      tab.click("Add singer")
    }
    :paste => {
      tab.click("Paste a list")
      tab.paste(css("textarea"), "Amy, alto, 160")
      tab.click("Add 1 singer")
    }
    :rename => {
      tab.click("Edit Sam")
      tab.type(css("dialog [name=name]"), "Sky")
      tab.click("Save")
    }
    :remove => tab.click("Remove Sam")
  }
}

fn cancel(tab: BrowserTab) { tab.press_in(css(".work-bar button"), "enter") }

test "every search says that it's working, and Cancel leaves the plan, Undo and Redo as they were" {
  set_time_limit(5m)
  tab = open_with(small_plan())
  for step in ["Curved", "Undo"] { tab.click(step) }
  before = tab.screen()
  begin(tab, each(Search.all))
  expect working(tab).size == 1
  cancel(tab)
  expect working(tab) == [] and toasts(tab).count(it => it.starts_with("Canceled ")) == 1
  wait(20s)
  for screen in ["Sunday", "Arrange"] { tab.click(screen) }
  expect tab.screen() == before and stored_plan(tab) == small_plan()
}

test "no search overwrites another tab's change, and each one is either made or reported" {
  set_time_limit(5m)
  tab = open_with(small_plan())
  search = each(Search.all)
  begin(tab, search)
  var newer = small_plan()
  change_singer(edit newer, "Ann", it => it.name = "Zoe")
  tab.store(:local, "plan", json.encode(newer), is_heard: each(true, false))
  finish(tab)
  is_stopped = toasts(tab).any(it => it.starts_with("Another tab changed the choir"))
  expect is_stopped != (search is :away | :add | :paste | :rename | :remove)
  expect stored_plan(tab).choir.singers[0].name == "Zoe"
    and (stored_plan(tab) == newer) == is_stopped
}

fn away(tab: BrowserTab) -> List<Text> { stored_plan(tab).choir.away().map(singer => singer.name) }

test "a quick roll call loses no tap, and each is a step of Undo" {
  tab = open_with(small_plan())
  tab.click("Sunday")
  for step in ["Ann is away", "Everyone's back", "Sue is away", "Sam is away", "Sue is away"] {
    tab.click(step)
  }

  expect tab.texts(css(".roll-call [aria-pressed=true]")) == ["Sam"] and away(tab) == []
  expect working(tab) == ["Working on marking Ann away… 4 more changes are waiting."]
  finish(tab)
  expect away(tab) == ["Sam"]
  tab.click("Undo")
  expect away(tab) == ["Sue", "Sam"]
}

test "a double click on Cancel doesn't cost the next tap too" {
  tab = open_with(small_plan())
  for step in ["Sunday", "Ann is away", "Sam is away"] { tab.click(step) }
  tab.double_click("Cancel")
  finish(tab)
  expect away(tab) == ["Sam"]
}

test "the card of someone who's marked away goes at once, and not in the middle of the roll call" {
  tab = open_with(small_plan())
  for step in ["Sunday", css(".notes .alone button")] { tab.click(step) }
  expect tab.count(css(".singer-card")) == 1
  tab.click("Sal? is away")
  expect tab.count(css(".singer-card")) == 0
}

test "two tabs can take the roll at once, however their taps fall" {
  set_time_limit(120s)
  tabs = [open_with(small_plan()), open_tab("/")]
  for tab in tabs { tab.click("Sunday") }
  pause = each(0ms, 3ms, 7ms, 12ms)
  for at, name in ["Ann", "Sue", "Sal?", "Sam"] {
    tabs[at % 2].click("{name} is away")
    wait(pause)
  }

  for tab in tabs { finish(tab) }
  expect tabs.all(tab => tab.is_visible("0 here, 4 away")) and away(tabs[0]).size == 4
}

test "changes that wait behind a canceled one go ahead, and don't bring it back" {
  tab = open_with(small_plan())
  for step in ["More steps", "More places", "More places", "Curved"] { tab.click(step) }
  expect tab.texts(css("output")) == ["2", "7"] and tab.is_checked("Curved")
  cancel(tab)
  finish(tab)
  expect stored_plan(tab).choir.risers == Risers { rows: 2, columns: 7 }
}

test "going back to the formation that she had, and then canceling, moves nobody" {
  tab = open_with(small_plan())
  for formation in ["Side by side", "Mixed"] { tab.type("Formation", formation) }
  cancel(tab)
  finish(tab)
  expect stored_plan(tab) == small_plan() and tab.is_disabled("Undo")
}

test "a slider that's held through a resize neither undoes it nor is lost" {
  tab = open_with(small_plan())
  slider = tab.bounding_box("Distance")
  tab.click("More places")
  tab.point_at("Distance", slider.width / 2.0, slider.height / 2.0)
  tab.pointer_down()
  tab.point_at("Distance", slider.width + 10.0, slider.height / 2.0)
  expect working(tab) != []
  if each(true, false) { finish(tab) }
  tab.pointer_up()
  expect tab.is_visible("8.0 m")
  finish(tab)
  expect stored_plan(tab).choir.director.distance == 800
    and stored_plan(tab).choir.risers.columns == 6
}

test "what can't wait its turn is disabled, or says why not" {
  tab = open_with(small_plan())
  for step in ["Curved", "Curved", "Undo", css(".notes .alone button"), "Try again"] {
    tab.click(step)
  }

  expect ["Undo", "Redo", "Pin here", "Clear 1 pin"].all(control => tab.is_disabled(control))
  tab.press(each("ctrl+z", "ctrl+shift+z"))
  expect toasts(tab).size == 1 and stored_plan(tab).choir.risers.is_curved
  cancel(tab)
  expect ["Undo", "Redo", "Pin here", "Clear 1 pin"].all(control => tab.is_enabled(control))
}

test "canceling gives back what she typed about new singers" {
  tab = open_with(small_plan())
  begin(tab, :add)
  begin(tab, :paste)
  expect tab.value(css("[name=name]")) == ""
  for _ in 0..2 { cancel(tab) }
  expect tab.value(css("[name=name]")) == "Amy"
  tab.click("Paste a list")
  expect tab.value(css("textarea")) == "Amy, alto, 160"
}

test "work on a choir doesn't reach the one that replaces it" {
  tab = open_tab("/")
  tab.click("Fewer places")
  tab.click("Start your own")
  wait(1s)
  expect stored_plan(tab).choir.singers == [] and stored_plan(tab).choir.risers.columns == 10
  expect toasts(tab) == ["The choir was replaced, so the page stopped resizing the risers."]
}

test "the browser asks before a reload, but only while a change is unfinished" {
  tab = open_with(small_plan())
  tab.click("Try again")
  is_finished = each(true, false)
  if is_finished { finish(tab) }
  tab.reload()
  expect tab.browser_messages().is_empty() == is_finished
}

import json
import test_tabs { BrowserTab, css, open_tab, wait }
import ./helpers { open_with, toasts }
import ./plan/seating { Seating }
import ./rules/risers { Place, Risers }
import ./rules/singer { Part }

// In these tests a search takes 10 ms on the page's clock, however long it really is.
with test_tabs

fn working(tab: BrowserTab) -> List<Text> { tab.texts(css(".work-bar p")) }

fn stored(tab: BrowserTab) -> Plan {
  read_plan(tab.stored(:local, "plan") else panic("unsaved")) else panic("unreadable")
}

// 114 singers in a mixed formation on six rows of 20, of whom 38 are pinned.
fn large_choir() -> Plan {
  singers = List.filled_by(114, id => Singer {
    id,
    name: "Singer {id}",
    part: Part.all[id % 4],
    height: 150 + id % 41,
  })

  places = Map.of(singers, it => (it.id, Place { row: it.id / 20, column: it.id % 20 }))
  choir = Choir { singers, risers: Risers { rows: 6, columns: 20 }, formation: :mixed }
  Plan(choir, usual: Seating(places: places, pins: places.filter((id, _) => id % 3 == 0)))
}

test "turning a large choir into sections says that it's working, and can be canceled" {
  set_time_limit(120s)
  tab = open_with(large_choir())
  before = tab.screen()
  tab.type("Formation", "Side by side")
  expect working(tab) == ["Working on changing the formation…"]
  tab.click("Cancel")
  expect tab.value("Formation") == "mixed" and working(tab) == []
  wait(2m)
  expect tab.screen() == before and stored(tab) == large_choir()
}

test "a singer who's renamed in another tab during that work keeps the new name" {
  set_time_limit(120s)
  tab = open_with(large_choir())
  other = open_tab("/")
  other.click("Singers")
  other.click("Edit Singer 0")
  other.type(css("dialog [name=name]"), "Zoe")
  other.click("Save")
  wait(5ms)
  tab.type("Formation", "Side by side")
  expect working(tab) != [] and stored(tab) == large_choir()
  wait(1s)
  expect stored(tab).choir.singers[0].name == "Zoe" and stored(tab).usual == large_choir().usual
  expect tab.value("Formation") == "mixed" and working(tab) == []
  expect toasts(tab)
    == ["Another tab changed the choir, so this one stopped changing the formation."]
}

import test_tabs { BrowserTab, css, open_tab }
import ../helpers { cards, finish, names_in_picture, notes, open_with, pin_at, select }
import ../plan/drawn_plans { plan_of }

with test_tabs

fn moves(tab: BrowserTab) -> List<Text> { tab.texts(css(".moves h2, .moves li")) }

test "an absence is closed up by a move that's listed, drawn and can be copied" {
  tab = open_with(plan_of(["Sue Sal Sam Ann Amy Abi"]))
  tab.click("Sunday")
  tab.click("Sal is away")
  finish(tab)
  expect tab.is_visible("5 here, 1 away")
    and names_in_picture(tab) == ["Abi", "Amy", "Ann", "Sam", "Sue"]
  expect moves(tab) == ["1 singer moves", "Sue moves to Floor, place 2, next to Sam."]
  expect tab.texts(css(".marker.moved .name")) == ["Sue"]
  tab.click("Copy")
  expect tab.copied() == "Sue moves to Floor, place 2, next to Sam."
  tab.click("Floor plan")
  expect tab.count(css(".arrow")) == 1

  // It starts at the first place, and points right for one place of 89.6 units, less half a card
  // and 2 for the line's own width.
  expect tab.attribute(css(".arrow"), "transform")?.starts_with("translate(-246.4") == true
  expect tab.attribute(css(".arrow"), "transform")?.ends_with("rotate(0)") == true
  expect tab.attribute(css(".arrow path"), "d")?.contains(" H49.") == true
  expect tab.texts(css(".section-size")) == ["Sopranos 2", "Altos 3", "Tenors 0", "Basses 0"]
  tab.click("Singers")
  expect tab.texts(css("tr", showing: "Sal")) == ["Sal Soprano 165 cm Steady Can climb Away"]
}

test "an absence at the end of a row moves nobody" {
  tab = open_with(plan_of(["Sue Sal Sam"]))
  tab.click("Sunday")
  tab.click("Sam is away")
  finish(tab)
  expect moves(tab) == ["Nobody has to move"]
}

test "an unsure singer whose neighbor is away gets another" {
  tab = open_with(plan_of(["Sky! Sam Sal? Sue!"]))
  tab.click("Sunday")
  tab.click("Sue! is away")
  finish(tab)
  expect notes(tab) == ["Nothing needs your attention."]
  expect moves(tab) == ["1 singer moves", "Sky! moves to Floor, place 4, next to Sal?."]
}

test "absences outlast a reload, and the usual chart returns with everyone" {
  tab = open_tab("/")
  tab.click("Floor plan")
  usual = cards(tab)
  tab.click("Sunday")
  for name in ["Wendy Cho", "Daniel Kim", "Grace Okafor"] { tab.click("{name} is away") }
  tab.click("Try again")
  finish(tab)
  expect cards(tab).size == 31
    and cards(tab).count(card => not usual.has(card)) == moves(tab).size - 1
  expect moves(tab).size - 1 <= 7 and not notes(tab).any(note => note.contains("gap"))
  tab.reload()
  expect tab.has_text(css("body"), "With 3 marked away")
  tab.click("Everyone's back")
  tab.click("Floor plan")
  expect cards(tab) == usual and moves(tab) == []
}

test "on Sunday, Try again looks for another adjustment, and leaves the usual chart alone" {
  set_time_limit(120s)
  tab = open_tab("/")
  tab.click("Floor plan")
  usual = cards(tab)
  tab.click("Sunday")
  for name in [
    "Grace Okafor", "Olive Hart", "Isaac Bell", "Beth Ames", "Sam Mensah", "Leah Stern",
  ] {
    tab.click("{name} is away")
    finish(tab)
  }

  var charts = Set.of([cards(tab)])
  for _ in 0..5 {
    tab.click("Try again")
    finish(tab)
    charts.add(cards(tab))
  }

  expect charts.size > 1
  tab.click("Everyone's back")
  expect cards(tab) == usual
}

test "on Sunday, Close up closes a gap once the pin that kept it open is out" {
  tab = open_with(plan_of(["S S S"], formation: :mixed, names: ["Ann", "Bea", "Cath"]))
  tab.click("Floor plan")
  pin_at(tab, "Ann", "Floor, place 1")
  pin_at(tab, "Cath", "Floor, place 3")
  tab.click("Sunday")
  tab.click("Bea is away")
  finish(tab)
  select(tab, "Ann")
  tab.click("Unpin")
  expect notes(tab) == ["The rows have 1 gap. Close up"]
  tab.click("Close up")
  finish(tab)
  expect cards(tab) == ["Ann, Floor, place 2", "Cath, Floor, place 3"]
  expect notes(tab) == ["Nothing needs your attention."]
}

test "the whole choir can be away" {
  tab = open_with(plan_of(["Sue Ann ."]))
  tab.click("Sunday")
  tab.click("Sue is away")
  tab.click("Ann is away")
  finish(tab)
  expect names_in_picture(tab) == [] and tab.is_disabled("Try again")
  tab.click("Ann is away")
  finish(tab)
  expect names_in_picture(tab) == ["Ann"]
}

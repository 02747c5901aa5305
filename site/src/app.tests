import json
import test_tabs { css, open_blank_tab, open_tab }
import ./helpers { cards, finish, open_with, paste_singers, press, stored_plan }
import ./plan/drawn_plans { plan_of }
import ./rules/helpers as rule_helpers { rows_of }

with test_tabs

test "the first visit shows a sample choir, and trying again keeps everyone" {
  tab = open_tab("/")
  before = tab.texts(css(".name"))
  expect before.size == 34
  tab.click("Try again")
  finish(tab)
  expect tab.texts(css(".name")) != before and tab.texts(css(".name")).sorted() == before.sorted()
}

test "README.md's example runs as it's shown" {
  tab = open_tab("/")
  tab.click("Start your own")
  paste_singers(tab, """
    Ann, soprano, 158, strong
    Bea, soprano, 165, unsure
    Cath, soprano, 170
    Dot, alto, 155, chair
    Eve, alto, 5'6
    Fay, alto, 172
    Gus, tenor, 178
    Hal, bass, 183, no steps
    Ian, bass, 188
    """)

  for step in ["Arrange", "Floor plan"] { tab.click(step) }
  usual = cards(tab)
  expect rows_of(stored_plan(tab).chart())[..2]
    == [". . . Ann Bea Dot Gus Hal . .", ". . . Cath Eve Fay Ian . . ."]

  tab.click("Sunday")
  press(tab, ["Eve is away", "Gus is away"])
  expect tab.texts(css(".moves > ol li"))
    == ["Cath moves to Step 1, place 5, next to Fay.", "Hal moves to Floor, place 7, next to Dot."]
  press(tab, ["I've told them", "Gus is away"])
  expect tab.texts(css(".moves h2, .moves > ol li"))
    == ["Since you told them", "Gus joins at Floor, place 8, next to Hal."]
  press(tab, ["End the day"])
  expect cards(tab) == usual
}

test "Undo can't erase what another tab did" {
  first = open_with(plan_of(["Sue Sal Ann"]))
  first.click("More places")
  finish(first)
  expect first.is_enabled("Undo")
  second = open_tab("/")
  second.click("More steps")
  finish(second)
  expect first.texts(css("output")) == ["1", "4"] and first.is_disabled("Undo")
}

test "the last 200 changes can be undone, and then redone" {
  set_time_limit(120s)
  tab = open_with(plan_of(["Sue Sal Ann"]))
  for _ in 0..201 { tab.click("Curved") }
  for _ in 0..199 { tab.press("ctrl+z") }
  tab.click("Undo")
  expect tab.is_checked("Curved") and tab.is_disabled("Undo")
  tab.press("ctrl+shift+z")
  expect not tab.is_checked("Curved")
}

test "a saved choir with one name twice isn't shown, or destroyed" {
  saved = json.encode(plan_of(["Sue Sal Ann"])).replace("Sal", "Sue")
  tab = open_blank_tab()
  tab.store(:local, "plan", saved)
  tab.visit("/")
  expect tab.has_text(css("body"), "The choir that was saved here couldn't be read.")
  tab.click("More places")
  finish(tab)
  expect tab.stored(:local, "plan.unread") == saved
}

test "every screen fits a phone" {
  tab = open_tab("/")
  tab.resize(360, 740)
  for screen in ["Floor plan", "Singers", "Sunday"] {
    tab.click(screen)
    expect not tab.overflows_horizontally(css("html"))
  }
}

test "she's told if what was saved can't be read, and it isn't destroyed" {
  tab = open_blank_tab()
  tab.store(:local, "plan", "not a plan")
  tab.visit("/")
  expect tab.has_text(css("body"), "The choir that was saved here couldn't be read.")
  tab.click("More places")
  finish(tab)
  expect tab.stored(:local, "plan.unread") == "not a plan"
}

test "she can go on working when nothing can be saved, and is told so" {
  tab = open_with(plan_of(["Sue Sal Ann"]))
  tab.set_storage_full(true)
  tab.click("More places")
  finish(tab)
  expect tab.texts(css("output")) == ["0", "4"]
  expect tab.screen().contains("saved")
  tab.click("More places")
  finish(tab)
  expect tab.texts(css("output")) == ["0", "5"]
}

test "nothing that's clicked or typed at random breaks the page" {
  set_time_limit(5m)
  tab = open_with(plan_of(["Sue_ Sal? Ann! Tom", "Sky! Amy? . Ben"]))
  tab.click(each("Singers", "Floor plan", "Sunday"))
  tab.run_random_steps(80)
}

import test_tabs { css, open_tab }
import ./helpers { open_with, plan_of }

with test_tabs

test "the first visit shows a sample choir, and trying again keeps everyone" {
  tab = open_tab("/")
  before = tab.texts(css(".name"))
  expect before.size == 34
  tab.click("Try again")
  expect tab.texts(css(".name")) != before and tab.texts(css(".name")).sorted() == before.sorted()
}

test "Undo can't erase what another tab did" {
  first = open_with(plan_of(["Sue Sal Ann"]))
  first.click("More places")
  expect first.is_enabled("Undo")
  open_tab("/").click("More steps")
  expect first.texts(css("output")) == ["1", "4"] and first.is_disabled("Undo")
}

import test_tabs { css, open_tab }

with test_tabs

test "the first visit shows a sample choir, and trying again keeps everyone" {
  tab = open_tab("/")
  before = tab.texts(css(".name"))
  expect before.size == 34
  tab.click("Try again")
  expect tab.texts(css(".name")) != before and tab.texts(css(".name")).sorted() == before.sorted()
}

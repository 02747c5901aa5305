import test_tabs { css }
import ../helpers { finish, names_in_picture, open_with }
import ../plan/drawn_plans { plan_of }

with test_tabs

test "a list is added only once all of it can be read, and is one step to undo" {
  tab = open_with(plan_of(["Sue . ."]))
  tab.click("Singers")
  tab.click("Paste a list")
  tab.type(css("textarea"), "Ann, alto, 160\nBen, bass, 180, cane")
  expect tab.texts(css(".problems p")) == ["Line 2: “cane” wasn't understood."]
  expect tab.is_disabled("Add 1 singer")
  tab.press("escape")
  tab.click("Paste a list")
  tab.type(css("textarea"), tab.value(css("textarea")).replace("cane", "no steps"))
  tab.click("Add 2 singers")
  finish(tab)
  tab.click("Arrange")
  expect names_in_picture(tab) == ["Ann", "Ben", "Sue"]
  tab.click("Undo")
  expect names_in_picture(tab) == ["Sue"]
}

test "a list that would make the choir too large is refused" {
  tab = open_with(plan_of(["Sue . ."]))
  tab.click("Singers")
  tab.click("Paste a list")
  tab.paste(css("textarea"), List.filled_by(120, at => "Alto {at}, alto, 160").join("\n"))
  expect tab.texts(css(".problems p")) == ["A choir can have up to 120 singers."]
  expect tab.is_disabled("Add 120 singers")
}

test "a list that she hasn't added yet outlasts a look at the risers" {
  tab = open_with(plan_of(["Sue . ."]))
  tab.click("Singers")
  tab.click("Paste a list")
  tab.type(css("textarea"), "Ann, alto, 160")
  tab.press("escape")
  for step in ["Arrange", "Singers", "Paste a list"] { tab.click(step) }
  expect tab.value(css("textarea")) == "Ann, alto, 160"
}

import test_tabs { css }
import ../helpers { change_singer, finish, notes, open_with, plan_of, scores, tall_basses }

with test_tabs

test "a blocked view is flagged with whoever blocks it, as the director moves" {
  tab = open_with(tall_basses())
  expect notes(tab) == ["Nothing needs your attention."] and scores(tab) == ["3 of 3 can see you"]
  tab.type("Left or right", "190")
  expect notes(tab) == ["Sue can't see you past Bob."] and scores(tab) == ["2 of 3 can see you"]
  expect tab.texts(css(".marker.blocked .name")) == ["Sue"]
  tab.type("Left or right", "-160")
  expect notes(tab) == ["Sue can't see you past Ben."]
  tab.click("Try again")
  finish(tab)
  expect scores(tab) == ["3 of 3 can see you"] and tab.count(css(".marker.blocked")) == 0
}

test "each blocked view names everyone who's in the way" {
  var plan = plan_of([". Ben .", ". . .", ". Bob .", ". . .", ". Sue ."], formation: :mixed)
  change_singer(edit plan, "Ben", it => it.height = 215)
  change_singer(edit plan, "Bob", it => it.height = 180)
  change_singer(edit plan, "Sue", it => it.height = 140)
  tab = open_with(plan)
  expect notes(tab) == ["Bob can't see you past Ben.", "Sue can't see you past Ben and Bob."]
  expect scores(tab) == ["1 of 3 can see you"]
}

test "a split section gets a reason and a way out, but no chart" {
  tab = open_with(plan_of(["Sue Ann Sal"]))
  expect tab.is_visible("No way was found to keep each section together on these risers.")
  expect scores(tab) == []
  tab.click("Use a mixed formation")
  finish(tab)
  expect scores(tab) == ["3 of 3 can see you"]
}

test "unsure singers on their own are listed, and gaps can be closed" {
  tab = open_with(plan_of(["Sal? Sam Sue! Sky? . Ann?"]))
  expect scores(tab) == ["5 of 5 can see you", "1 of 3 unsure have a strong neighbor"]
  expect notes(tab) == [
    "Sal? has no strong soprano alongside.",
    "Ann? is unsure, and there's no strong alto here.",
    "The rows have 1 gap. Close up",
  ]

  tab.click("Close up")
  finish(tab)
  expect notes(tab).size == 2
}

import test_tabs { BrowserTab, css, open_tab }
import ./helpers { cards, finish, notes, pin_at, pinned_cards }

with test_tabs

fn move_count(tab: BrowserTab) -> Int { tab.count(css(".moves li")) }

test "if one pin makes Sunday's list long, she's offered the short one" {
  set_time_limit(120s)
  tab = open_tab("/")
  tab.click("Floor plan")
  pin_at(tab, "Priya Nair", "Step 2, place 8")
  pin_at(tab, "Joy Adeyemi", "Floor, place 3")
  usual = cards(tab)
  for step in ["Sunday", "Mei Tanaka is away"] { tab.click(step) }
  finish(tab)
  expect move_count(tab) == 31 and pinned_cards(tab) == ["Priya", "Joy"]
  expect notes(tab) == ["Without Joy Adeyemi's pin, 2 singers would move. Unpin for today"]

  tab.click("Unpin for today")
  expect move_count(tab) == 2 and pinned_cards(tab) == ["Priya"]
  expect not tab.is_visible("Unpin for today")
  tab.click("Undo")
  expect move_count(tab) == 31 and pinned_cards(tab) == ["Priya", "Joy"]
  tab.click("Redo")
  tab.press_in("Everyone's back", "enter")
  expect cards(tab) == usual and pinned_cards(tab) == ["Priya", "Joy"]
}

test "with no pins, there's no offer" {
  tab = open_tab("/")
  for step in ["Sunday", "Mei Tanaka is away"] { tab.click(step) }
  finish(tab)
  expect notes(tab) == ["Nothing needs your attention."]
}

// Helpers for the tests of the page.
import json
import test_tabs { BrowserTab, css, open_blank_tab, role, wait }
import ./plan/drawn_plans { change_singer, plan_of }
import ./plan/plan { Plan, read_plan }

pub fn open_with(plan: Plan) -> BrowserTab {
  tab = open_blank_tab()
  tab.store(:local, "plan", json.encode(plan))
  tab.visit("/")
  tab
}

pub fn stored_plan(tab: BrowserTab) -> Plan {
  read_plan(tab.stored(:local, "plan") else panic("unsaved")) else panic("unreadable")
}

// Waits for the searches that the page has begun, and any changes behind them.
pub fn finish(tab: BrowserTab) {
  while tab.count(css(".work-bar")) > 0 { wait(10ms) }
}

// Takes each step once the one before is done.
pub fn press(tab: BrowserTab, steps: [Str]) {
  for step in steps {
    tab.press_in(step, "enter")
    finish(tab)
  }
}

pub fn choose_formation(tab: BrowserTab, formation: Str) {
  tab.type("Formation", formation)
  finish(tab)
}

pub fn choose(tab: BrowserTab, item: Str) {
  tab.click("More")
  tab.click(role(:menuitem, item))
}

pub fn open_backup(tab: BrowserTab, body: [u8], file: Str = "choir.json") {
  tab.add_file(file, "application/json", body)
  choose(tab, "Open a backup")
  tab.drop_files(css(".drop-zone"), [file])
}

// Adds the singers on these lines, and leaves the roster showing.
pub fn paste_singers(tab: BrowserTab, lines: Str) {
  for step in ["Singers", "Paste a list"] { tab.click(step) }
  tab.paste(css("textarea"), lines)
  tab.click(css("dialog button.primary"))
  finish(tab)
}

pub const zak = "Zak Visitor, tenor, 170, no steps"

pub fn names_in_picture(tab: BrowserTab) -> List<Text> {
  tab.texts(css(".podium-view .placed > .name-tag .name")).sorted()
}

pub fn notes(tab: BrowserTab) -> List<Text> { tab.texts(css(".notes li")) }

// The newest comes first.
pub fn toasts(tab: BrowserTab) -> List<Text> {
  tab.texts(css(".toast")).map(text => text.replace(" ×", ""))
}

pub fn scores(tab: BrowserTab) -> List<Text> { tab.texts(css(".scores li")) }

// Each card on the floor plan, as "Sue, Floor, place 1", in the order of the singers' ids.
pub fn cards(tab: BrowserTab) -> List<Text> {
  List.filled_by(tab.count(css(".place-card")), at => {
    tab.attribute(css(".place-card:nth-child({at + 1} of .place-card)"), "aria-label")
      else panic("no label")
  })
}

// These four need the floor plan to be showing.

pub fn select(tab: BrowserTab, name: Str) {
  tab.press_in(css(".place-card[aria-label^='{name},']"), "enter")
}

pub fn pin_here(tab: BrowserTab, name: Str) {
  select(tab, name)
  tab.click("Pin here")
}

// Pins a singer at a place such as "Step 1, place 2", and moves them there if need be.
pub fn pin_at(tab: BrowserTab, name: Str, place: Str) {
  select(tab, name)
  if tab.texts(css(".singer-card strong")) == [place] { return tab.click("Pin here") }
  tab.type("New place", place)
  tab.click("Move")
  finish(tab)
}

pub fn pinned_cards(tab: BrowserTab) -> List<Text> { tab.texts(css(".place-card:has(.pin) .name")) }

// Sue looks through the window between Ben and Bob, who are both much taller.
pub fn tall_basses() -> Plan {
  var plan = plan_of([". Ben Bob", ". Sue ."])
  for name in ["Ben", "Bob"] { change_singer(edit plan, name, it => it.height = 180) }
  plan
}

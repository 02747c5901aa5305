import json
import test_tabs { BrowserTab, css, open_tab }
import ../helpers {
  cards, choose, choose_formation, finish, open_backup, open_with, paste_singers, pin_here,
  pinned_cards, press, stored_plan, toasts, zak,
}
import ../plan/drawn_plans { change_singer, plan_of }
import ../rules/helpers as rule_helpers { rows_of }
import ../rules/risers { Place }

with test_tabs

fn open_five_sopranos() -> BrowserTab {
  tab = open_with(plan_of(["S S S S S"], names: ["Ann", "Bea", "Cath", "Dee", "Eve"]))
  tab.click("Floor plan")
  tab
}

const tell = "I've told them"

fn tell_without_bea(tab: BrowserTab) {
  tab.click("Sunday")
  press(tab, ["Bea is away", tell])
}

fn late_list(tab: BrowserTab) -> List<Text> {
  expect tab.texts(css(".moves h2")) == ["Since you told them"]
  tab.texts(css(".moves > ol li"))
}

// The floor, from the director's left.
fn floor(tab: BrowserTab) -> Text {
  shown = cards(tab)
  List
    .filled_by(5, at => {
      shown.first_where(card => card.ends_with(", Floor, place {at + 1}"))?.cut(',').0 else "."
    })
    .join(" ")
}

test "on the sample, a late absence moves few, and a latecomer nobody" {
  set_time_limit(120s)
  tab = open_tab("/")
  for step in ["Floor plan", "Sunday"] { tab.click(step) }
  expect not tab.is_visible(tell)
  for name in [
    "Grace Okafor", "Olive Hart", "Isaac Bell", "Beth Ames", "Sam Mensah", "Leah Stern",
  ] {
    press(tab, ["{name} is away"])
  }

  told = cards(tab)
  press(tab, [tell])
  expect cards(tab) == told and late_list(tab) == []
  press(tab, ["Fran Doyle is away"])
  expect cards(tab).count(card => not told.has(card)) == late_list(tab).size <= 3

  tab.reload()
  for step in ["Floor plan", "Sunday"] { tab.click(step) }
  press(tab, ["Fran Doyle is away"])
  expect cards(tab) == told and late_list(tab) == []
  press(tab, ["Sam Mensah is away"])
  expect cards(tab).filter(card => not told.has(card)) == ["Sam Mensah, Step 1, place 10"]
  expect late_list(tab) == ["Sam Mensah joins at Step 1, place 10, next to Ray."]
}

const eve_moves = "Eve moves to Floor, place 4, next to Cath."

test "what's new is listed, drawn and copied, while the full list is a tap away and is printed" {
  tab = open_five_sopranos()
  tell_without_bea(tab)
  press(tab, ["Dee is away"])
  expect late_list(tab) == [eve_moves]
  expect tab.count(css(".arrow")) == 1 and tab.texts(css(".place-card.moved .name")) == ["Eve"]
  tab.click("Copy")
  expect tab.copied() == eve_moves

  full_list: List<Text> = ["Ann moves to Floor, place 2, next to Cath.", eve_moves]
  expect not tab.is_visible(full_list[0])
  tab.click(css(".moves summary"))
  expect tab.texts(css(".moves details li")) == full_list
  tab.set_printing(true)
  expect tab.texts(css("p")).filter(line => line.contains(" moves to ")) == full_list
  tab.set_printing(false)

  press(tab, [tell])
  expect late_list(tab) == [] and tab.count(css(".arrow, .place-card.moved")) == 0
  press(tab, ["Undo"])
  expect late_list(tab) == [eve_moves]
  tab.click("Your view")
  expect tab.texts(css(".marker.moved .name")) == ["Eve"]
}

test "the last latecomer doesn't end the day, and End the day can be undone" {
  tab = open_five_sopranos()
  tell_without_bea(tab)
  press(tab, ["Bea is away"])
  joins: List<Text> = ["Bea joins at Floor, place 1, next to Ann."]
  expect floor(tab) == "Bea Ann Cath Dee Eve" and late_list(tab) == joins
  expect tab.is_visible("5 here, 0 away") and not tab.is_visible("Everyone's back")
  pin_here(tab, "Cath")
  if each(true, false) {
    tab.click("Arrange")
    expect tab.has_text(css("body"), "moves and pins are for today only")
  }

  press(tab, ["End the day"])
  expect floor(tab) == "Ann Bea Cath Dee Eve" and pinned_cards(tab) == [] and toasts(tab) == []
  expect tab.count(css(".moves")) == 0
  press(tab, ["Undo"])
  expect floor(tab) == "Bea Ann Cath Dee Eve" and late_list(tab) == joins
  expect pinned_cards(tab) == ["Cath"]
}

test "a pinned latecomer goes to her pin, once its occupant has been sent on" {
  tab = open_five_sopranos()
  pin_here(tab, "Bea")
  tell_without_bea(tab)
  press(tab, ["Bea is away"])
  expect late_list(tab) == [
    "Ann moves to Floor, place 1, next to Bea.",
    "Bea joins at Floor, place 2, between Ann and Cath.",
  ]
}

test "one singer makes room on the floor for a latecomer who can't climb" {
  var plan = plan_of(["S S S", "S S S"], names: ["Dee", "Ann", "Bea", "Cath", "Eve", "Fay"])
  change_singer(edit plan, "Bea", it => it.mobility = :no_steps)
  plan.set_away(3, true)
  plan.move(4, Place { row: 0, column: 2 })
  plan.unpin_all()
  tab = open_with(plan)
  for step in ["Floor plan", "Sunday"] { tab.click(step) }
  expect floor(tab) == "Dee Ann Cath . ."
  expect cards(tab)[3..] == ["Eve, Step 1, place 2", "Fay, Step 1, place 3"]
  press(tab, [tell, "Bea is away"])
  [first, second] = late_list(tab) else panic("not two lines")
  left =
    ["Dee", "Ann", "Cath"].find_where(name => first.starts_with("{name} moves to Step 1, place 1,"))
  expect left is some(at) and second.starts_with("Bea joins at Floor, place {at + 1},")
}

test "a singer who's added that day is a latecomer, even in the place of one who was removed" {
  tab = open_five_sopranos()
  tell_without_bea(tab)
  tab.click("Singers")
  press(tab, ["Remove Dee"])
  tab.type(css("[name=name]"), "Fay")
  tab.type(css("[name=height]"), "165")
  press(tab, ["Add singer"])
  tab.click("Sunday")
  expect late_list(tab) == ["Fay joins at Floor, place 4, between Cath and Eve."]
  expect floor(tab) == ". Ann Cath Fay Eve"
}

test "a latecomer for whom there's no room costs nobody their told place" {
  tab = open_five_sopranos()
  press(tab, ["Fewer places"])
  tell_without_bea(tab)
  told = cards(tab)
  press(tab, ["Bea is away"])
  expect tab.is_visible("There are 5 singers, but only 4 places.") and not tab.is_visible(tell)
  press(tab, ["Bea is away"])
  expect told.size == 4 and cards(tab) == told and late_list(tab) == []
}

test "other risers or another formation forget the told chart, and Undo or a backup restores it" {
  set_time_limit(120s)
  tab = open_five_sopranos()
  tell_without_bea(tab)
  press(tab, ["Dee is away"])
  choose(tab, "Save a backup")
  tab.click("Arrange")
  match each("More places", "More steps", "Formation") {
    "Formation" => tab.type("Formation", "Mixed")
    button => tab.click(button)
  }

  finish(tab)
  expect toasts(tab) == ["The told chart is forgotten. Undo brings it back."]
  tab.click("Sunday")
  expect tab.texts(css(".roll-call [aria-pressed=true]")) == ["Bea", "Dee"]
  expect tab.is_visible("Everyone's back") and not tab.is_visible("Since you told them")
  if each(true, false) { press(tab, ["Undo"]) } else { open_backup(tab, tab.downloads()[0].body) }
  expect late_list(tab) == [eve_moves]
}

// The release before telling saved this, with Bea away.
const earlier_backup = `{"choir":{"singers":[{"id":1,"name":"Ann","part":"soprano","height":165,"confidence":"steady","mobility":"climbs","is_away":false},{"id":2,"name":"Bea","part":"soprano","height":165,"confidence":"steady","mobility":"climbs","is_away":true}],"risers":{"rows":1,"columns":3,"rise":20,"is_curved":false},"director":{"across":0,"distance":320,"podium":0,"height":165},"formation":"side_by_side"},"usual":{"places":[[1,{"row":0,"column":0}],[2,{"row":0,"column":1}]],"pins":[]},"today":{"places":[[1,{"row":0,"column":0}]],"pins":[]}}`

test "a backup from an earlier release opens with nobody told" {
  tab = open_five_sopranos()
  tell_without_bea(tab)
  open_backup(tab, earlier_backup.bytes)
  expect tab.texts(css(".moves h2")) == ["Nobody has to move"] and tab.is_visible("Everyone's back")
}

test "the curve, the steps' height and where she stands don't forget the told chart" {
  tab = open_five_sopranos()
  tell_without_bea(tab)
  for step in ["Arrange", "Curved"] { tab.click(step) }
  for (slider, amount) in [("Step height", "30"), ("Distance", "500")] { tab.type(slider, amount) }
  expect late_list(tab) == [] and toasts(tab) == []
}

test "she can't record a chart that she hasn't seen, whether it's on its way or another tab's" {
  tab = open_five_sopranos()
  tell_without_bea(tab)
  tab.click("Dee is away")
  expect tab.is_disabled(tell)
  finish(tab)

  var newer = stored_plan(tab)
  newer.set_away(3, true)
  tab.store(:local, "plan", json.encode(newer), is_heard: false)
  press(tab, [tell])
  expect tab.stored(:local, "plan") == json.encode(newer)
  expect toasts(tab)
    == ["Another tab changed the choir, so this one stopped recording what you told them."]
}

// The sample with Carl away, and its cards from before that.
fn sample_without_carl() -> (BrowserTab, List<Text>) {
  tab = open_tab("/")
  for step in ["Floor plan", "Sunday"] { tab.click(step) }
  usual = cards(tab)
  press(tab, ["Carl Jensen is away"])
  (tab, usual)
}

// The day's list, once it's been seen to have just those whose cards aren't among `start`.
fn list_from(tab: BrowserTab, start: [Text]) -> List<Text> {
  for step in ["Sunday", "Floor plan"] { tab.click(step) }
  lines = tab.texts(css(".moves > ol li"))
  changed = cards(tab).filter(card => not start.has(card))
  expect lines.size == changed.size and tab.count(css(".place-card.moved")) == changed.size
  for at, card in changed {
    (name, some(place)) = card.cut_text(", ") else panic("no place")
    verb = if start.any(it => it.starts_with("{name},")) { "moves to" } else { "joins at" }
    expect lines[at].starts_with("{name} {verb} {place},")
  }

  expect tab.count(css(".arrow")) == lines.count(line => line.contains(" moves to "))
  lines
}

test "an edit on Sunday has all of its moves listed, copied, printed and saved" {
  set_time_limit(120s)
  (tab, usual) = sample_without_carl()
  for step in ["Singers", "Edit Owen Price"] { tab.click(step) }
  tab.type(css("dialog [name=mobility]"), "No steps")
  press(tab, ["Save"])
  lines = list_from(tab, usual)
  expect lines.any(line => line.starts_with("Owen Price moves to Floor,"))
  tab.click("Copy")
  expect tab.copied() == lines.join("\n")
  tab.set_printing(true)
  expect tab.texts(css("p")).filter(line => line.contains(" moves to ")) == lines
  tab.set_printing(false)

  tab.reload()
  expect list_from(tab, usual) == lines
  choose(tab, "Save a backup")
  press(tab, ["Everyone's back"])
  open_backup(tab, tab.downloads()[0].body)
  expect list_from(tab, usual) == lines

  press(tab, [tell])
  tab.click(css(".moves summary"))
  expect tab.texts(css(".moves details li")) == lines and late_list(tab) == []
}

test "a singer who's added on Sunday joins, and whoever makes room is listed" {
  set_time_limit(120s)
  (tab, usual) = sample_without_carl()
  paste_singers(tab, zak)
  expect list_from(tab, usual).any(line => line.starts_with("Zak Visitor joins at Floor,"))
  expect not tab.is_visible("Nobody has to move")
}

test "whoever fills a removed singer's place is listed, but only on that day" {
  set_time_limit(120s)
  (tab, usual) = sample_without_carl()
  tab.click("Singers")
  press(tab, ["Remove Leah Stern"])
  place = usual.filter_map(card => card.strip_prefix("Leah Stern, "))[0]
  expect list_from(tab, usual).any(line => line.contains(" moves to {place},"))

  press(tab, ["Everyone's back"])
  smaller = cards(tab)
  press(tab, ["Carl Jensen is away"])
  expect smaller.size == 33
  expect not list_from(tab, smaller).any(line => line.contains(" moves to {place},"))
}

// Each row from the floor up, by first names.
fn first_names(tab: BrowserTab) -> List<Text> {
  var rows = rows_of(stored_plan(tab).chart())
  for singer in stored_plan(tab).choir.singers {
    rows = rows.map(row => row.replace(singer.name, singer.name.cut(' ').0))
  }

  rows
}

test "with the low voices in the middle, the sample has just these places and moves on Sunday" {
  set_time_limit(120s)
  tab = open_tab("/")
  choose_formation(tab, "Low voices in the middle")
  expect first_names(tab) == [
    ". Mei Edith Beth Walter June Ruth Dot Teresa Wendy",
    "Sofia Lucy Priya Hannah Victor Ray Pat Leah Olive .",
    ". Joy Grace Henry Sam Theo Daniel Mateo Ingrid .",
    ". Nora Clara Carl Anders Owen Isaac Fran Amara .",
  ]

  tab.click("Sunday")
  press(tab, ["Grace Okafor is away", "Olive Hart is away", "Sam Mensah is away"])
  expect tab.texts(css(".moves li")).map(line => "{line.cut(' ').0}")
    == ["Clara", "Hannah", "Nora", "Henry", "Carl"]

  isaac_moves = "Isaac Bell moves to Step 2, place 7, between Theo and Mateo."
  press(tab, [tell, "Daniel Kim is away"])
  expect late_list(tab)
    == [isaac_moves, "Amara Diallo moves to Step 3, place 7, between Owen and Fran."]
  press(tab, ["Olive Hart is away"])
  expect late_list(tab)
    == [isaac_moves, "Olive Hart joins at Step 3, place 7, between Owen and Fran."]
}

test "a day that begins with no usual chart has no list until there is one" {
  set_time_limit(120s)
  tab = open_tab("/")
  press(tab, ["Fewer places", "Fewer places"])
  tab.click("Sunday")
  press(tab, ["Grace Okafor is away", "Olive Hart is away", "Carl Jensen is away"])
  for leaver in ["Grace Okafor", "Olive Hart"] {
    expect tab.texts(css(".moves h2, .moves p")) == [
      "A new chart for today",
      "The whole choir doesn't fit these risers, so there's no usual chart to adjust.",
    ]

    tab.click("Singers")
    press(tab, ["Remove {leaver}"])
    tab.click("Sunday")
  }

  expect tab.texts(css(".moves h2, .moves p")) == ["Nobody has to move"]
}

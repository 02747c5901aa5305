import test_tabs { BoundingBox, BrowserTab, css, open_tab, wait }
import ../helpers { finish, names_in_picture, open_with }
import ../plan/drawn_plans { change_singer, plan_of }
import ../plan/plan { Plan }
import ../plan/sample { sample_choir }
import ../rules/choir { Director }

with test_tabs

fn tag_of(tab: BrowserTab, name: Str) -> BoundingBox {
  tab.bounding_box(css(".podium-view .name", text: name))
}

test "singers are drawn on the side and at the height where she'd see them" {
  var plan = plan_of(["Seth Sue Ben", ". Sal ."])
  change_singer(edit plan, "Ben", it => it.height = 180)
  tab = open_with(plan)
  from_left = ["Seth", "Sue", "Sal", "Ben"].map(name => tag_of(tab, name).x)
  from_top = ["Sal", "Ben", "Sue", "Seth"].map(name => tag_of(tab, name).y)
  expect from_left[0] < from_left[1] < from_left[2] < from_left[3]
  expect from_top[0] < from_top[1] < from_top[2] < from_top[3]

  // Sal is the farthest, so she's drawn first.
  expect tab.texts(css(".podium-view .name"))[0] == "Sal"
}

test "a singer in the picture can be selected and pinned" {
  tab = open_with(plan_of(["Sue Sal Ann"]))
  tab.click(css(".podium-view .name", text: "Ann"))
  tab.click("Pin here")
  tab.click("Deselect")
  expect tab.texts(css(".placed:has(.pin) .name")) == ["Ann"]
  tab.press_in("Sal, Floor, place 2", "enter")
  expect tab.texts(css(".singer-card h2")) == ["Sal"]
}

fn hair_of(tab: BrowserTab, name: Str, part: Str, attributes: [Str]) -> List<Text?> {
  attributes.map(it => tab.attribute(css(".placed[aria-label^='{name},'] {part}"), it))
}

test "hair varies in color and style, inside one outline, and stays with its singer" {
  names = ["Sue", "Sal", "Sam", "Sky", "Sia"]
  tab = open_with(plan_of([names.join(" ")]))
  colors = names.map(name => hair_of(tab, name, ".hair", ["fill"]))
  styles = names.map(name => hair_of(tab, name, ".face", ["d"]))
  outlines = names.map(name => hair_of(tab, name, ".hair", ["cy", "rx", "ry"]))
  expect Set.of(colors).size == 5 and Set.of(styles).size == 5 and Set.of(outlines).size == 1
  for step in ["Sunday", "Sal is away"] { tab.click(step) }
  finish(tab)
  expect hair_of(tab, "Sue", ".hair", ["fill"]) == colors[0]
  expect hair_of(tab, "Sam", ".hair", ["fill"]) == colors[2]
}

fn overlap(a: BoundingBox, b: BoundingBox) -> Bool {
  a.x < b.x + b.width and b.x < a.x + a.width and a.y < b.y + b.height and b.y < a.y + a.height
}

test "all of the sample's names are drawn over everyone, clear of all eyes and of each other" {
  set_time_limit(120s)
  tab = open_tab("/")
  tab.resize(1400, 900)
  if each(false, true) { tab.click("Mirrored") }
  wait(1s)

  // No figure is drawn after any name.
  expect tab.count(css(".placed:has(.name) ~ .placed .figure")) == 0
  expect tab.count(css(".placed:has(.name) .figure")) == 0 and tab.count(css(".figure")) == 34
  singers = sample_choir().singers
  tags = List.filled_by(34, at => {
    tab.bounding_box(css(".placed:nth-child({at + 1} of :has(.name)) .name-tag"))
  })

  for at, tag in tags { expect not tags[..at].any(other => overlap(tag, other)) }
  for singer in singers {
    for side in [-4, 4] {
      eye = tab.bounding_box(css(".placed[aria-label^='{singer.name},'] .feature[cx='{side}']"))
      expect not tags.any(tag => overlap(tag, eye))
    }
  }

  expect tab.texts(css(".name")).sorted() == singers.map(it => copy it.name.cut(' ').0).sorted()
}

test "in a crowd, a name with no clear spot is still drawn, behind those in front" {
  var plan = Plan.of(sample_choir())
  plan.set_shape(10, true)
  plan.set_director(Director { across: -500, distance: 200 })
  tab = open_with(plan)
  expect tab.count(css(".placed:has(.figure) .name")) > 0 and names_in_picture(tab).size == 34
}

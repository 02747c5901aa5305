import ../rules/roster { is_sound }

const zoe = Singer { id: 7, name: "Zoë Hart", part: :alto, height: 169 }

expect Draft { name: "  Al   Li ", height: "6'" }.singer(Names.of([zoe]))
  == Singer { id: 0, name: "Al Li", part: :soprano, height: 183 }

expect Draft { name: " ", height: "160" }.singer(Names.of([])) fails :no_name
expect Draft { name: "a".repeat(41), height: "160" }.singer(Names.of([])) fails :long_name

expect Draft { name: "ZOË  hart", height: "160" }.singer(Names.of([zoe])) fails :name_taken(
  "Zoë Hart"
)

expect Draft { name: "Zoë\u{a0}Hart", height: "160" }.singer(Names.of([zoe])) fails :name_taken(_)

test "a name that's typed with a wide space is the same name" {
  hanako = Singer { ..zoe, name: "田中 花子" }
  draft = Draft { name: "田中\u{3000}花子", height: "160" }
  expect draft.singer(Names.of([hanako])) fails :name_taken(_)
}

test "no kind of space makes a name different, whether it's typed now or was saved before" {
  for code in 0..=0x3000 {
    space = Char(code)
    if not space.is_space() { continue }
    spaced = "Zoë{space}Hart"
    for (typed, saved) in [(spaced[..], zoe.name[..]), (zoe.name[..], spaced[..])] {
      taken = Names.of([Singer { ..zoe, name: saved }])
      expect Draft { name: typed, height: "160" }.singer(taken) fails :name_taken(_)
    }
  }
}

test "the form accepts a name only if a plan will take it" (first: Text, second: Text) {
  var singers: List<Singer> = [zoe]
  for id, name in [first, second, "{first} "] {
    singer = Draft { name, height: "160" }.singer(Names.of(singers)) catch _ { continue }
    singers.push(Singer { ..singer, id })
    expect is_sound(singers)
  }
}

expect Draft { name: "Al" }.singer(Names.of([])) fails :bad_height

test "saving a form that wasn't touched changes nothing" (singer: Singer, units: Units) {
  named = Singer { ..singer, name: "Zoë", is_away: false }
  expect Draft.of(named, units).changed(named, units, [named]) == named
}

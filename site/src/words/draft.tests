const zoe = Singer { id: 7, name: "Zoë Hart", part: :alto, height: 169 }

expect Draft { name: "  Al   Li ", height: "6'" }.singer(Names.of([zoe]))
  == Singer { id: 0, name: "Al Li", part: :soprano, height: 183 }

expect Draft { name: " ", height: "160" }.singer(Names.of([])) fails :no_name
expect Draft { name: "a".repeat(41), height: "160" }.singer(Names.of([])) fails :long_name

expect Draft { name: "ZOË  hart", height: "160" }.singer(Names.of([zoe])) fails :name_taken(
  "Zoë Hart"
)

expect Draft { name: "Al" }.singer(Names.of([])) fails :bad_height

test "saving a form that wasn't touched changes nothing" (singer: Singer, units: Units) {
  named = Singer { ..singer, name: "Zoë", is_away: false }
  expect Draft.of(named, units).changed(named, units, [named]) == named
}

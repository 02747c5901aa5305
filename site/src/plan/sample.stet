// A made-up choir, so that the first visit has something to show.
import ../rules/choir { Choir, Director }
import ../rules/singer { Confidence, Height, Mobility, Part, Singer }

const people: List<(Text, Part, Height, Confidence, Mobility)> = [
  ("Grace Okafor", :soprano, 170, :strong, :climbs),
  ("Mei Tanaka", :soprano, 155, :steady, :climbs),
  ("Edith Lowe", :soprano, 157, :steady, :chair),
  ("Clara Voss", :soprano, 175, :unsure, :climbs),
  ("Priya Nair", :soprano, 160, :strong, :climbs),
  ("Hannah Reed", :soprano, 165, :steady, :climbs),
  ("Lucy Marsh", :soprano, 150, :unsure, :climbs),
  ("Sofia Reyes", :soprano, 163, :steady, :climbs),
  ("Joy Adeyemi", :soprano, 168, :unsure, :climbs),
  ("Nora Quinn", :soprano, 173, :strong, :climbs),
  ("Beth Ames", :soprano, 160, :steady, :climbs),
  ("Ruth Becker", :alto, 163, :strong, :no_steps),
  ("Amara Diallo", :alto, 178, :strong, :climbs),
  ("June Park", :alto, 152, :unsure, :climbs),
  ("Olive Hart", :alto, 168, :steady, :climbs),
  ("Teresa Silva", :alto, 157, :steady, :climbs),
  ("Ingrid Holm", :alto, 180, :steady, :climbs),
  ("Dot Fisher", :alto, 155, :unsure, :chair),
  ("Leah Stern", :alto, 165, :strong, :climbs),
  ("Fran Doyle", :alto, 170, :unsure, :climbs),
  ("Wendy Cho", :alto, 160, :steady, :climbs),
  ("Daniel Kim", :tenor, 175, :strong, :climbs),
  ("Mateo Cruz", :tenor, 168, :unsure, :climbs),
  ("Owen Price", :tenor, 185, :steady, :climbs),
  ("Isaac Bell", :tenor, 178, :strong, :climbs),
  ("Pat Nolan", :tenor, 165, :steady, :climbs),
  ("Theo Grant", :tenor, 183, :unsure, :climbs),
  ("Walter Boyd", :bass, 183, :steady, :no_steps),
  ("Sam Mensah", :bass, 193, :strong, :climbs),
  ("Henry Ward", :bass, 178, :unsure, :climbs),
  ("Anders Berg", :bass, 196, :steady, :climbs),
  ("Carl Jensen", :bass, 173, :steady, :climbs),
  ("Victor Osei", :bass, 180, :strong, :climbs),
  ("Ray Molina", :bass, 170, :unsure, :climbs),
]

pub fn sample_choir() -> Choir {
  Choir {
    director: Director { distance: 360, podium: 20 },
    singers: List.filled_by(people.size, at => {
      (name, part, height, confidence, mobility) = people[at]
      Singer { id: at + 1, name, part, height, confidence, mobility }
    }),
  }
}

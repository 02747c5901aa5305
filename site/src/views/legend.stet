// The key to the pictures' colors and signs.
import icons { Icon }
import ../plan/plan { Plan }
import ../rules/singer { Part }

pub view Legend(plan: Plan, has_signs: Bool) {
  <ul class="legend" aria-label="Key">
    for part in Part.all {
      <li class="section-size">
        <span class="swatch part-{part.name}"></span>
        "{part.plural} {plan.choir.present().count(singer => singer.part == part)}"
      </li>
    }
    if has_signs {
      <li><Icon name={icons.star}/>"Strong"</li>
      <li><Icon name={icons.ear}/>"Unsure"</li>
      <li><Icon name={icons.arrow_down_to_line}/>"No steps"</li>
      <li><Icon name={icons.armchair}/>"Chair"</li>
    }
    if plan.has_own_chart() {
      <li>
        <span class="swatch moved"></span>
        if plan.told is none { "Moves today" } else { "Moves or joins now" }
      </li>
    }
  </ul>
}

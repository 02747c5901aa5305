// The panel in which she sets the formation, the risers and where she stands.
import icons { Icon }
import ../plan/change { Room }
import ../rules/choir { Director, Formation, hint_of }
import ../rules/risers { Risers, least_columns, most_columns, most_rows }
import ../rules/singer { least_height, most_height }
import ../state

pub view Settings() {
  live formation = state.asked_choir.formation
  live is_mirrored = state.asked_choir.risers.is_mirrored
  live hindrance = state.plan.mirror_hindrance()

  <section>
    <h2>"Formation"</h2>
    <select
      aria-label="Formation"
      value={@formation}
      on.change={state.change(:set_formation(value))}
    >
      for choice in Formation.all { <option value={choice.name}>{choice.label}</option> }
    </select>
    <small class="muted">{hint_of(@formation, @is_mirrored)}</small>
    <label class="setting">
      "Mirrored"
      <input
        type="checkbox"
        role="switch"
        checked={@is_mirrored}
        disabled={@hindrance is not none}
        aria-describedby={if @hindrance is none { none } else { some("mirror-hindrance") }}
        on.change={state.change(:quick(:set_mirrored(checked)))}
      />
    </label>
    if @hindrance is some(it) {
      <small id="mirror-hindrance" class="muted">{it.message}</small>
    }
  </section>
  <RiserSettings risers={state.asked_choir.risers}/>
  <DirectorSettings director={state.asked_choir.director}/>
}

view RiserSettings(risers: Risers) {
  <section>
    <h2>"Risers"</h2>
    <Stepper
      label="Steps"
      noun="steps"
      count={risers.rows - 1}
      least={0}
      most={most_rows - 1}
      on.pick={state.change(:resize(value + 1, none))}
    />
    <Stepper
      label="Places in a row"
      noun="places"
      count={risers.columns}
      least={least_columns}
      most={most_columns}
      on.pick={state.change(:resize(none, value))}
    />
    <Slider
      label="Step height"
      amount={risers.rise}
      shown={state.units.short(risers.rise)}
      least={10}
      most={40}
      on.slide={state.try_room(Room { rise: value, director: state.asked_choir.director })}
    />
    <label class="setting">
      "Curved"
      <input
        type="checkbox"
        role="switch"
        checked={risers.is_curved}
        on.change={state.change(:quick(:set_curved(checked)))}
      />
    </label>
    <small class="muted capacity">"{risers.capacity()} places, counting a row on the floor."</small>
  </section>
}

view DirectorSettings(director: Director) {
  fn try_out(changed: Director) {
    state.try_room(Room { rise: state.asked_choir.risers.rise, director: changed })
  }

  <section>
    <h2>"Where you stand"</h2>
    <Slider
      label="Distance"
      amount={director.distance}
      shown={state.units.distance(director.distance)}
      least={200}
      most={800}
      step={10}
      on.slide={try_out(Director { ..director, distance: value })}
    />
    <Slider
      label="Left or right"
      amount={director.across}
      shown={side_text(director.across)}
      least={-500}
      most={500}
      step={10}
      on.slide={try_out(Director { ..director, across: value })}
    />
    <Slider
      label="Podium"
      amount={director.podium}
      shown={if director.podium == 0 { "None" } else { state.units.short(director.podium) }}
      least={0}
      most={80}
      step={5}
      on.slide={try_out(Director { ..director, podium: value })}
    />
    <Slider
      label="Your height"
      amount={director.height}
      shown={state.units.height(director.height)}
      least={least_height}
      most={most_height}
      on.slide={try_out(Director { ..director, height: value })}
    />
  </section>
}

fn side_text(across: Int) -> Text {
  if across == 0 { return "Center" }
  "{state.units.distance(across.abs())} {if across < 0 { "left" } else { "right" }}"
}

view Stepper(label: Str, noun: Str, count: Int, least: Int, most: Int, on.pick: Int) {
  <div class="setting" role="group" aria-label={label}>
    {label}
    <span class="stepper">
      <button
        class="icon small"
        aria-label="Fewer {noun}"
        disabled={count <= least}
        on.click={on.pick(count - 1)}
      >
        <Icon name={icons.minus}/>
      </button>
      <output>{count}</output>
      <button
        class="icon small"
        aria-label="More {noun}"
        disabled={count >= most}
        on.click={on.pick(count + 1)}
      >
        <Icon name={icons.plus}/>
      </button>
    </span>
  </div>
}

view Slider(
  label: Str,
  amount: Int,
  shown: Str,
  least: Int,
  most: Int,
  step: Int = 1,
  on.slide: Int,
) {
  <div class="setting slider">
    <span>{label}</span>
    <span class="muted amount">{shown}</span>
    <input
      type="range"
      aria-label={label}
      aria-valuetext={shown}
      min={least}
      max={most}
      step={step}
      value={amount}
      on.input={on.slide(value)}
      on.change={state.keep_room()}
    />
  </div>
}

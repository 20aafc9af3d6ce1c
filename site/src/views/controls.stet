import ../play
import ../rules/toss { highest, lowest, most_reach, most_spin }
import ../words

pub view Controls() {
  <div class="controls">
    <Slider
      name="Height"
      reading={words.height(play.toss)}
      low={lowest}
      high={highest}
      setting={play.toss.height}
      on.slide={play.aim(play.toss.adjusted(height: value))}
    />
    <Slider
      name="Reach"
      reading={words.reach(play.toss)}
      low={-most_reach}
      high={most_reach}
      setting={play.toss.reach}
      on.slide={play.aim(play.toss.adjusted(reach: value))}
    />
    <Slider
      name="Spin"
      reading={words.spin(play.toss)}
      low={-most_spin}
      high={most_spin}
      setting={play.toss.spin}
      on.slide={play.aim(play.toss.adjusted(spin: value))}
    />
    <GoButton/>
  </div>
}

// A double click or a held key counts once, or it would take the next plate and toss it unaimed.
// The button is never really disabled, since it would lose the focus between tosses.
view GoButton() {
  <button
    id="go"
    class="primary"
    aria-disabled={play.phase.is_moving}
    on.click={if event.click_count < 2 { play.go_on() }}
    on.keydown.enter={if event.repeat { event.prevent_default() }}
  >
    if play.phase == :settled { "Next plate" } else { "Toss the plate" }
  </button>
}

// `on.slide` is given how far the setting has moved.
view Slider(name: Str, reading: Str, low: Int, high: Int, setting: Int, on.slide: F64) {
  <label>
    <span class="name">{name}</span>
    <span class="reading">{reading}</span>
    <input
      type="range"
      aria-label={name}
      aria-valuetext={reading}
      disabled={not play.can_aim}
      min={low}
      max={high}
      value={setting}
      on.input={on.slide(F64(value - setting))}
    />
  </label>
}

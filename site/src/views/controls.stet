import ../play
import ../rules/toss { Toss, highest, lowest, most_reach, most_spin }
import ../words

pub view Controls() {
  <div class="controls">
    <Slider
      name="Height"
      reading={words.height(play.toss)}
      low={lowest}
      high={highest}
      setting={play.toss.height}
      on.slide={play.aim(play.toss.adjusted(height: value))}
    />
    <Slider
      name="Reach"
      reading={words.reach(play.toss)}
      low={-most_reach}
      high={most_reach}
      setting={play.toss.reach}
      on.slide={play.aim(play.toss.adjusted(reach: value))}
    />
    <Slider
      name="Spin"
      reading={words.spin(play.toss)}
      low={-most_spin}
      high={most_spin}
      setting={play.toss.spin}
      on.slide={play.aim(play.toss.adjusted(spin: value))}
    />
    // A button that was really disabled would lose the focus between one toss and the next.
    <button id="go" class="primary" aria-disabled={play.phase.is_moving} on.click={play.go_on()}>
      if play.phase == :settled { "Next plate" } else { "Toss the plate" }
    </button>
  </div>
}

// `on.slide` is given how far the setting has moved.
view Slider(name: Str, reading: Str, low: Int, high: Int, setting: Int, on.slide: F64) {
  <label>
    <span class="name">{name}</span>
    <span class="reading">{reading}</span>
    <input
      type="range"
      aria-label={name}
      aria-valuetext={reading}
      disabled={not play.can_aim}
      min={low}
      max={high}
      value={setting}
      on.input={on.slide(F64(value - setting))}
    />
  </label>
}

// When a press takes its button or its dialog away, the second half of a double click or tap lands
// on whatever is there now. Stet drops that click, but a slider or a drag has acted by then, as the
// pointer goes down. So this drops the press from its start.
import browser
import ./rules/vector { xy }

const double_press_time = 500ms

// A finger doesn't come down on just the same spot twice.
const double_press_pixels = 40.0

// A click that could still turn out to be the first half of a double one.
var recent_click: MouseEvent? = none

// Whether the latest press is a second half, whose first took its control away.
var is_stray = false

pub fn drop_strays() {
  window.on_click(event => if not @is_stray { remember(event) }, capture: true)
  window.on_pointerdown(event => judge(event), capture: true)

  // A slider follows a finger by the touch's events, and not by the pointer's.
  window.on_touchstart(event => drop_if_stray(event), capture: true, passive: false)
}

action remember(click: MouseEvent) {
  restart if running

  @recent_click = click

  // A slow draw mustn't use up the time.
  await next_draw()
  await sleep(double_press_time)
  @recent_click = none
}

fn judge(press: MouseEvent) {
  @is_stray = @recent_click is some(click)
    and click.target_element?.closest("button, dialog") is some(control)
    and not control.is_connected
    and xy(press.client_x - click.client_x, press.client_y - click.client_y).length()
      < double_press_pixels
  drop_if_stray(press)
}

fn drop_if_stray(event: Event) {
  if not @is_stray { return }
  event.prevent_default()
  event.stop_propagation()
}

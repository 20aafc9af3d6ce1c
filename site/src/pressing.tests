// The second half of a double click doesn't act on whatever the first half put under the pointer.
import test_tabs { BrowserTab, css, open_blank_tab, open_tab, wait }
import ./player { aim, readings, toss }
import ./rules/vector { Vector, xy }

with test_tabs

test "a double click on the way to the next mosaic leaves its toss as it starts" {
  set_time_limit(120s)
  (width, height) = each((390, 844), (844, 390), (768, 1024), (1920, 1000))
  tab = open_tab("/")
  tab.resize(width, height)
  toss(tab, 125, -25, -50)
  tab.double_click("On to the Goldfish")
  expect tab.is_visible("0 of 7 gaps filled")
  expect readings(tab) == ["220 cm, 6 cracks", "50 mm short", "none"]
}

const page = ".workshop"

// Each of these goes away when it's pressed.
type Exit = onward | try_again | help_button | outside_help

// Brings up an exit, always from the same state, and returns some spots on it.
fn bring_up(tab: BrowserTab, exit: Exit) -> List<Vector> {
  for key in tab.stored_keys(:local) { tab.store(:local, key, none) }
  tab.reload()
  match exit {
    :onward | :try_again => {
      aim(tab, 125, -25, -50)
      tab.press_in("Toss the plate", "enter")
    }
    :help_button | :outside_help => tab.press_in("How to play", "enter")
  }

  wait(1s)
  match exit {
    :onward => spots_on(tab, "On to the Goldfish")
    :try_again => spots_on(tab, "Try again")
    :help_button => spots_on(tab, "Back to the plates")
    :outside_help => {
      help = tab.bounding_box(css("dialog"))
      [0.2, 0.5, 0.8].map(share => xy(help.x - 6.0, help.y + share * help.height))
    }
  }
}

fn spots_on(tab: BrowserTab, button: Str) -> List<Vector> {
  tab.focus(button)
  (box, whole) = (tab.bounding_box(button), tab.bounding_box(css(page)))
  [0.1, 0.5, 0.9].map(share => xy(box.x + share * box.width, box.y - whole.y + share * box.height))
}

// A finger comes down a little to one side the second time, and slips.
fn press(tab: BrowserTab, spot: Vector, is_finger: Bool, is_double: Bool) {
  if is_finger {
    tab.finger_down(css(page), spot.x, spot.y)
    tab.finger_up()
    if not is_double { return }
    wait(150ms)
    tab.finger_down(css(page), spot.x + 5.0, spot.y)
    tab.finger_move(css(page), spot.x + 25.0, spot.y)
    tab.finger_up()
  } else {
    tab.point_at(css(page), spot.x, spot.y)
    if is_double { tab.double_click(css(page)) } else { tab.click(css(page)) }
  }
}

test "wherever a press takes its button away, a double press does just what a single one does" {
  set_time_limit(120s)
  (width, height, is_finger) = each((390, 844, true), (844, 390, true), (1366, 650, false))
  exit = Exit.all[each(0..Exit.all.size)]
  tab = open_blank_tab()
  if is_finger { tab.add_touch_screen() }
  tab.resize(width, height)
  tab.set_reduced_motion(true)
  tab.visit("/")
  for nth in 0..3 {
    var screens = List<Text>()
    for is_double in [false, true] {
      spot = bring_up(tab, exit)[nth]
      before = tab.screen()
      press(tab, spot, is_finger, is_double)
      wait(1s)
      expect tab.screen() != before
      screens.push(tab.screen())
    }

    expect screens[1] == screens[0]
  }
}

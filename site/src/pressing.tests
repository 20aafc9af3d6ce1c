// The second half of a double click doesn't act on whatever the first half put under the pointer.
import test_tabs { BrowserTab, css, open_blank_tab, open_tab, wait }
import ./aims
import ./player { makers_tosses, readings, save_commission, save_games, saved_toss, toss_plate }
import ./rules/vector { Vector, xy }

with test_tabs

test "a double click on the way to the next mosaic leaves its toss as it starts" {
  set_time_limit(120s)
  (width, height) = each((390, 844), (844, 390), (768, 1024), (1920, 1000))
  tab = open_tab("/")
  tab.resize(width, height)
  toss_plate(tab, aims.all_sails)
  tab.double_click("On to the Goldfish")
  expect tab.is_visible("0 of 7 gaps filled")
  expect readings(tab) == ["220 cm, 6 cracks", "50 mm short", "none"]
}

// Each of these goes away when it's pressed.
type Exit = onward | try_again | help_button | outside_help | agree | decline | be_shown

// Brings up an exit, always from the same state, and returns some spots on it.
fn bring_up(tab: BrowserTab, exit: Exit) -> List<Vector> {
  match exit {
    :onward | :try_again => save_games(tab, [(:regatta, makers_tosses(:regatta))])
    :agree | :decline => save_games(tab, [(:regatta, [saved_toss(0, aims.two_sails)])])
    :help_button | :outside_help => save_games(tab, [])
    :be_shown => {
      save_commission(tab, 1, List.filled(3, saved_toss(0, aims.unaimed)))
      tab.store(:local, "shown_how", none)
      tab.visit("/#1")
    }
  }

  tab.reload()
  match exit {
    :onward | :try_again => {}
    :help_button | :outside_help => tab.press_in("How to play", "enter")
    :agree | :decline => tab.press_in("Start over", "enter")
    :be_shown => tab.press_in("Show me how", "enter")
  }

  wait(200ms)
  match exit {
    :onward => spots_on(tab, "On to the Goldfish")
    :try_again => spots_on(tab, "Try again")
    :help_button => spots_on(tab, "Back to the plates")
    :agree => spots_on(tab, "Yes, start over")
    :decline => spots_on(tab, "Keep this game")
    :be_shown => spots_on(tab, "Yes, show me")
    :outside_help => {
      help = tab.bounding_box(css("dialog"))
      [0.2, 0.5, 0.8].map(share => xy(help.x - 6.0, help.y + share * help.height))
    }
  }
}

fn spots_on(tab: BrowserTab, button: Str) -> List<Vector> {
  tab.focus(button)
  box = tab.bounding_box(button)
  [0.1, 0.5, 0.9].map(share => xy(box.x + share * box.width, box.y + share * box.height))
}

// What a spot in the window belongs to, and where in that it is.
fn locate(tab: BrowserTab, spot: Vector) -> (Text, Vector) {
  target = css(if tab.count(css("dialog")) > 0 { "dialog" } else { ".workshop" })
  box = tab.bounding_box(target)
  (target, spot - xy(box.x, box.y))
}

fn click(tab: BrowserTab, spot: Vector) {
  (target, at) = locate(tab, spot)
  tab.point_at(target, at.x, at.y)
  tab.pointer_down()
  tab.pointer_up()
}

fn double_click(tab: BrowserTab, spot: Vector) {
  (target, at) = locate(tab, spot)
  tab.point_at(target, at.x, at.y)
  tab.double_click(target)
}

// The finger comes down a little to one side the second time, and slips.
fn double_tap(tab: BrowserTab, spot: Vector) {
  for slip in [0.0, 20.0] {
    (target, at) = locate(tab, spot)
    tab.finger_down(target, at.x + slip / 4.0, at.y)
    if slip > 0.0 { tab.finger_move(target, at.x + slip, at.y) }
    tab.finger_up()
    wait(150ms)
  }
}

test "wherever a press takes its button away, a double press does just what a single one does" {
  set_time_limit(120s)
  (width, height, is_finger) = each((390, 844, true), (844, 390, true), (1366, 650, false))
  exit = Exit.all[each(0..Exit.all.size)]
  tab = open_blank_tab()
  if is_finger { tab.add_touch_screen() }
  tab.resize(width, height)
  tab.set_reduced_motion(true)
  tab.visit("/")
  spots = bring_up(tab, exit)
  before = tab.screen()
  click(tab, spots[1])
  after_one = tab.screen()
  expect after_one != before
  for nth in 0..spots.size {
    spot = bring_up(tab, exit)[nth]
    if is_finger { double_tap(tab, spot) } else { double_click(tab, spot) }
    expect tab.screen() == after_one
  }
}

test "a press that's later or elsewhere counts, and so do quick ones on a button that stays" {
  set_time_limit(120s)
  tab = open_tab("/")
  spot = bring_up(tab, :onward)[1]
  click(tab, spot)
  untouched = readings(tab)
  if each(true, false) {
    wait(600ms)
    click(tab, spot)
  } else {
    tab.point_at(css("#bench"), 0.0, -900.0)
    tab.pointer_down()
    tab.pointer_up()
  }

  expect readings(tab) != untouched
  for label in ["Turn sound off", "Turn sound on"] { tab.tap(label) }
  expect tab.is_visible("Turn sound off")
}

test "a double click that opens a dialog doesn't answer it or close it" {
  set_time_limit(120s)
  tab = open_tab("/")
  save_games(tab, [(:regatta, [saved_toss(0, aims.two_sails)])])
  tab.reload()
  tab.double_click(each("Start over", "How to play"))
  expect tab.count(css("dialog")) == 1
}

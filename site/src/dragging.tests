import test_tabs { css, open_blank_tab, open_tab }
import ./player { readings }

with test_tabs

test "dragging in the yard sets the height and the reach, up to their limits" {
  tab = open_tab("/")
  tab.point_at(css("#yard"), 250.0, 70.0)
  tab.pointer_down()
  tab.point_at(css("#yard"), 630.0, 2.0)
  expect readings(tab) == ["299 cm, 7 cracks", "110 mm long", "none"]
  tab.point_at(css("#yard"), 280.0, 128.0)
  tab.pointer_up()
  tab.point_at(css("#yard"), 10.0, 10.0)
  expect readings(tab) == ["120 cm, 4 cracks", "20 mm short", "none"]
}

test "dragging round the plate changes only the spin" {
  tab = open_tab("/")
  tab.type("Height", "123")
  tab.point_at(css("#bench"), 0.0, -900.0)
  tab.pointer_down()
  expect readings(tab) == ["123 cm, 4 cracks", "50 mm short", "90°/s clockwise"]
  tab.point_at(css("#bench"), 800.0, 800.0)
  tab.pointer_up()
  tab.point_at(css("#bench"), -800.0, 0.0)
  expect readings(tab)[2] == "45°/s counterclockwise"
}

test "a drag that the browser cancels goes no further" {
  tab = open_blank_tab()
  tab.add_touch_screen()
  tab.visit("/")
  tab.finger_down(css("#yard"), 250.0, 70.0)
  tab.finger_move(css("#yard"), 280.0, 128.0)
  tab.cancel_touch()
  tab.point_at(css("#yard"), 10.0, 10.0)
  expect readings(tab) == ["120 cm, 4 cracks", "20 mm short", "none"]
}

test "a drag that's still held doesn't steer a plate in midair" {
  tab = open_tab("/")
  (target, x, y) = each(("#yard", 250.0, 70.0), ("#bench", 0.0, -900.0))
  tab.point_at(css(target), x, y)
  tab.pointer_down()
  aimed = readings(tab)
  tab.press_in("Toss the plate", "enter")
  tab.point_at(css(target), 280.0, 128.0)
  expect tab.is_disabled("Spin") and readings(tab) == aimed
}

test "a thumb on the arc doesn't undo the spin that the other thumb has set" {
  tab = open_blank_tab()
  tab.add_touch_screen()
  tab.visit("/")
  tab.finger_down(css("#yard"), 250.0, 70.0)
  tab.finger_down(css("#bench"), 0.0, -900.0, finger: 2)
  tab.finger_up(finger: 2)
  tab.finger_move(css("#yard"), 280.0, 70.0)
  expect readings(tab) == ["220 cm, 6 cracks", "20 mm short", "67°/s clockwise"]
}

test "a drag changes only its own settings, whatever else is changed while it's held" {
  tab = open_tab("/")
  (target, other) = each(("#yard", "Spin"), ("#bench", "Height"), ("#bench", "Reach"))
  setting = ["Height", "Reach", "Spin"].find(other) else panic("those are the sliders")
  untouched = readings(tab)
  tab.point_at(css(target), 250.0, 70.0)
  tab.pointer_down()
  tab.press_in(other, each("left", "end"))
  before = readings(tab)
  expect before[setting] != untouched[setting]
  tab.point_at(css(target), 280.0, 128.0)
  expect readings(tab) != before and readings(tab)[setting] == before[setting]
}

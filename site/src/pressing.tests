// The second half of a double click doesn't act on whatever the first half put under the pointer.
import test_tabs { open_tab }
import ./player { readings, toss }

with test_tabs

test "a double click on the way to the next mosaic leaves its toss as it starts" {
  set_time_limit(120s)
  (width, height) = each((390, 844), (844, 390), (768, 1024), (1920, 1000))
  tab = open_tab("/")
  tab.resize(width, height)
  toss(tab, 125, -25, -50)
  tab.double_click("On to the Goldfish")
  expect tab.is_visible("0 of 7 gaps filled")
  expect readings(tab) == ["220 cm, 6 cracks", "50 mm short", "none"]
}

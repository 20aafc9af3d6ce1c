import test_tabs { css, open_tab, wait }
import ./player { pick }

with test_tabs

test "everything that a toss needs is in view at once, on a phone or a laptop" {
  set_time_limit(120s)
  (width, height) = each((390, 844), (1024, 768), (1366, 660), (1920, 1000))
  tab = open_tab("/")
  tab.resize(width, height)
  pick(tab, "Rooster")
  for part in ["#bench", "#yard", "#mosaic", "#go", ".remark", ".shelf", ".tools"] {
    box = tab.bounding_box(css(part))
    expect box.x >= 0.0 and box.x + box.width <= F64(width) and box.y + box.height <= F64(height)
  }
}

test "the help opens at its top on a phone that's held sideways" {
  tab = open_tab("/")
  tab.resize(844, 390)
  tab.click("How to play")
  wait(1s)
  expect tab.bounding_box(css("dialog h2")).y >= tab.bounding_box(css("dialog")).y
}

test "on any screen, the help starts with its title in view, and keys reach its end and close it" {
  set_time_limit(120s)
  (width, height) = each((320, 480), (568, 320), (390, 844), (640, 330), (1366, 660))
  tab = open_tab("/")
  tab.resize(width, height)
  tab.press_in("How to play", "enter")
  wait(1s)
  (help, title) = (tab.bounding_box(css("dialog")), tab.bounding_box(css("dialog h2")))
  expect 0.0 <= help.y <= title.y and title.y + title.height <= F64(height)
  tab.press("tab")
  expect tab.bounding_box("Back to the plates").overlaps(help)
  tab.press("enter")
  expect tab.count(css("dialog")) == 0 and tab.is_focused("How to play")
}

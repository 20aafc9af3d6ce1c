import test_tabs { css, open_tab, wait }
import ./player { pick }

with test_tabs

test "everything that a toss needs is in view at once, on a phone or a laptop" {
  set_time_limit(120s)
  (width, height) = each((390, 844), (1024, 768), (1366, 660), (1920, 1000))
  tab = open_tab("/")
  tab.resize(width, height)
  pick(tab, "Rooster")
  for part in ["#bench", "#yard", "#mosaic", "#go", ".remark", ".shelf", ".tools"] {
    box = tab.bounding_box(css(part))
    expect box.x >= 0.0 and box.x + box.width <= F64(width) and box.y + box.height <= F64(height)
  }
}

test "the help opens at its top on a phone that's held sideways" {
  tab = open_tab("/")
  tab.resize(844, 390)
  tab.click("How to play")
  wait(1s)
  expect tab.bounding_box(css("dialog h2")).y >= tab.bounding_box(css("dialog")).y
}

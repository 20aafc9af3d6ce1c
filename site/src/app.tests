import test_tabs { css, open_tab }
import ./aims
import ./player { aim, open_gaps, pick, readings, remark, stars, toss_plate }
import ./rules/toss { Toss }

with test_tabs

test "the first mosaic has three gaps that want red, and each is chalked on the plate" {
  tab = open_tab("/")
  expect open_gaps(tab) == ["1", "2", "3"]
  expect tab.count(css(".wash[fill='#c6372f']")) == 3
  expect tab.texts(css("#bench .tag")) == ["1", "2", "3"]
  expect tab.attribute(css(".flaw"), "transform") == "translate(-480 330)"
}

test "the sliders move the mark that shows where the stone will strike" {
  tab = open_tab("/")
  expect readings(tab) == ["220 cm, 6 cracks", "50 mm short", "none"]
  expect tab.attribute(css(".strike"), "transform") == "translate(500 0)"

  // This flight takes four thirds of a second, so the plate turns 60 degrees.
  aim(tab, Toss { height: 218, reach: 40, spin: 45 })
  expect readings(tab) == ["218 cm, 6 cracks", "40 mm long", "45°/s clockwise"]
  expect tab.attribute(css(".strike"), "transform") == "translate(-200 346.4)"
  expect (tab.attribute(css(".starts"), "d") else "").bytes.count(c => c == 'M') == 6
}

test "the right toss fills the gaps, and leaves the spare shard on the bench" {
  tab = open_tab("/")
  toss_plate(tab, aims.all_sails)
  expect open_gaps(tab) == []
  expect tab.count(css(".set")) == 3 and tab.count(css(".leftover")) == 1
  expect remark(tab).starts_with("Every gap filled from 1 plate,")
  player.start_over(tab)
  expect open_gaps(tab) == ["1", "2", "3"] and tab.is_visible("Picnic, 3 left")
}

test "the first game in README.md goes as it's told there" {
  set_time_limit(120s)
  tab = open_tab("/")
  toss_plate(tab, aims.two_sails)
  expect readings(tab) == ["125 cm, 4 cracks", "22 mm short", "17°/s counterclockwise"]
  expect open_gaps(tab) == ["1"]
  expect remark(tab)
    == "2 of the 4 shards found a gap. That was the right force, but 14 mm from the right spot."
  tab.click("Next plate")
  expect tab.count(css(".last-strike")) == 1
  aim(tab, aims.all_sails)
  expect readings(tab) == ["125 cm, 4 cracks", "25 mm short", "50°/s counterclockwise"]
  toss_plate(tab, aims.all_sails)
  expect tab.is_visible("Finished!") and stars(tab) == 2
  tab.click("Try again")
  toss_plate(tab, aims.all_sails)
  expect stars(tab) == 3 and tab.is_visible("On to the Goldfish")
}

test "taking aim again clears a broken plate away" {
  tab = open_tab("/")
  toss_plate(tab, aims.smash)
  expect tab.is_visible("Next plate") and tab.count(css(".leftover")) > 7
  tab.type("Spin", "-9")
  expect tab.is_visible("Toss the plate") and tab.count(css(".leftover")) == 0
  expect readings(tab) == ["290 cm, 7 cracks", "dead center", "9°/s counterclockwise"]
}

test "a mosaic with two piles is played in either order, and leads on to the next" {
  set_time_limit(120s)
  tab = open_tab("/")
  pick(tab, "Goldfish")
  expect tab.texts(css("#bench .tag")) == ["1", "2", "3"]
  tab.click("Ivy, 2 left")
  expect tab.texts(css("#bench .tag")) == ["4", "5", "6", "7"]
  toss_plate(tab, aims.weed)
  expect open_gaps(tab) == ["1", "2", "3"] and tab.is_visible("4 of 7 gaps filled")
  expect remark(tab) == "4 of the 13 shards found a gap. That's all I need from the Ivy plates."
  tab.click("Next plate")
  expect tab.attribute("Marmalade, 2 left", "aria-pressed") == "true"
  toss_plate(tab, aims.fins)
  expect stars(tab) == 3
  tab.click("On to the Sunflower")
  expect tab.is_visible("0 of 13 gaps filled")
}

test "an empty pile can't be chosen" {
  tab = open_tab("/")
  pick(tab, "Goldfish")
  for spin in [0, 9] { toss_plate(tab, Toss { height: 60, reach: 80, spin }) }
  expect tab.is_disabled("Marmalade, 0 left")
  expect remark(tab).ends_with("That was the last of the Marmalade plates.")
  tab.click("Next plate")
  expect tab.attribute("Ivy, 2 left", "aria-pressed") == "true"
}

test "the help opens, gives the rule for fitting, covers the commissions, and closes" {
  tab = open_tab("/")
  tab.click("How to play")
  expect tab.has_text(css("dialog"), "at least 80% alike")
  expect tab.has_text(css("dialog"), "at least 5 percentage points more closely")
  expect tab.has_text(css("dialog"), "999 more mosaics")
    and tab.has_text(css("dialog"), "Show me how")
  tab.press("escape")
  expect tab.count(css("dialog")) == 0
}

test "random clicks and keys never break the page" {
  set_time_limit(120s)
  tab = open_tab(each("/", "/#1"))
  tab.set_frame_rate(5)
  tab.set_reduced_motion(each(true, false))
  tab.run_random_steps(60)
}

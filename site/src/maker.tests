// What the maker says, and how a game ends.
import test_tabs { css, open_tab }
import ./aims
import ./player { open_gaps, remark, stars, toss_plate }
import ./rules/toss { Toss }

with test_tabs

test "the maker says which way the force was wrong, until the plates run out" {
  set_time_limit(120s)
  tab = open_tab("/")
  toss_plate(tab, aims.smash)
  expect remark(tab)
    == "None of the {tab.count(css(".leftover"))} shards found a gap. That plate landed too hard. Toss lower, for fewer cracks."
  toss_plate(tab, Toss { height: 60, reach: 0, spin: 0 })
  expect remark(tab).ends_with("That plate landed too softly. Toss higher, for more cracks.")
  toss_plate(tab, aims.smash)
  expect tab.is_visible("Out of plates") and stars(tab) == 0
  tab.press("enter")
  expect tab.is_visible("0 of 3 gaps filled") and tab.is_focused("Toss the plate")
}

test "a near miss is measured and marked on the next plate, and mending it earns two stars" {
  set_time_limit(120s)
  tab = open_tab("/")
  toss_plate(tab, Toss { height: 125, reach: -70, spin: -50 })
  expect tab.is_visible("{3 - open_gaps(tab).size} of 3 gaps filled")
  tab.click("Next plate")
  expect remark(tab) == "That was the right force, but 45 mm from the right spot."
  expect tab.attribute(css(".last-strike"), "cx") == "445"
    and tab.attribute(css(".last-strike"), "cy") == "540"
  expect tab.texts(css("#bench .tag")) == open_gaps(tab)
  toss_plate(tab, aims.all_sails)
  expect remark(tab) == "Every gap filled from 2 plates. Lovely! It can be done with 1."
  expect tab.is_visible("Finished!") and tab.is_visible("3 of 3 gaps filled") and stars(tab) == 2
}

test "a miss that rounds to nothing is less than 1 mm, also on the next plate and after a reload" {
  set_time_limit(120s)
  tab = open_tab("/#387")
  advice = "That was the right force, but less than 1 mm from the right spot."
  all_gaps = open_gaps(tab)
  tab.click("Delft, 2 left")
  toss_plate(tab, Toss { height: 275, reach: -28, spin: each(-195, 286) })
  expect all_gaps.filter(gap => not open_gaps(tab).has(gap)) == ["4", "6", "7", "9"]
  expect remark(tab) == "4 of the 19 shards found a gap. {advice}"
  tab.click("Next plate")
  expect remark(tab) == advice
  tab.reload()
  expect remark(tab) == advice
}

test "a miss that rounds to 1 mm is given as that" {
  set_time_limit(120s)
  tab = open_tab("/#762")
  tab.click("Poppy, 2 left")
  toss_plate(tab, Toss { height: 176, reach: 17, spin: 47 })
  expect remark(tab)
    == "2 of the 11 shards found a gap. That was the right force, but 1 mm from the right spot."
}

test "the maker warns of a miss before it's thrown" {
  tab = open_tab("/")
  tab.type("Reach", "91")
  expect remark(tab).starts_with("That misses the stone")
  tab.type("Reach", "89")
  expect remark(tab).starts_with("My boats need sails")
}

test "the maker speaks of the plate that's in hand" {
  set_time_limit(120s)
  tab = open_tab("/")
  player.pick(tab, "Goldfish")

  // The Ivy plate is an oval, and longer than the round Marmalade.
  tab.type("Reach", "93")
  expect remark(tab).starts_with("That misses the stone")
  tab.click("Ivy, 2 left")
  expect not remark(tab).starts_with("That misses the stone")
  toss_plate(tab, aims.weed)
  tab.click("Ivy, 1 left")
  expect remark(tab).starts_with("I have all that I chalked on this plate")
}

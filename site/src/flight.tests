// What the page does while a plate is in the air.
import test_tabs { css, open_tab, wait }
import ./aims
import ./player { aim, let_fly, open_gaps, start_toss, toss_plate, toss_until, wait_for }
import ./rules/outline { Point, centroid }
import ./rules/toss { Toss }
import ./rules/vector { xy }
import ./svg { attribute, corners, points, position }

with test_tabs

test "the plate flies along its arc, turning as it goes" {
  tab = open_tab("/")
  aim(tab, Toss { height: 218, reach: 50, spin: 45 })
  expect tab.attribute(css(".arc"), "d") == "M84 196Q279.5 -56.9 475 196"
  expect tab.texts(css(".reached")) == ["whack · 6 cracks"]
  expect (tab.attribute(css("#yard .landing"), "transform") else "").ends_with("rotate(60)")
  let_fly(tab)
  wait(680ms)
  turn = (tab.attribute(css(".flyer"), "transform") else "").cut_text("rotate(").1 else ""
  expect (turn.replace(")", "").to_float() else 0.0).is_near(30.0, 2.0)
  (yard, plate) = (tab.bounding_box(css("#yard")), tab.bounding_box(css(".flyer .lip")))
  scale = 640.0 / yard.width
  expect ((plate.x + plate.width / 2.0 - yard.x) * scale).is_near(279.5, 12.0)
  expect ((plate.y + plate.height / 2.0 - yard.y) * scale).is_near(69.6, 1.0)
}

test "pressing Toss again in midair breaks only one plate" {
  set_time_limit(120s)
  tab = open_tab("/")
  tab.press_in("Toss the plate", "enter")
  wait(300ms)
  tab.press("enter")
  expect tab.is_disabled("Spin")
  wait(10s)
  expect tab.is_visible("Picnic, 2 left") and tab.is_focused("Next plate")
}

test "starting over in the middle of a toss calls it off" {
  set_time_limit(120s)
  tab = open_tab("/")
  start_toss(tab, aims.all_sails)
  (delay, has_broken) = each((500ms, false), (1500ms, true), (3s, true))
  wait(delay)
  if has_broken { player.start_over(tab) } else { tab.click("Start over") }
  wait(10s)
  expect open_gaps(tab) == ["1", "2", "3"]
  expect tab.is_visible("Picnic, 3 left") and tab.is_enabled("Toss the plate")
}

test "a toss that finishes one mosaic leaves no mark on another that's chosen meanwhile" {
  set_time_limit(120s)
  tab = open_tab("/")
  player.pick(tab, "Goldfish")
  toss_plate(tab, aims.fins)
  toss_until(tab, aims.weed, :fitting)
  player.pick(tab, "Regatta")
  wait(8s)
  expect open_gaps(tab) == ["1", "2", "3"] and tab.texts(css("#bench .tag")) == ["1", "2", "3"]
  expect tab.is_visible("Picnic, 3 left") and tab.count(css(".broken-edge")) == 0
  expect tab.count(css(".earned")) == 3 and tab.count(css("[role=tab]:nth-of-type(2) .earned")) == 3
}

test "a plate that misses the stone comes back whole" {
  tab = open_tab("/")
  toss_plate(tab, Toss { height: 125, reach: 105, spin: 0 })
  expect tab.is_visible("Picnic, 3 left") and tab.is_enabled("Toss the plate")
}

test "the plate cracks, and then its shards all travel before any gap is filled" {
  set_time_limit(120s)
  tab = open_tab("/")
  toss_until(tab, aims.all_sails, :cracking, within: 2s)
  expect tab.count(css(".cracks")) == 1

  // The strike is 250 units from the middle, and 50.5 degrees round.
  expect (tab.attribute(css(".cracks"), "d") else "").split_text("M159 193L").list().size == 1 + 4
  wait_for(tab, :fitting, within: 2s)
  expect tab.count(css(".traveler")) == 4
  expect open_gaps(tab) == ["1", "2", "3"] and tab.count(css(".leftover")) == 0
  wait(3s)
  expect open_gaps(tab) == [] and tab.count(css(".traveler")) == 0
}

test "a plate can't be swapped in midair, and choosing the same mosaic again changes nothing" {
  tab = open_tab("/")
  tab.set_frame_rate(5)
  player.pick(tab, "Goldfish")
  let_fly(tab)
  wait(400ms)
  tab.click("Ivy, 2 left")
  player.pick(tab, "Goldfish")
  wait(8s)
  expect tab.is_visible("Marmalade, 1 left") and tab.is_visible("Ivy, 2 left")
}

test "someone who asks for less motion gets the result at once" {
  tab = open_tab("/")
  tab.set_reduced_motion(true)
  start_toss(tab, aims.all_sails)
  expect tab.is_visible("3 of 3 gaps filled")
}

test "a double click or a held key on Next plate doesn't toss that plate too" {
  set_time_limit(120s)
  tab = open_tab("/")
  toss_plate(tab, aims.smash)
  if each(true, false) {
    tab.double_click("Next plate")
  } else {
    tab.key_down("enter")
    tab.key_repeat("enter")
    tab.key_up("enter")
  }

  wait(8s)
  expect tab.is_visible("Picnic, 2 left") and tab.is_visible("Toss the plate")
}

test "the debris hops away from the spot that was struck" {
  set_time_limit(120s)
  tab = open_tab("/")
  tab.set_frame_rate(5)
  toss_until(tab, Toss { height: 125, reach: -60, spin: 0 }, :parting)
  count = tab.count(css("#yard .broken-edge"))
  expect count >= 4
  for nth in 1..=count {
    piece = "#yard g:nth-child({nth}):has(> .broken-edge)"
    edge = points(attribute(tab, "{piece} > .broken-edge", "d")).map(it => Point.near(it))
    (away, hop) = (centroid(edge) - xy(600.0, 0.0), position(attribute(tab, piece, "transform")))
    expect (hop - away * 0.72).length() < 1.0
  }
}

test "the shards start together as the plate, and part without a jump" {
  set_time_limit(120s)
  tab = open_tab("/")
  tab.set_frame_rate(30)
  toss_until(tab, Toss { height: 60, reach: 0, spin: 0 }, :parting, within: 3s)
  shard = ":nth-child(1 of .leftover)"
  first_corner = points(attribute(tab, "{shard} > .broken-edge", "d"))[0]
  var drifts = List<F64>()
  for _ in 0..12 {
    drifts.push((corners(tab, "{shard} > .broken-edge", shard)[0] - first_corner).length())
    wait(33ms)
  }

  expect drifts[0] < 1.0 and drifts[11] > 50.0
  for i in 1..12 { expect 0.0 <= drifts[i] - drifts[i - 1] < drifts[11] / 4.0 }
}

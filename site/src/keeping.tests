// A game that's over stays as it ended, until the player starts it again.
import test_tabs { BrowserTab, css, open_tab }
import ./aims
import ./content/series { Mosaic }
import ./player { Stage, makers_tosses, pick, remark, save_games, stars, toss_plate, toss_until }
import ./svg { attribute }

with test_tabs

fn sails(tab: BrowserTab) -> List<Text> {
  [0, 1, 2].flat_map(gap => [
    attribute(tab, "#gap-{gap} .broken-edge", "d"),
    attribute(tab, "#gap-{gap} .set", "transform"),
  ])
}

test "a finished picture outlasts a reload, and Try again clears it at once and for good" {
  set_time_limit(120s)
  tab = open_tab("/")
  toss_plate(tab, aims.all_sails)
  as_it_ended = sails(tab)
  tab.reload()
  expect tab.texts(css("h2")) == ["Goldfish"]
  pick(tab, "Regatta")
  expect sails(tab) == as_it_ended and tab.is_visible("3 of 3 gaps filled")
  expect stars(tab) == 3 and tab.is_visible("Finished!") and tab.is_visible("On to the Goldfish")
  expect remark(tab)
    == "Every gap filled from 1 plate, and not one wasted. I couldn't have done better."
  expect tab.count(css(".leftover")) == 1 and tab.count(css(".strike")) == 0

  tab.click("Try again")
  for _ in 0..2 {
    expect tab.count(css("dialog")) == 0 and tab.is_visible("0 of 3 gaps filled")
    expect tab.is_visible("Picnic, 3 left")
    expect tab.count(css("[role=tab]:nth-of-type(1) .earned")) == 3
    tab.reload()
    pick(tab, "Regatta")
  }
}

test "Try again clears the saved game without asking, even one that another tab has finished" {
  set_time_limit(120s)
  (first, second) = (open_tab("/"), open_tab("/"))
  for _ in 0..3 { toss_plate(first, aims.smash) }
  toss_plate(second, aims.all_sails)
  expect second.is_visible("Finished!")
  first.click("Try again")
  expect first.count(css("dialog")) == 0 and first.is_visible("Picnic, 3 left")
  second.reload()
  pick(second, "Regatta")
  expect second.is_visible("0 of 3 gaps filled")
  expect second.count(css("[role=tab]:nth-of-type(1) .earned")) == 3
}

test "the page opens on a game that ran out of plates, as it ended" {
  set_time_limit(120s)
  tab = open_tab("/")
  for _ in 0..3 { toss_plate(tab, aims.smash) }
  (as_it_ended, leftovers) = (tab.screen(), tab.count(css(".leftover")))
  tab.reload()
  expect tab.texts(css("h2")) == ["Out of plates", "Regatta"]
  expect tab.is_visible("0 of 3 gaps filled") and tab.is_visible("Try again")
  expect tab.screen() == as_it_ended and tab.count(css(".leftover")) == leftovers
}

test "a game is kept from the moment that its last plate breaks" {
  set_time_limit(120s)
  tab = open_tab("/")
  tab.set_frame_rate(5)
  toss_until(tab, aims.all_sails, each(Stage.cracking, Stage.fitting))
  if each(true, false) { pick(tab, "Sunflower") } else { tab.reload() }
  pick(tab, "Regatta")
  expect tab.is_visible("Finished!") and stars(tab) == 3 and tab.count(css(".set")) == 3
}

test "going on to a mosaic shows it as it was left, and a double click goes no further" {
  set_time_limit(120s)
  tab = open_tab("/")
  (count, tally) = each((1, "3 of 7 gaps filled"), (2, "7 of 7 gaps filled"))
  goldfish = makers_tosses(:goldfish)
  goldfish_so_far = List.filled_by(count, i => goldfish[i])
  save_games(tab, [(:regatta, makers_tosses(:regatta)), (:goldfish, goldfish_so_far)])
  tab.reload()
  tab.double_click("On to the Goldfish")
  expect tab.is_visible(tally)
  expect tab.is_focused(if count == 1 { "Toss the plate" } else { css("#outcome") })
}

test "the arrow keys pass over finished mosaics, and leave each one whole" {
  set_time_limit(120s)
  tab = open_tab("/")
  save_games(tab, Mosaic.all[1..].map(mosaic => (mosaic, makers_tosses(mosaic))))
  chosen = css("[role=tab][aria-selected=true]")
  toss_plate(tab, aims.all_sails)
  expect tab.is_focused("On to the Goldfish")
  tab.focus(chosen)

  // The first commission comes after the Rooster.
  for (filled, gaps) in [(7, 7), (13, 13), (6, 6), (8, 8), (0, 3), (3, 3)] {
    tab.press("right")
    expect tab.is_focused(chosen) and tab.is_visible("{filled} of {gaps} gaps filled")
  }
}

test "a mosaic with only its stars saved starts a new game" {
  tab = open_tab("/")
  tab.store(:local, "record", `{"stars":{"regatta":3}}`)
  tab.reload()
  pick(tab, "Regatta")
  expect tab.is_visible("0 of 3 gaps filled") and tab.is_visible("Picnic, 3 left")
  expect tab.count(css(".earned")) == 3
}

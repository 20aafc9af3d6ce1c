// A game that's under way is still there when the player comes back to it.
import test_tabs { BrowserTab, css, open_tab, wait }
import ./aims
import ./player { Stage, pick, readings, remark, start_toss, toss_plate, wait_for }
import ./rules/toss { Toss }
import ./svg { attribute }

with test_tabs

// All that the player has made, has left, and knows for the next toss.
fn standing(tab: BrowserTab) -> List<Text> {
  set = [3, 4, 5].map(gap => attribute(tab, "#gap-{gap} .broken-edge", "d"))
  set + tab.texts(css(".tag, .pile, .pile[aria-pressed=true]")) + readings(tab) + [remark(tab)]
}

fn leave_and_return(tab: BrowserTab, way: Int) {
  match way {
    0 => tab.reload()
    1 => pick(tab, "Regatta")
    else => {
      pick(tab, "Sunflower")
      toss_plate(tab, Toss { height: 275, reach: -10, spin: 70 })
    }
  }

  pick(tab, "Goldfish")
}

// It fills three of the Ivy plate's four gaps.
fn begin_goldfish(tab: BrowserTab) {
  tab.set_frame_rate(5)
  pick(tab, "Goldfish")
  tab.click("Ivy, 2 left")
  start_toss(tab, Toss { height: 235, reach: 49, spin: 148 })
}

test "a game is as it was left, however the player left it and however soon" {
  set_time_limit(120s)
  (stayer, leaver) = (open_tab("/", browser: "stayer"), open_tab("/"))
  begin_goldfish(stayer)
  wait(8s)
  stayer.click("Next plate")
  expect stayer.is_visible("3 of 7 gaps filled")

  begin_goldfish(leaver)
  wait_for(leaver, each(Stage.cracking, Stage.fitting, Stage.settled), within: 8s)
  leave_and_return(leaver, each(0..3))
  expect standing(leaver) == standing(stayer)
}

test "the page opens on its game, whose plates all count toward the stars" {
  set_time_limit(120s)
  tab = open_tab("/")
  for spin in [0, 9] { toss_plate(tab, Toss { height: 290, reach: 0, spin }) }
  tab.reload()
  expect tab.is_visible("Picnic, 1 left") and readings(tab)[2] == "9°/s clockwise"
  toss_plate(tab, aims.all_sails)
  expect player.stars(tab) == 2
}

test "starting over is for good, and leaves the other mosaics' games alone" {
  set_time_limit(120s)
  tab = open_tab("/")
  toss_plate(tab, aims.two_sails)
  begin_goldfish(tab)
  wait(8s)
  player.start_over(tab)
  tab.reload()
  expect tab.is_visible("2 of 3 gaps filled")
  pick(tab, "Goldfish")
  expect tab.is_visible("0 of 7 gaps filled") and tab.is_visible("Ivy, 2 left")
}

test "two tabs that break plates at the same time both keep their games" {
  set_time_limit(120s)
  (one, other) = (open_tab("/"), open_tab("/"))
  begin_goldfish(other)
  toss_plate(one, aims.two_sails)
  other.reload()
  pick(one, "Goldfish")
  expect one.is_visible("3 of 7 gaps filled") and other.is_visible("2 of 3 gaps filled")
}

test "of two tabs that play one mosaic, the last to break a plate is kept, though it broke fewer" {
  set_time_limit(120s)
  (first, second) = (open_tab("/"), open_tab("/"))
  for _ in 0..2 { toss_plate(first, aims.smash) }
  toss_plate(second, aims.two_sails)
  first.reload()
  expect first.is_visible("2 of 3 gaps filled") and first.is_visible("Picnic, 2 left")
}

// Each number is the tab that tosses next. The last has broken fewer plates, as many, or more.
const turns: List<List<Int>> = [[0, 0, 1], [0, 1], [0, 1, 1, 0], [1, 0, 0]]

test "whichever order two tabs break plates in, a third opens on the game of the last" {
  set_time_limit(120s)
  tabs = [open_tab("/"), open_tab("/")]
  for tab in tabs { tab.set_reduced_motion(true) }
  order = turns[each(0..turns.size)]
  for turn, who in order {
    toss_plate(tabs[who], Toss { height: 290, reach: 0, spin: turn + 1 })
  }

  last = order[order.size - 1]
  third = open_tab("/")
  expect third.is_visible("Picnic, {3 - order.count(who => who == last)} left")
  expect readings(third)[2] == "{order.size}°/s clockwise"
}

test "saved tosses that can't be made are passed over, and cost no stars" {
  set_time_limit(120s)
  tab = open_tab("/")
  smash = `{"pile":0,"toss":{"height":290,"reach":0,"spin":0}}`
  tab.store(:local, "record", `{"stars":{"goldfish":2}}`)
  tab.store(:local, "under_way", `{"broken":{"regatta":[` + smash + "]}}")
  tab.reload()
  expect tab.is_visible("Picnic, 2 left")

  tosses = each(
    `{"pile":1,"toss":{}}`,
    `{"pile":-1,"toss":{}}`,
    `{"pile":0,"toss":{"height":9}}`,
    `{"pile":0,"toss":{"reach":105}}`,
    `{"pile":0,"toss":{"height":125,"reach":-25,"spin":-50}},` + smash,
    "{smash},{smash},{smash}",
  )

  tab.store(:local, "under_way", `{"broken":{"regatta":[` + "{smash},{tosses}]}}")
  tab.reload()
  expect tab.is_visible("Picnic, 3 left") and tab.count(css(".earned")) == 2
}

test "a game lasts through a look at another mosaic even if nothing can be saved" {
  set_time_limit(120s)
  tab = open_tab("/")
  tab.set_storage_full(true)
  toss_plate(tab, aims.two_sails)
  for title in ["Goldfish", "Regatta"] { pick(tab, title) }
  expect tab.is_visible("2 of 3 gaps filled")
  player.start_over(tab)
  expect tab.is_visible("0 of 3 gaps filled")
}

test "a game resumes with a plate from the next pile, once the last has given all that it can" {
  set_time_limit(120s)
  tab = open_tab("/")
  pick(tab, "Goldfish")
  if each(true, false) {
    toss_plate(tab, aims.fins)
  } else {
    for spin in [0, 9] { toss_plate(tab, Toss { height: 60, reach: 80, spin }) }
  }

  leave_and_return(tab, 0)
  expect tab.attribute("Ivy, 2 left", "aria-pressed") == "true"
}

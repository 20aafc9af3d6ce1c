// "Start over" asks before it throws a broken plate's shards away.
import test_tabs { BrowserTab, css, open_tab, wait }
import ./aims
import ./player {
  Stage, makers_tosses, readings, save_games, stars, start_over, toss_plate, toss_until,
}
import ./rules/toss { Toss }

with test_tabs

fn is_asking(tab: BrowserTab) -> Bool { tab.count(css("dialog")) == 1 }

fn shows(tab: BrowserTab, filled: Int, left: Int) -> Bool {
  not is_asking(tab)
    and tab.is_visible("{filled} of 3 gaps filled")
    and tab.is_visible("Picnic, {left} left")
}

test "Start over asks once a plate is broken, and only agreeing loses the game" {
  set_time_limit(120s)
  tab = open_tab("/")
  toss_plate(tab, aims.two_sails)
  tab.click("Start over")
  expect is_asking(tab) and tab.is_visible("Start the Regatta over?")
  tab.press("escape")
  expect shows(tab, 2, 2)
  tab.reload()
  expect shows(tab, 2, 2)
  start_over(tab)
  expect shows(tab, 0, 3)
  tab.click("Start over")
  expect shows(tab, 0, 3)
}

test "Start over asks while the first plate's shards move, and they settle if that's declined" {
  set_time_limit(120s)
  tab = open_tab("/")
  tab.set_frame_rate(5)
  toss_until(tab, aims.two_sails, each(Stage.cracking, Stage.parting, Stage.fitting))
  tab.click("Start over")
  tab.click("Keep this game")
  wait(5s)
  expect shows(tab, 2, 2)
}

test "a game that ends behind the question is kept or cleared by the answer, and earns its stars" {
  set_time_limit(120s)
  tab = open_tab("/")
  tab.set_frame_rate(5)
  toss_until(tab, aims.all_sails, :cracking)
  tab.click("Start over")
  wait(5s)
  (answer, tally) =
    each(("Keep this game", "3 of 3 gaps filled"), ("Yes, start over", "0 of 3 gaps filled"))
  tab.click(answer)
  expect tab.is_visible(tally)
  tab.reload()
  player.pick(tab, "Regatta")
  expect tab.is_visible(tally) and tab.count(css("[role=tab] .earned")) == 3
}

test "Start over asks about a game that's over, and Enter alone doesn't agree" {
  set_time_limit(120s)
  tab = open_tab("/")
  save_games(tab, [(:regatta, makers_tosses(:regatta))])
  tab.reload()
  tab.press_in("Start over", "enter")
  expect is_asking(tab)
  tab.press("enter")
  expect not is_asking(tab) and stars(tab) == 3
}

test "with no plate broken Start over doesn't ask, and so leaves another tab's game alone" {
  set_time_limit(120s)
  (playing, idle) = (open_tab("/"), open_tab("/"))
  toss_plate(playing, aims.two_sails)

  // A plate that misses the stone isn't broken.
  toss_plate(idle, Toss { height: 125, reach: 105, spin: 0 })
  idle.click("Start over")
  expect shows(idle, 0, 3) and readings(idle) == ["220 cm, 6 cracks", "50 mm short", "none"]
  playing.reload()
  expect shows(playing, 2, 2)
}

// "Show me how" gives the maker's tosses, and costs the third star.
import test_tabs { BrowserTab, css, open_tab, wait }
import ./aims
import ./player {
  Stage, aim, best_and_total, let_fly, pick, piles, remark, save_commission, save_games, saved_toss,
  stars, title, toss_plate, toss_unaimed, toss_until,
}

with test_tabs

const first_toss = "Try 225 cm, 26 mm long, and 70°/s clockwise."
const helped = "Every gap filled from 1 plate, with a little help."
const unhelped = "Every gap filled from 1 plate, and not one wasted. I couldn't have done better."

// Opens a commission whose plates have all been tossed unaimed.
fn open_stuck(number: Int, piles_tossed: [Int]) -> BrowserTab {
  tab = open_tab("/#{number}")
  save_commission(tab, number, piles_tossed.map(pile => saved_toss(pile, aims.unaimed)))
  tab.reload()
  tab
}

fn be_shown(tab: BrowserTab) {
  tab.click("Show me how")
  tab.click("Yes, show me")
}

test "Show me how asks first, and gives a toss that earns two stars, for that commission alone" {
  set_time_limit(120s)
  tab = open_tab("/#1")
  toss_unaimed(tab, 3)
  expect tab.is_visible("Out of plates")
  stuck = tab.screen()
  tab.click("Show me how")
  expect tab.has_text(css("dialog"), "It costs the third star.")
  tab.press("escape")
  expect tab.screen() == stuck
  tab.reload()
  expect tab.screen() == stuck
  be_shown(tab)
  expect tab.is_focused("Toss the plate")
  tab.reload()
  expect piles(tab) == ["3 left"] and remark(tab) == first_toss
  toss_plate(tab, aims.rosette)
  expect tab.is_visible("Finished!") and stars(tab) == 2 and remark(tab) == helped
  expect best_and_total(tab) == (2, "2")
  tab.click("On to Commission 2")
  expect remark(tab).starts_with("A tree, with leaves still to find.")
  toss_plate(tab, aims.tree_lagoon)
  toss_plate(tab, aims.tree_picnic)
  expect stars(tab) == 3 and best_and_total(tab) == (3, "5")
}

test "three stars that were earned before stay" {
  set_time_limit(120s)
  tab = open_tab("/#1")
  toss_plate(tab, aims.rosette)
  expect stars(tab) == 3 and remark(tab) == unhelped and not tab.is_visible("Show me how")
  tab.click("Try again")
  toss_unaimed(tab, 3)
  be_shown(tab)
  toss_plate(tab, aims.rosette)
  for _ in 0..2 {
    expect stars(tab) == 2 and remark(tab) == helped and best_and_total(tab) == (3, "3")
    tab.reload()
  }
}

test "Show me how isn't offered twice, or on the five, and its toss outlasts new games" {
  set_time_limit(120s)
  tab = open_stuck(1, [0, 0, 0])
  be_shown(tab)
  toss_unaimed(tab, 3)
  expect tab.texts(css(".ending button")) == ["Try again"] and stars(tab) == 0
  tab.click("Try again")
  toss_unaimed(tab, 1)
  tab.click("Next plate")
  expect remark(tab) == first_toss
  toss_plate(tab, aims.rosette)
  expect remark(tab) == "Every gap filled from 2 plates, with a little help."
  save_games(tab, [(:regatta, List.filled(3, saved_toss(0, aims.unaimed)))])
  pick(tab, "Regatta")
  expect tab.is_visible("Out of plates") and tab.texts(css(".ending button")) == ["Try again"]
}

test "the toss is for the pile in hand, while that has chalk, even if the aim would miss" {
  set_time_limit(120s)
  tab = open_stuck(2, [0, 0, 1, 1])
  be_shown(tab)
  expect remark(tab) == "Try 125 cm, 36 mm long, and 80°/s clockwise."
  tab.click("Picnic, 2 left")
  expect remark(tab) == "Try 225 cm, 12 mm short, and 40°/s counterclockwise."
  tab.type("Reach", "110")
  expect remark(tab)
    == "That misses the stone. Try 225 cm, 12 mm short, and 40°/s counterclockwise."
  toss_plate(tab, aims.tree_picnic)
  expect remark(tab).ends_with("That's all I need from the Picnic plates.")
  tab.click("Picnic, 1 left")
  expect remark(tab).starts_with("I have all that I chalked")
}

test "a pile with no chalk left gets no toss to try, even if the aim would miss" {
  set_time_limit(120s)
  tab = open_tab("/#2")
  toss_unaimed(tab, 4)
  be_shown(tab)
  tab.click("Picnic, 2 left")
  toss_plate(tab, aims.tree_picnic)
  tab.click("Picnic, 1 left")
  expect remark(tab)
    == "I have all that I chalked on this plate, though a lucky shard might fit elsewhere."
  tab.type("Reach", "110")
  expect remark(tab)
    == "That misses the stone, and lands whole in the straw. Bring the reach nearer to dead center."
  tab.click("Lagoon, 2 left")
  expect remark(tab) == "That misses the stone. Try 125 cm, 36 mm long, and 80°/s clockwise."
}

test "a game that's under way in another tab loses its third star, even with its plate in the air" {
  set_time_limit(120s)
  other = open_tab("/#1")
  stuck = open_stuck(1, [0, 0, 0])
  other.set_frame_rate(5)
  aim(other, aims.rosette)
  stuck.click("Show me how")
  let_fly(other)
  stuck.click("Yes, show me")
  expect other.count(css(".flyer")) == 1 and remark(other) == first_toss
  wait(8s)
  expect stars(other) == 2 and remark(other) == helped and best_and_total(other) == (2, "2")
}

test "a game loses its third star even in a tab that hasn't yet heard of the showing" {
  set_time_limit(120s)
  tab = open_tab("/#1")
  tab.store(:local, "shown_how", "[1]", is_heard: false)
  toss_plate(tab, aims.rosette)
  expect stars(tab) == 2 and remark(tab) == helped and best_and_total(tab) == (2, "2")
}

test "a game in another tab whose last plate has already broken keeps its three stars" {
  set_time_limit(120s)
  other = open_tab("/#1")
  stuck = open_stuck(1, [0, 0, 0])
  other.set_frame_rate(5)
  toss_until(other, aims.rosette, each(Stage.cracking, Stage.ended), within: 8s)
  be_shown(stuck)
  wait(5s)
  expect stars(other) == 3 and remark(other) == unhelped and best_and_total(other) == (3, "3")
}

test "pasting another address takes the question away, and neither commission is shown how" {
  set_time_limit(120s)
  tab = open_stuck(1, [0, 0, 0])
  tab.click("Show me how")
  tab.visit("/#4")
  expect tab.count(css("dialog")) == 0 and title(tab) == "Commission 4"
  expect remark(tab).starts_with("A vase of flowers")
  tab.visit("/#1")
  expect tab.is_visible("Show me how")
}

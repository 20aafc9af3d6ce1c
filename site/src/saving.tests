import test_tabs { BrowserTab, css, open_blank_tab, open_tab, wait }
import ./aims
import ./player { Stage, aim, let_fly, open_gaps, pick, toss_plate, toss_until }
import ./rules/toss { Toss }

with test_tabs

fn stars_of_tabs(tab: BrowserTab) -> List<Int> {
  [1, 2, 3, 4, 5].map(nth => tab.count(css("[role=tab]:nth-of-type({nth}) .earned")))
}

test "the best stars outlast a reload and a worse game, and play resumes at the next mosaic" {
  set_time_limit(120s)
  tab = open_tab("/")
  toss_plate(tab, aims.all_sails)
  tab.reload()
  expect stars_of_tabs(tab) == [3, 0, 0, 0, 0] and tab.texts(css("h2")) == ["Goldfish"]
  pick(tab, "Regatta")
  tab.click("Try again")
  toss_plate(tab, aims.smash)
  toss_plate(tab, aims.all_sails)
  expect player.stars(tab) == 2 and stars_of_tabs(tab) == [3, 0, 0, 0, 0]
}

test "a game that's left halfway earns nothing" {
  tab = open_tab("/")
  pick(tab, "Sunflower")
  toss_plate(tab, Toss { height: 275, reach: -10, spin: 70 })
  expect stars_of_tabs(tab) == [0, 0, 0, 0, 0]
}

test "a record that can't be read is treated as empty" {
  tab = open_tab("/")
  tab.store(:local, "record", `{"stars":{"goldfish":2}}`)
  expect stars_of_tabs(tab) == [0, 2, 0, 0, 0]
  tab.store(:local, "record", `{"stars":{"goldfish":9}}`)
  tab.reload()
  expect stars_of_tabs(tab) == [0, 0, 0, 0, 0] and tab.is_enabled("Toss the plate")
}

test "the sound stays off after a reload" {
  tab = open_tab("/")
  tab.click("Turn sound off")
  tab.reload()
  tab.click("Turn sound on")
  expect tab.is_visible("Turn sound off")
}

test "one star is kept, but play resumes at that mosaic, as it ended" {
  set_time_limit(120s)
  tab = open_tab("/")
  for spin in [0, 9] { toss_plate(tab, Toss { height: 290, reach: 0, spin }) }
  toss_plate(tab, aims.two_sails)
  expect tab.is_visible("2 of 3 gaps filled") and player.stars(tab) == 1
  tab.reload()
  expect stars_of_tabs(tab) == [1, 0, 0, 0, 0]
  expect tab.texts(css("h2")) == ["Out of plates", "Regatta"]
  expect tab.is_visible("2 of 3 gaps filled") and player.stars(tab) == 1
}

test "one star for getting halfway outlasts a reload, and a new game that earns none" {
  set_time_limit(120s)
  tab = open_tab("/")
  for _ in 0..2 { toss_plate(tab, aims.smash) }
  toss_plate(tab, aims.two_sails)
  for is_reloaded in [false, true] {
    if is_reloaded { tab.reload() }
    expect tab.is_visible("2 of 3 gaps filled") and player.stars(tab) == 1
    expect player.remark(tab)
      == "That was the last plate, and we got at least halfway. I'll find you another stack."
  }

  tab.click("Try again")
  for _ in 0..3 { toss_plate(tab, aims.smash) }
  expect tab.is_visible("0 of 3 gaps filled") and player.stars(tab) == 0
  expect player.remark(tab) == "That was the last plate. Never mind, the attic is full of them."
  expect stars_of_tabs(tab) == [1, 0, 0, 0, 0]
}

test "two stars are enough for play to resume at a later mosaic" {
  tab = open_tab("/")
  tab.store(:local, "record", `{"stars":{"regatta":2,"sunflower":3}}`)
  tab.reload()
  expect tab.texts(css("h2")) == ["Goldfish"]
}

test "two tabs that finish mosaics at the same time both keep their stars" {
  set_time_limit(120s)
  (one, other) = (open_tab("/"), open_tab("/"))
  one.set_frame_rate(5)
  aim(one, aims.all_sails)
  pick(other, "Goldfish")
  toss_plate(other, aims.fins)
  aim(other, aims.weed)
  for tab in [one, other] { let_fly(tab) }
  wait(8s)
  for tab in [one, other] { expect stars_of_tabs(tab) == [3, 3, 0, 0, 0] }
}

test "stars are kept by someone who moves on as soon as the picture looks whole" {
  set_time_limit(120s)
  tab = open_tab("/")
  tab.set_frame_rate(5)
  toss_until(tab, aims.all_sails, :fitting)

  // By then the sails have landed, and the spare shard is still trying a gap.
  wait(1600ms)
  pick(tab, "Goldfish")
  expect stars_of_tabs(tab) == [3, 0, 0, 0, 0]
}

test "the last plate earns its stars as it breaks, however soon the player leaves" {
  set_time_limit(120s)
  tab = open_tab("/")
  tab.set_frame_rate(5)
  toss_until(tab, aims.all_sails, each(Stage.cracking, Stage.parting, Stage.fitting))

  // They don't show until the shards have settled, since that would give the result away.
  expect stars_of_tabs(tab) == [0, 0, 0, 0, 0]
  match each(0..3) {
    0 => pick(tab, "Goldfish")
    1 => player.start_over(tab)
    else => tab.reload()
  }

  expect stars_of_tabs(tab) == [3, 0, 0, 0, 0]
}

test "a look at the next mosaic doesn't empty the one that's half done" {
  set_time_limit(120s)
  tab = open_tab("/")
  toss_plate(tab, aims.two_sails)
  tab.press_in(css("[role=tab][aria-selected=true]"), "right")
  tab.press("left")
  expect open_gaps(tab) == ["1"] and tab.is_visible("Picnic, 2 left")
}

// Players' browsers hold these keys in this form, so don't change them to suit the code.
test "all five of the browser's entries open as they were saved" {
  set_time_limit(120s)
  tab = open_blank_tab()
  for (key, text) in [
    ("record", `{"stars":{"regatta":3,"commission 2":1}}`),
    (
      "under_way",
      `{"broken":{"commission 2":[{"pile":1,"toss":{"height":225,"reach":-12,"spin":-40}}]}}`,
    ),
    ("shown_how", "[2]"),
    ("last_commission", "2"),
    ("is_muted", "true"),
  ] {
    tab.store(:local, key, text)
  }

  tab.visit("/")
  expect player.title(tab) == "Goldfish" and tab.is_visible("Turn sound on")
  expect stars_of_tabs(tab) == [3, 0, 0, 0, 0] and player.best_and_total(tab).1 == "1"
  pick(tab, "Commissions")
  expect player.title(tab) == "Commission 2" and tab.is_visible("3 of 6 gaps filled")
  expect tab.attribute("Lagoon, 2 left", "aria-pressed") == "true"
  expect ["Height", "Reach", "Spin"].map(name => tab.value(name)) == ["225", "-12", "-40"]
  expect player.remark(tab) == "Try 125 cm, 36 mm long, and 80°/s clockwise."
  toss_plate(tab, aims.tree_lagoon)
  expect player.stars(tab) == 2
  expect player.remark(tab) == "Every gap filled from 2 plates, with a little help."
}

// Commissions are played and kept as the five mosaics are.
import test_tabs { css, open_tab, wait }
import ./aims
import ./player {
  aim, best_and_total, let_fly, open_gaps, pick, piles, readings, remark, stars, title, toss_plate,
  toss_until,
}
import ./rules/toss { Toss }

with test_tabs

test "the sixth tab opens Commission 1, which earns stars toward the total and leads on to 2" {
  set_time_limit(120s)
  tab = open_tab("/")
  pick(tab, "Commissions")
  expect title(tab) == "Commission 1" and best_and_total(tab) == (0, "0")
  expect piles(tab) == ["3 left"] and open_gaps(tab) == ["1", "2", "3"]
  toss_plate(tab, aims.rosette)
  expect stars(tab) == 3 and best_and_total(tab) == (3, "3")
  expect remark(tab)
    == "Every gap filled from 1 plate, and not one wasted. I couldn't have done better."
  tab.click("On to Commission 2")
  expect title(tab) == "Commission 2" and best_and_total(tab) == (0, "3")
  expect piles(tab) == ["2 left", "2 left"] and open_gaps(tab).size == 6
  expect tab.count(css("[role=tab] .earned")) == 0
}

test "the total counts every commission and none of the five" {
  tab = open_tab("/")
  saved = `{"stars":{"goldfish":3,"commission 1":1,"commission 500":2,"commission 999":3}}`
  tab.store(:local, "record", saved)
  pick(tab, "Commissions")
  expect best_and_total(tab) == (1, "6")
}

test "neither the title's stars nor the total give a result away before the shards settle" {
  set_time_limit(120s)
  tab = open_tab("/")
  tab.set_frame_rate(5)
  pick(tab, "Commissions")
  toss_until(tab, aims.rosette, :fitting)
  expect best_and_total(tab) == (0, "0")
  pick(tab, "Regatta")
  expect best_and_total(tab).1 == "3"
}

test "the Rooster leads on to the commissions, where the page then opens" {
  set_time_limit(240s)
  tab = open_tab("/")
  tab.set_reduced_motion(true)
  series: List<(Text, List<Toss>)> = [
    ("Regatta", [aims.all_sails]),
    ("Goldfish", [aims.fins, aims.weed]),
    (
      "Sunflower",
      [Toss { height: 275, reach: -10, spin: 70 }, Toss { height: 275, reach: -35, spin: -25 }],
    ),
    (
      "Butterfly",
      [Toss { height: 175, reach: -22, spin: 100 }, Toss { height: 225, reach: -28, spin: -70 }],
    ),
    (
      "Rooster",
      [
        Toss { height: 225, reach: 42, spin: 15 },
        Toss { height: 275, reach: -18, spin: -40 },
        Toss { height: 175, reach: -45, spin: 60 },
      ],
    ),
  ]

  for (name, tosses) in series {
    pick(tab, name)
    for toss in tosses { toss_plate(tab, toss) }
    expect stars(tab) == 3
  }

  tab.double_click("On to the commissions")
  expect title(tab) == "Commission 1" and best_and_total(tab) == (0, "0")
  expect readings(tab) == ["220 cm, 6 cracks", "50 mm short", "none"] and piles(tab) == ["3 left"]
  expect title(open_tab("/")) == "Commission 1"
}

test "once the five have two stars each, the page opens on the commission that was shown last" {
  (rooster, opening) = each((1, "Rooster"), (2, "Commission 42"))
  tab = open_tab("/")
  four = `"regatta":2,"goldfish":2,"sunflower":3,"butterfly":2`
  tab.store(:local, "record", "\{\"stars\":\{{four},\"rooster\":{rooster}}}")
  tab.store(:local, "last_commission", "42")
  expect title(open_tab("/")) == opening
}

test "nothing follows 999, and a last commission that can't be read is 1" {
  set_time_limit(120s)
  tab = open_tab("/#999")
  for toss in [
    Toss { height: 225, reach: -21, spin: 30 },
    Toss { height: 175, reach: -30, spin: 35 },
    Toss { height: 225, reach: 33, spin: -85 },
  ] {
    toss_plate(tab, toss)
  }

  expect stars(tab) == 3 and tab.texts(css(".ending button")) == ["Try again"]
  pick(tab, "Regatta")
  tab.store(:local, "last_commission", "1000")
  tab.reload()
  pick(tab, "Commissions")
  expect title(tab) == "Commission 1"
}

test "tabs that play a mosaic and two commissions at the same time each keep their own" {
  set_time_limit(120s)
  (regatta, first, second) = (open_tab("/"), open_tab("/#1"), open_tab("/#2"))
  aim(regatta, aims.two_sails)
  aim(first, aims.rosette)
  aim(second, aims.tree_lagoon)
  regatta.set_frame_rate(5)
  for tab in [regatta, first, second] { let_fly(tab) }
  wait(8s)
  for tab in [regatta, first, second] {
    was_on = if title(tab) == "Regatta" { "Regatta" } else { "Commissions" }
    pick(tab, "Goldfish")
    pick(tab, was_on)
  }

  expect regatta.is_visible("2 of 3 gaps filled") and piles(regatta) == ["2 left"]
  expect stars(first) == 3 and best_and_total(first) == (3, "3")
  expect piles(second) == ["1 left", "2 left"] and best_and_total(second) == (0, "3")
}

import test_tabs { BoundingBox, BrowserTab, css, open_blank_tab, open_tab, wait }
import ./aims
import ./content/series { Mosaic }
import ./player {
  enter_number, makers_tosses, open_commission, pick, save_commission, save_games, saved_toss,
  toss_plate,
}
import ./rules/toss { Toss }

with test_tabs

// Phones, upright and sideways, and a tablet.
const small_screens: List<(Int, Int)> = [
  (360, 640), (390, 664), (740, 360), (844, 390), (768, 1024),
]

// Those, the tightest window on each side of every change of layout, and some that are far from
// any.
const all_screens: List<(Int, Int)> = small_screens + [
  (360, 740),
  (360, 2000),
  (390, 844),
  (521, 860),
  (739, 640),
  (739, 740),
  (740, 440),
  (740, 740),
  (860, 640),
  (860, 860),
  (861, 360),
  (861, 440),
  (861, 639),
  (861, 640),
  (861, 701),
  (1024, 768),
  (1366, 640),
  (1366, 650),
  (1366, 660),
  (1366, 701),
  (1920, 1000),
  (2560, 360),
  (2560, 639),
]

// How many boxes of one kind have to show.
data Part { selector: Text, count: Int = 1 }

const always_shown: List<Part> = [
  Part { selector: "h1" },
  Part { selector: "[role=tab]", count: 6 },
  Part { selector: ".tools button", count: 3 },
  Part { selector: ".frame" },
  Part { selector: "h2" },
  Part { selector: ".tally" },
  Part { selector: ".remark" },
]

fn parts_in_play(piles: Int) -> List<Part> {
  [
    Part { selector: "#bench" },
    Part { selector: "#yard" },
    Part { selector: ".pile", count: piles },
    Part { selector: "label", count: 3 },
    Part { selector: "#go" },
  ]
}

fn parts_of_ending(buttons: Int) -> List<Part> {
  [
    Part { selector: ".award" },
    Part { selector: ".ending h2" },
    Part { selector: ".ending button", count: buttons },
  ]
}

// Only a commission has a finder, and it also has its best stars.
type Finder = absent | shown | refusing

fn parts_with(finder: Finder) -> List<Part> {
  finders = if finder == :absent { 0 } else { 1 }
  [
    Part { selector: ".best", count: finders },
    Part { selector: ".finder button", count: 3 * finders },
    Part { selector: ".finder input", count: finders },
    Part { selector: ".refusal:not(:empty)", count: if finder == :refusing { 1 } else { 0 } },
  ]
}

// A touch screen has larger text and controls.
fn open_on(is_touch: Bool) -> BrowserTab {
  tab = open_blank_tab()
  if is_touch { tab.add_touch_screen() }
  tab.set_reduced_motion(true)
  tab.visit("/")
  tab
}

fn are_apart(boxes: [BoundingBox]) -> Bool {
  boxes.all(box => boxes.count(other => other.overlaps(box)) == 1)
}

fn expect_in_view(tab: BrowserTab, screen: (Int, Int), own_parts: [Part], finder: Finder) {
  tab.resize(screen.0, screen.1)
  (width, height) = (F64(screen.0), F64(screen.1))
  parts = always_shown + own_parts + parts_with(finder)
  boxes = tab.bounding_boxes(css(parts.map(it => it.selector).join(", ")))
  expect (screen, Int(boxes.size)) == (screen, parts.sum(it => it.count))
  outside = boxes.filter(
    it => it.x < 0.0 or it.y < 0.0 or it.x + it.width > width or it.y + it.height > height
  )
  expect (screen, outside, are_apart(boxes)) == (screen, [], true)
  page = tab.bounding_box(css("html"))
  expect (screen, page.height <= height) == (screen, true)
  expect not tab.overflows_horizontally(css("html, [role=tablist], .remark"))
}

fn expect_playable(tab: BrowserTab, screen: (Int, Int), piles: Int, finder: Finder = :absent) {
  expect_in_view(tab, screen, parts_in_play(piles), finder)

  // The narrowest plate is an oval, which takes up 1,720 of the bench's 2,400 units.
  across = tab.bounding_box(css("#bench")).width * 1720.0 / 2400.0
  expect (screen, across >= 150.0) == (screen, true)
}

fn expect_clear_discs(tab: BrowserTab, screen: (Int, Int), gaps: Int) {
  discs = tab.bounding_boxes(css(".tag circle"))
  expect tab.count(css("#mosaic .tag")) == gaps
  expect (screen, discs.filter(disc => disc.width < 12.0), are_apart(discs)) == (screen, [], true)
  for i, number in tab.bounding_boxes(css(".tag text")) {
    expect 0.6 < number.height / discs[i].height < 0.9
  }
}

test "on a small screen, all of every mosaic's game is in view, and large enough to use" {
  set_time_limit(120s)
  tab = open_on(each(false, true))
  for (title, piles, gaps) in [
    ("Regatta", 1, 3),
    ("Goldfish", 2, 7),
    ("Sunflower", 2, 13),
    ("Butterfly", 2, 6),
    ("Rooster", 3, 8),
  ] {
    pick(tab, title)
    for screen in small_screens {
      expect_playable(tab, screen, piles)
      expect_clear_discs(tab, screen, gaps)
    }
  }

  toss_plate(tab, aims.smash)
  expect player.remark(tab).contains("shards found a gap.")
  for screen in small_screens { expect_playable(tab, screen, 3) }
}

// The Regatta has the longest remark and the tallest pile, and the Rooster has the most piles and
// the closest gaps.
test "a mosaic's game is in view in any window, with the longest remark and the longest reading" {
  set_time_limit(120s)
  tab = open_on(each(false, true))
  (title, piles, gaps) = each(("Regatta", 1, 3), ("Rooster", 3, 8))
  pick(tab, title)
  tab.type("Spin", "-360")
  for screen in all_screens {
    expect_playable(tab, screen, piles)
    expect_clear_discs(tab, screen, gaps)
  }
}

test "the mosaic, stars, verdict and buttons of a game that's over are in view in any window" {
  set_time_limit(120s)
  tab = open_on(each(false, true))
  halfway = List.filled(2, saved_toss(0, aims.smash)) + [saved_toss(0, aims.two_sails)]
  (tosses, buttons) = each((makers_tosses(:regatta), 2), (halfway, 1))
  save_games(tab, [(:regatta, tosses)])
  tab.reload()
  for screen in all_screens {
    expect_in_view(tab, screen, parts_of_ending(buttons), :absent)
  }
}

// 1 has the tallest pile, and 453 has as many gaps as any.
test "a commission is in view in any window, with the ways to choose a number and a refusal" {
  set_time_limit(120s)
  tab = open_on(each(false, true))
  (number, piles, gaps) = each((1, 1, 3), (453, 3, 12), (999, 3, 10))
  open_commission(tab, number)
  enter_number(tab, "abc")
  tab.type("Spin", "-360")
  for screen in all_screens {
    expect_playable(tab, screen, piles, finder: :refusing)
    expect_clear_discs(tab, screen, gaps)
  }
}

test "a commission is in view in any window, with the widest tally and a long report" {
  set_time_limit(120s)
  tab = open_on(each(false, true))
  save_commission(tab, 453, [
    saved_toss(0, Toss { height: 225, reach: -23, spin: -75 }),
    saved_toss(1, Toss { height: 225, reach: 53, spin: -70 }),
  ])
  open_commission(tab, 453)
  toss_plate(tab, Toss { height: 225, reach: 20, spin: 20 })
  expect tab.is_visible("10 of 12 gaps filled") and player.remark(tab).ends_with("the right spot.")
  for screen in all_screens {
    expect_playable(tab, screen, 3, finder: :shown)
    expect_clear_discs(tab, screen, 2)
  }
}

// Taking aim clears the report away, so the sliders would otherwise move under a finger.
fn expect_room_for_report(tab: BrowserTab, open_gaps: Int) {
  var places = List<List<BoundingBox>>()
  for screen in all_screens {
    expect_playable(tab, screen, 3, finder: :shown)
    expect_clear_discs(tab, screen, open_gaps)
    places.push(tab.bounding_boxes(css("#bench, #yard, input")))
  }

  tab.click("Next plate")
  for i, screen in all_screens {
    tab.resize(screen.0, screen.1)
    for j, now in tab.bounding_boxes(css("#bench, #yard, input")) {
      shift = (now.x - places[i][j].x).abs() + (now.y - places[i][j].y).abs()
      expect (screen, j, shift < 1.0) == (screen, j, true)
    }
  }
}

test "a long report of a replacement has room in any window, and nothing shifts when it goes" {
  set_time_limit(120s)
  tab = open_on(each(false, true))
  save_commission(tab, 453, [
    saved_toss(1, Toss { height: 225, reach: 53, spin: -57 }),
    saved_toss(1, Toss { height: 225, reach: 61, spin: -55 }),
    saved_toss(0, Toss { height: 225, reach: -24, spin: -51 }),
    saved_toss(0, Toss { height: 225, reach: -15, spin: -86 }),
  ])
  open_commission(tab, 453)
  toss_plate(tab, Toss { height: 175, reach: -3, spin: 19 })
  expect tab.is_visible("10 of 12 gaps filled")
  expect player.remark(tab)
    == "None of the 10 shards found a gap, but 1 replaced a rougher one. That plate landed too softly. Toss higher, for more cracks."
  expect_room_for_report(tab, 2)
}

test "the longest report, of a replacement less than 1 mm out, has room in any window" {
  set_time_limit(120s)
  tab = open_on(each(false, true))
  save_commission(tab, 387, [saved_toss(2, Toss { height: 245, reach: 55, spin: 1 })])
  open_commission(tab, 387)
  tab.click("Delft, 2 left")
  toss_plate(tab, Toss { height: 275, reach: -28, spin: -195 })
  expect player.remark(tab)
    == "3 of the 19 shards found a gap, and 1 replaced a rougher one. That was the right force, but less than 1 mm from the right spot."
  expect_room_for_report(tab, 6)
}

test "a commission that's over is in view, with its steps just where they are on one that isn't" {
  set_time_limit(120s)
  tab = open_on(each(false, true))
  (number, tosses) = each(
    (999, [0, 0, 1, 1, 2, 2].map(pile => saved_toss(pile, aims.unaimed))),
    (2, [0, 1].map(pile => saved_toss(pile, [aims.tree_lagoon, aims.tree_picnic][pile]))),
  )
  save_commission(tab, number, tosses)
  open_commission(tab, number - 1)
  steps = all_screens.map(screen => {
    tab.resize(screen.0, screen.1)
    tab.bounding_box("Previous commission")
  })

  tab.click("Next commission")
  for i, screen in all_screens {
    expect_in_view(tab, screen, parts_of_ending(2), :shown)
    now = tab.bounding_box("Previous commission")
    expect (screen, (now.x - steps[i].x).abs() + (now.y - steps[i].y).abs() < 2.0) == (screen, true)
  }
}

test "a window that's too small scrolls only up and down, and reaches the button" {
  set_time_limit(120s)
  tab = open_on(true)
  if each(false, true) { open_commission(tab, 999) }
  for (width, height) in [(320, 568), (568, 320), (390, 600), (740, 320)] {
    tab.resize(width, height)
    (page, button) = (tab.bounding_box(css("html")), tab.bounding_box(css("#go")))
    expect button.y + button.height <= page.y + page.height
    expect not tab.overflows_horizontally(css("html"))
  }
}

test "a laptop has the arc over the plate and the sliders, and the mosaic beside them" {
  tab = open_tab("/")
  tab.resize(1366, 650)
  boxes = tab.bounding_boxes(css("#yard, #bench, #mosaic"))
  expect boxes.map(it => [it.x, it.y, it.width].map(size => size.round()))
    == [[183, 64, 561], [183, 313, 310], [775, 76, 396]]
}

test "the help opens at its top on a phone that's held sideways" {
  tab = open_tab("/")
  tab.resize(844, 390)
  tab.click("How to play")
  wait(1s)
  expect tab.bounding_box(css("dialog h2")).y >= tab.bounding_box(css("dialog")).y
}

test "on any screen, the help starts with its title in view, and keys reach its end and close it" {
  set_time_limit(120s)
  (width, height) = each((320, 480), (568, 320), (390, 844), (640, 330), (1366, 660))
  tab = open_tab("/")
  tab.resize(width, height)
  tab.press_in("How to play", "enter")
  wait(1s)
  (help, title) = (tab.bounding_box(css("dialog")), tab.bounding_box(css("dialog h2")))
  expect 0.0 <= help.y <= title.y and title.y + title.height <= F64(height)
  tab.press("tab")
  expect tab.bounding_box("Back to the plates").overlaps(help)
  tab.press("enter")
  expect tab.count(css("dialog")) == 0 and tab.is_focused("How to play")
}

// Reads the drawings back, to see that they show what the rules worked with.
import test_tabs { BrowserTab, becomes_true, css, open_tab, wait }
import ./content/cupboard
import ./player { aim }
import ./rules/outline { Point, covers }
import ./rules/toss { Toss }
import ./views/paths

with test_tabs

fn attribute(tab: BrowserTab, selector: Str, name: Str) -> Text {
  tab.attribute(css(selector), name) else panic("that attribute isn't there")
}

// The color and shape of each of the Picnic plate's six coats, which follow its ground.
fn coats(tab: BrowserTab, within: Str) -> List<(Text, Text)> {
  selectors = List.filled_by(6, i => "{within} .glazed path:nth-child({i + 2})")
  selectors.map(coat => (attribute(tab, coat, "fill"), attribute(tab, coat, "d")))
}

// The outline that a piece's pattern is clipped to.
fn clip(tab: BrowserTab, within: Str) -> Text {
  id = attribute(tab, "{within} .glazed", "clip-path").replace("url(", "").replace(")", "")
  attribute(tab, "{id} path", "d")
}

test "each shard shows the plate's own pattern, through its own outline" {
  tab = open_tab("/")
  whole = coats(tab, "#bench")
  expect whole[5] == ("#f5bd2a", "M-85 0A85 85 0 0 1 85 0A85 85 0 0 1 -85 0Z")

  // This is a little off the maker's toss, so that no shard has just its gap's shape.
  player.toss(tab, 125, -28, -40)
  shards = cupboard.picnic.shatter(Toss { height: 125, reach: -28, spin: -40 }.strike())
  places = [
    ("#gap-0", Point { x: -500, y: -200 }),
    ("#gap-1", Point { x: 300, y: -500 }),
    ("#gap-2", Point { x: 600, y: 400 }),
    (".leftover", Point { x: -300, y: 600 }),
  ]

  for (place, spot) in places {
    shard = shards.first_where(it => covers(it.outline, spot)) else panic("that's on the plate")
    expect coats(tab, place) == whole and clip(tab, place) == paths.closed(shard.outline)
  }
}

test "a perfect shard lies just over its gap" {
  tab = open_tab("/")
  player.toss(tab, 125, -25, -50)
  for gap in 0..3 {
    expect attribute(tab, "#gap-{gap} .set", "transform")
      == attribute(tab, "#gap-{gap} .hollow", "transform")
  }

  // The first sail's center is 742 from the strike, which is put at (1410, 2680) beside the mast.
  [x, y, ..] = attribute(tab, "#gap-0 .set", "transform")
      .replace("translate(", "")
      .replace(")", "")
      .split(' ')
      .list()
    else panic("it has a position")
  expect (x.to_float() else 0.0).is_near(933.0, 8.0)
    and (y.to_float() else 0.0).is_near(2112.0, 8.0)
}

test "a shard sets off from where it lay on the bench" {
  tab = open_tab("/")
  aim(tab, 125, -25, -50)
  tab.click("Toss the plate")
  expect becomes_true(3s, () => tab.count(css(".leftover")) == 4)
  wait(300ms)
  lying = tab.bounding_boxes(css(".leftover .broken-edge"))[3]
  expect becomes_true(1s, () => tab.count(css(".traveler")) == 4)
  leaving = tab.bounding_boxes(css(".traveler .broken-edge"))[3]
  expect leaving.x.is_near(lying.x, 1.0) and leaving.y.is_near(lying.y, 1.0)
  expect leaving.width.is_near(lying.width, 1.0)
}

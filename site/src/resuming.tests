// A game that's under way is still there when the player comes back to it.
import test_tabs { BrowserTab, becomes_true, css, open_tab, wait }
import ./player { aim, pick, readings, remark, toss }
import ./svg { attribute }

with test_tabs

// All that the player has made, has left, and knows for the next toss.
fn standing(tab: BrowserTab) -> List<Text> {
  set = [3, 4, 5].map(gap => attribute(tab, "#gap-{gap} .broken-edge", "d"))
  set + tab.texts(css(".tag, .pile, .pile[aria-pressed=true]")) + readings(tab) + [remark(tab)]
}

fn leave_and_return(tab: BrowserTab, way: Int) {
  match way {
    0 => tab.reload()
    1 => pick(tab, "Regatta")
    else => {
      pick(tab, "Sunflower")
      toss(tab, 275, -10, 70)
    }
  }

  pick(tab, "Goldfish")
}

// It fills three of the Ivy plate's four gaps.
fn begin_goldfish(tab: BrowserTab) {
  tab.set_frame_rate(5)
  pick(tab, "Goldfish")
  tab.click("Ivy, 2 left")
  aim(tab, 235, 49, 148)
  tab.click("Toss the plate")
}

test "a game is as it was left, however the player left it and however soon" {
  set_time_limit(120s)
  (stayer, leaver) = (open_tab("/", browser: "stayer"), open_tab("/"))
  begin_goldfish(stayer)
  wait(8s)
  stayer.click("Next plate")
  expect stayer.is_visible("3 of 7 gaps filled")

  begin_goldfish(leaver)
  stage = each(".cracks", ".traveler", ".set")
  expect becomes_true(8s, () => leaver.count(css(stage)) > 0)
  leave_and_return(leaver, each(0..3))
  expect standing(leaver) == standing(stayer)
}

// Stepping from one commission to the next, and typing a number.
import test_tabs { BrowserTab, css, open_tab }
import ./player {
  enter_number, let_fly, open_commission, open_gaps, pick, piles, readings, remark, title, wait_for,
}

with test_tabs

fn refusal(tab: BrowserTab) -> Text { tab.texts(css(".refusal")).join("") }

test "the steps and the field lead anywhere from 1 to 999, and no further" {
  set_time_limit(120s)
  tab = open_tab("/")
  expect tab.count(css(".finder")) == 0
  pick(tab, "Commissions")
  expect tab.is_disabled("Previous commission") and remark(tab).starts_with("A rosette")
  expect tab.address() == "/#1"
  tab.click("Next commission")
  expect title(tab) == "Commission 2" and remark(tab).starts_with("A tree")
  expect piles(tab) == ["2 left", "2 left"] and open_gaps(tab).size == 6
  tab.type("Commission number", " 999 ")
  tab.click("Go")
  expect title(tab) == "Commission 999" and tab.is_disabled("Next commission")
  expect piles(tab) == ["2 left", "2 left", "2 left"] and open_gaps(tab).size == 10
  tab.click("Previous commission")
  expect title(tab) == "Commission 998"
}

test "anything but a whole number from 1 to 999 is refused, and changes nothing" {
  set_time_limit(120s)
  tab = open_tab("/")
  open_commission(tab, 42)
  tab.type("Spin", "9")
  for text in ["0", "1000", "4.5", "abc", "", "-3"] {
    enter_number(tab, text)
    expect refusal(tab) == "Commissions run from 1 to 999." and tab.address() == "/#42"
    expect title(tab) == "Commission 42" and readings(tab)[2] == "9°/s clockwise"

    // The number that's shown already is no mistake, and leaves the aim alone.
    enter_number(tab, "42")
    expect refusal(tab) == "" and readings(tab)[2] == "9°/s clockwise"
  }

  enter_number(tab, "abc")
  tab.click("Next commission")
  expect refusal(tab) == "" and tab.value("Commission number") == ""
}

test "a commission that's left as its plate cracks keeps that plate, and the next has all its own" {
  set_time_limit(120s)
  tab = open_tab("/")
  tab.set_frame_rate(5)
  open_commission(tab, 2)
  let_fly(tab)
  wait_for(tab, :cracking)
  tab.click("Next commission")
  pick(tab, "Regatta")
  expect tab.address() == "/"
  tab.reload()
  expect title(tab) == "Regatta"
  pick(tab, "Commissions")
  expect title(tab) == "Commission 3" and piles(tab) == ["2 left", "2 left", "2 left"]
  tab.click("Previous commission")
  expect piles(tab) == ["1 left", "2 left"]
  tab.click("Start over")
  expect tab.is_visible("Start Commission 2 over?")
}

// A commission's number is in the page's address, and is the same puzzle for everyone.
import test_tabs { BrowserTab, css, open_tab }
import ./player { open_commission, pick, piles, readings, title, toss_unaimed }
import ./svg { attribute }

with test_tabs

test "an address that has a commission's number opens it, and the sixth tab then returns there" {
  set_time_limit(120s)
  (typed, number) = each(("1", 1), ("042", 42), ("999", 999))
  tab = open_tab("/?from=friend#{typed}")
  expect title(tab) == "Commission {number}" and tab.address() == "/?from=friend#{number}"
  other = open_tab("/")
  pick(other, "Commissions")
  expect title(other) == "Commission {number}"
  pick(tab, "Goldfish")
  expect tab.address() == "/?from=friend"
}

test "an address that has anything else opens the page as usual" {
  set_time_limit(120s)
  tab = open_tab("/#{each("0", "1000", "abc", "4.5", "-1")}")
  expect title(tab) == "Regatta" and tab.address() == "/"
}

test "pasting a number's address shows it, and pasting anything else changes nothing" {
  set_time_limit(120s)
  tab = open_tab("/")
  tab.visit("/#42")
  expect title(tab) == "Commission 42"
  tab.type("Spin", "9")
  for wrong in ["abc", "1000", "abc"] {
    tab.visit("/#{wrong}")
    expect title(tab) == "Commission 42" and tab.address() == "/#42"
    expect readings(tab)[2] == "9°/s clockwise"
  }

  tab.visit("/#7")
  expect title(tab) == "Commission 7"
  tab.back()
  expect title(tab) == "Commission 42"
}

test "a question about one commission goes when another's address is pasted" {
  set_time_limit(120s)
  tab = open_tab("/#1")
  toss_unaimed(tab, 1)
  tab.visit("/#4")
  toss_unaimed(tab, 1)
  tab.click("Start over")
  expect tab.count(css("dialog")) == 1
  tab.visit("/#1")
  expect tab.count(css("dialog")) == 0 and title(tab) == "Commission 1" and piles(tab) == ["2 left"]
  tab.visit("/#4")
  expect piles(tab) == ["2 left"]
}

fn each_of(tab: BrowserTab, parent: Str, kind: Str, name: Str) -> List<Text> {
  count = tab.count(css("{parent} > {kind}"))
  expect count > 0
  List.filled_by(count, i => attribute(tab, "{parent} > :nth-child({i + 1} of {kind})", name))
}

// The picture and its gaps, and each pile's plate, flaws and chalk.
fn drawn(tab: BrowserTab) -> List<Text> {
  var seen = each_of(tab, ".picture", "[fill]", "d") + each_of(tab, ".picture", "[fill]", "fill")
  for gap in 0..tab.count(css(".gap")) {
    seen += [
      attribute(tab, "#gap-{gap} .mortar", "d"),
      attribute(tab, "#gap-{gap} .hollow", "transform"),
    ]
  }

  for nth in 1..=tab.count(css(".pile")) {
    tab.click(css(".pile:nth-child({nth})"))
    seen += [tab.screen(), attribute(tab, ".chalk", "d"), attribute(tab, "#bench .lip", "d")]
    seen += each_of(tab, "#bench", ".flaw", "transform")
  }

  seen
}

test "a number is the same puzzle, whatever was played before it" {
  set_time_limit(120s)
  (fresh, veteran) = (open_tab("/#500", browser: "fresh"), open_tab("/"))
  expect piles(fresh) == ["2 left", "2 left"]
  for number in [1, 2, 499] {
    open_commission(veteran, number)
    toss_unaimed(veteran, 1)
  }

  veteran.click("Next commission")
  expect drawn(veteran) == drawn(fresh)
}

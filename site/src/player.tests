// Steps and questions that the page's tests share.
import test_tabs { BrowserTab, becomes_true, css, wait }
import ./aims
import ./content/series { Mosaic }
import ./rules/toss { Toss }

pub fn pick(tab: BrowserTab, title: Str) { tab.click(css(".choice-title", text: title)) }

pub fn aim(tab: BrowserTab, toss: Toss) {
  tab.type("Height", "{toss.height}")
  tab.type("Reach", "{toss.reach}")
  tab.type("Spin", "{toss.spin}")
}

// Tosses the plate in hand, however it's aimed, and leaves it in the air.
pub fn let_fly(tab: BrowserTab) { tab.click("Toss the plate") }

pub fn start_toss(tab: BrowserTab, toss: Toss) {
  aim(tab, toss)
  let_fly(tab)
}

// The stages of a plate that hits the stone, in order, each with something that's first drawn then.
pub table Stage | selector: Str {
  // The cracks spread over the whole plate.
  cracking      | ".cracks"
  // Its shards drift apart on the bench, where they're all drawn as leftovers for now.
  parting       | ".leftover"
  // They travel to the mosaic.
  fitting       | ".traveler"
  // One has reached a rougher shard, which rises out of its gap.
  lifting       | ".lifted"
  // Those that fit are set. This only tells on a mosaic that was empty.
  settled       | ".set"
  // If that has ended the game, its stars are shown.
  ended         | ".award"
}

pub fn wait_for(tab: BrowserTab, stage: Stage, within: Duration = 4s) {
  expect becomes_true(within, () => tab.count(css(stage.selector)) > 0)
}

pub fn toss_until(tab: BrowserTab, toss: Toss, stage: Stage, within: Duration = 4s) {
  start_toss(tab, toss)
  wait_for(tab, stage, within: within)
}

// Aims and tosses the plate in hand, and waits for its shards to settle.
pub fn toss_plate(tab: BrowserTab, toss: Toss) {
  aim(tab, toss)

  // The same aim again moves no slider, and so hasn't cleared the last plate away.
  if tab.is_visible("Next plate") { tab.click("Next plate") }
  tab.set_frame_rate(5)
  let_fly(tab)
  wait(8s)
}

pub fn readings(tab: BrowserTab) -> List<Text> { tab.texts(css(".reading")) }

pub fn open_gaps(tab: BrowserTab) -> List<Text> { tab.texts(css("#mosaic .tag")) }

pub fn remark(tab: BrowserTab) -> Text { tab.texts(css(".remark")).join("") }

pub fn stars(tab: BrowserTab) -> Int { tab.count(css(".award .earned")) }

// The maker's own tosses, as they're saved. They finish a mosaic with three stars.
pub fn makers_tosses(mosaic: Mosaic) -> List<Text> {
  piles = mosaic.design().kit.piles
  List.filled_by(piles.size, pile => saved_toss(pile, piles[pile].makers_toss))
}

pub fn saved_toss(pile: Int, toss: Toss) -> Text {
  settings = "\"height\":{toss.height},\"reach\":{toss.reach},\"spin\":{toss.spin}"
  "\{\"pile\":{pile},\"toss\":\{{settings}}}"
}

// Replaces the saved games, as another tab might.
pub fn save_games(tab: BrowserTab, games: [(Mosaic, List<Text>)]) {
  save_by_name(tab, games.map(((mosaic, tosses)) => ("{mosaic.name}", tosses)))
}

pub fn save_commission(tab: BrowserTab, number: Int, tosses: List<Text>) {
  save_by_name(tab, [("commission {number}", tosses)])
}

fn save_by_name(tab: BrowserTab, games: [(Text, List<Text>)]) {
  entries = games.map(((name, tosses)) => "\"{name}\":[{tosses.join(",")}]")
  tab.store(:local, "under_way", `{"broken":{` + entries.join(",") + "}}")
}

// For a game that has a broken plate, which is asked about first.
pub fn start_over(tab: BrowserTab) {
  tab.click("Start over")
  tab.click("Yes, start over")
}

// The heading under the picture.
pub fn title(tab: BrowserTab) -> Text { tab.texts(css(".maker-area h2")).join("") }

pub fn piles(tab: BrowserTab) -> List<Text> { tab.texts(css(".pile small")) }

// The stars beside a commission's title, and those on the sixth tab.
pub fn best_and_total(tab: BrowserTab) -> (Int, Text) {
  (tab.count(css(".best .earned")), tab.texts(css(".total")).join(""))
}

pub fn toss_unaimed(tab: BrowserTab, times: Int) {
  for _ in 0..times { toss_plate(tab, aims.unaimed) }
}

pub fn enter_number(tab: BrowserTab, text: Str) {
  tab.type("Commission number", text)
  tab.press_in("Commission number", "enter")
}

pub fn open_commission(tab: BrowserTab, number: Int) {
  pick(tab, "Commissions")
  enter_number(tab, "{number}")
}

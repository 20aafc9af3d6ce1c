// Steps and questions that the page's tests share.
import test_tabs { BrowserTab, css, wait }

pub fn pick(tab: BrowserTab, title: Str) { tab.click(css(".choice-title", text: title)) }

pub fn aim(tab: BrowserTab, height: Int, reach: Int, spin: Int) {
  tab.type("Height", "{height}")
  tab.type("Reach", "{reach}")
  tab.type("Spin", "{spin}")
}

pub fn toss(tab: BrowserTab, height: Int, reach: Int, spin: Int) {
  aim(tab, height, reach, spin)

  // The same aim again moves no slider, and so hasn't cleared the last plate away.
  if tab.is_visible("Next plate") { tab.click("Next plate") }
  tab.set_frame_rate(5)
  tab.click("Toss the plate")
  wait(8s)
}

pub fn readings(tab: BrowserTab) -> List<Text> { tab.texts(css(".reading")) }

pub fn open_gaps(tab: BrowserTab) -> List<Text> { tab.texts(css("#mosaic .tag")) }

pub fn remark(tab: BrowserTab) -> Text { tab.texts(css(".remark")).join("") }

pub fn stars(tab: BrowserTab) -> Int { tab.count(css(".award .earned")) }

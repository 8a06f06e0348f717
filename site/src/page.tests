// Steps and readings that the page's tests share.
import test_tabs { BrowserTab, css }

pub fn position(tab: BrowserTab) -> Text { tab.texts(css(".position b"))[0] }

// What the viewer is being offered on their screen.
pub fn offered(tab: BrowserTab) -> List<Text> { tab.texts(css(".offer > *")) }

pub fn open_episode(tab: BrowserTab, number: Int) {
  tab.click(css(".episodes li:nth-child({number}) > button"))
}

pub fn current_episode(tab: BrowserTab) -> Text {
  tab.texts(css(".episodes [aria-current=true] b"))[0]
}

// The episode's skips, as they're listed for the viewer.
pub fn journey(tab: BrowserTab) -> List<Text> {
  times = tab.texts(css(".journey time"))
  headlines = tab.texts(css(".journey b"))
  List.filled_by(times.size, i => "{headlines[i]} {times[i]}")
}

pub fn totals(tab: BrowserTab) -> List<Text> { tab.texts(css(".totals dd")) }

pub fn standings(tab: BrowserTab) -> List<Text> { tab.texts(css(".standing")) }

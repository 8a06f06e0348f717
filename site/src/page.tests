// Steps and readings that the page's tests share.
import test_tabs { BrowserTab, css }

pub fn position(tab: BrowserTab) -> Text { tab.texts(css(".position b"))[0] }

// What the viewer is being offered on their screen.
pub fn offered(tab: BrowserTab) -> List<Text> { tab.texts(css(".offer > *")) }

// What a driver does and sees, for the page tests. Their clock starts on Monday 1 March 2027.
import test_tabs { BrowserTab, css }

pub fn heading(tab: BrowserTab) -> Text { tab.texts(css("#heading")).join("") }

pub fn dates_in(tab: BrowserTab, selector: Str) -> List<Text> { tab.texts(css("{selector} .date")) }

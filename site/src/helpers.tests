// Steps that the page tests share.
import test_tabs { BrowserTab, css, open_tab }

// The console at 16:30, before its clock has moved.
pub fn open_paused() -> BrowserTab {
  tab = open_tab("/")
  tab.click("Pause")
  tab
}

// The text of the one element that matches.
pub fn text_of(tab: BrowserTab, selector: Str) -> Text {
  [only] = tab.texts(css(selector)) else panic("not just one element matches")
  only
}

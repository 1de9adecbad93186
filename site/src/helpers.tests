// Steps that the page tests share.
import test_tabs { BrowserTab, css, open_tab }
import ./city/city { City }
import ./rules/policy { Policy }

// The console at 16:30, before its clock has moved.
pub fn open_paused() -> BrowserTab {
  tab = open_tab("/")
  tab.click("Pause")
  tab
}

// The text of the one element that matches.
pub fn text_of(tab: BrowserTab, selector: Str) -> Text {
  [only] = tab.texts(css(selector)) else panic("not just one element matches")
  only
}

// The first number in a text such as "P-012" or "85%".
pub fn number_in(text: Str) -> Int {
  digits = text.bytes[text.bytes.find_where(byte => byte.is_digit()) else 0..]
  end = digits.find_where(byte => not byte.is_digit()) else digits.size
  digits[..end].utf8_lossy().to_int() else panic("the text has no number")
}

pub fn numbers_of(tab: BrowserTab, selector: Str) -> List<Int> {
  tab.texts(css(selector)).map(text => number_in(text))
}

// The city that the page should be showing after `minutes`, if nobody has given a command.
pub fn expected_city(minutes: Size, policy: Policy = :planned) -> City {
  var city = City(policy, 2)
  city.run(16 * 60 + 30 + minutes)
  city
}

pub fn attribute_of(tab: BrowserTab, selector: Str, name: Str) -> Text {
  tab.attribute(css(selector), name) else panic("there's no such attribute")
}

// The whole percent in the style of a bar, such as "width: 28.57%".
pub fn bar_percent(tab: BrowserTab, selector: Str) -> Int {
  number_in(attribute_of(tab, selector, "style"))
}

// Skips to the next time that the clock shows this, by whole hours and then by minutes.
pub fn skip_to(tab: BrowserTab, time: Str) {
  minutes = (minute_of(time) - minute_of(text_of(tab, ".time"))).floor_mod(24 * 60)
  for _ in 0..minutes / 60 { tab.click("+1 hour") }
  for _ in 0..minutes % 60 { tab.click("+1 min") }
  expect text_of(tab, ".time") == time
}

pub fn start_over(tab: BrowserTab) {
  tab.click("Start over")
  tab.click("Start again")
}

pub fn book(tab: BrowserTab, cabinet: Str, time: Str, length: Str) {
  tab.type("Cabinet", cabinet)
  tab.type("Starts at", time)
  tab.type("Lasts", length)
  tab.click("Book cut")
}

pub fn minute_of(time: Str) -> Int { number_in(time) * 60 + number_in(time[3..]) }

// One city's figures on the scoreboard.
pub data Figures { ready: Int, swaps: Int, turned_away: Int, worn_percent: Int }

pub fn planned_figures(tab: BrowserTab) -> Figures { figures_in(tab, ".ours") }

pub fn ordinary_figures(tab: BrowserTab) -> Figures { figures_in(tab, ".theirs b") }

fn figures_in(tab: BrowserTab, selector: Str) -> Figures {
  [ready, swaps, turned_away, worn_percent] =
    numbers_of(tab, selector) else panic("the scoreboard doesn't have four figures")
  Figures { ready, swaps, turned_away, worn_percent }
}

// The time and the words of the newest event at the cabinet that's open.
pub fn latest_event(tab: BrowserTab) -> List<Text> { tab.texts(css(".history li:first-child > *")) }

// This goes by the arrows, since a click on the map would move the test to Chromium.
pub fn open_cabinet(tab: BrowserTab, title: Str) {
  for _ in 0..8 {
    if text_of(tab, ".cabinet h2") != title { tab.click("Next cabinet") }
  }

  expect text_of(tab, ".cabinet h2") == title
}

// These are phones, common screens, and the narrowest window for each of the layouts.
pub const widths = [320, 344, 360, 375, 384, 390, 412, 572, 641, 768, 961, 1024, 1241, 1280, 1440]

// At each width, nothing spills out of the page, a panel or one of these `boxes`, and no two of the
// elements that match `apart` overlap.
pub fn expect_fit_at_every_width(tab: BrowserTab, boxes: [Str], apart: Str) {
  for width in widths {
    tab.resize(width, 900)
    spilling = (["html", ".panel"] + boxes).filter(box => tab.overflows_horizontally(css(box)))
    expect (width, spilling) == (width, [])

    parts = tab.bounding_boxes(css(apart))
    for i, part in parts { expect not parts[..i].any(earlier => earlier.overlaps(part)) }
  }
}

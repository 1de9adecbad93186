// What holds for every tip on the page, whichever view draws it.
import test_tabs { BoundingBox, BrowserTab, css, role, wait }
import ../helpers { open_paused, skip_to, text_of }

with test_tabs

const with_tips = "[data-tip], .has-tip"

// The window is large enough for the whole page.
fn open_wide() -> BrowserTab {
  tab = open_paused()
  tab.resize(1440, 1100)
  tab
}

// Brings the pointer to the middle of this box from somewhere that has no tip, and rests it there.
fn rest_on(tab: BrowserTab, box: BoundingBox) {
  tab.hover(css("h1"))
  wait(1s)
  tab.point_at(css("html"), box.x + box.width / 2.0, box.y + box.height / 2.0)
  wait(1s)
}

test "any tip that stays open as time passes says what it would if it were opened afresh" {
  set_time_limit(120s)
  tab = open_wide()
  for i in 0..tab.count(css(with_tips)) {
    box = tab.bounding_boxes(css(with_tips))[i]
    if box.height < 1.0 { continue }
    rest_on(tab, box)

    // A real click or key would close the tip.
    tab.fire_event(role(:button, "+1 hour"), "click")
    held_open = text_of(tab, ".floating-panel")
    rest_on(tab, box)
    expect held_open == text_of(tab, ".floating-panel")
  }
}

// Goes once round the page with Tab, and returns the box of each stop that opens a tip.
fn stops_with_tips(tab: BrowserTab) -> List<BoundingBox> {
  var boxes = List<BoundingBox>()
  tab.focus("Play")
  while not tab.is_focused("Recall batch F") {
    tab.press("tab")
    wait(400ms)
    if tab.count(css(".floating-panel")) > 0 { boxes.push(tab.bounding_box(css(":focus"))) }
  }

  boxes
}

test "the keyboard can open every tip, unless the guide says the same" {
  set_time_limit(120s)
  tab = open_wide()

  // These recalls leave some slots empty.
  for letter in ["A", "B", "C"] { tab.click("Recall batch {letter}") }
  skip_to(tab, "20:30")
  expect tab.count(css(".slot.duty-empty")) > 0

  tab.click("How it works")
  guide = text_of(tab, "dialog")
  tab.click("Close")

  stops = stops_with_tips(tab)
  for box in tab.bounding_boxes(css(with_tips)) {
    if stops.any(stop => stop.overlaps(box)) { continue }
    rest_on(tab, box)
    tip = text_of(tab, ".floating-panel")
    expect guide.contains(tip)
  }
}

import test_tabs { BrowserTab, css }
import ../helpers { number_in, open_paused, text_of }

with test_tabs

fn follow_slot(tab: BrowserTab, number: Int) { tab.click(css(".slots > :nth-child({number})")) }

// The first slot whose pack is ready.
fn ready_slot(tab: BrowserTab) -> Int {
  (tab.texts(css(".slot .duty")).find_where(duty => duty is "Ready" | "Topping up") else never) + 1
}

test "a followed pack is tracked from its slot onto a scooter" {
  set_time_limit(120s)
  tab = open_paused()

  // In the rush a ready pack doesn't have long to wait.
  tab.click("+1 hour")
  expect tab.count(css(".beacon")) == 0
  slot = ready_slot(tab)
  serial = tab.texts(css(".slot .serial"))[slot - 1]
  follow_slot(tab, slot)
  expect text_of(tab, ".pack-card h2") == serial and text_of(tab, ".beacon") == serial
  expect text_of(tab, ".place") == "Hubin Road, slot {slot}"
  expect tab.attribute(css(".beacon"), "transform") == "translate({378.0} {355.0})"

  while text_of(tab, ".place").starts_with("Hubin") { tab.click("+1 min") }
  (name, _) = text_of(tab, ".place").cut_text("’s scooter")
  expect tab.texts(css(".history span"))
    .any(line => line.starts_with("{name} took") and line.contains(serial))
  expect not tab.texts(css(".slot .serial")).has(serial)

  tab.click("Stop following")
  expect tab.count(css(".beacon")) == 0
}

test "an overheated pack stays locked in its slot, with the same charge, until it has cooled" {
  tab = open_paused()
  slot = ready_slot(tab)
  follow_slot(tab, slot)
  percent = number_in(text_of(tab, ".vitals"))
  tab.click("Make it overheat")
  expect tab.is_disabled("Make it overheat")
  for _ in 0..10 {
    tab.click("+1 min")
    expect text_of(tab, ".why").starts_with("Overheated.")
      and number_in(text_of(tab, ".vitals")) == percent
  }

  for _ in 0..3 { tab.click("+1 min") }
  expect not text_of(tab, ".why").starts_with("Overheated.")
}

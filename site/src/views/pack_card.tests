import test_tabs { BrowserTab, css, role }
import ../helpers { number_in, open_paused, skip_to, text_of }

with test_tabs

fn follow_slot(tab: BrowserTab, number: Int) {
  tab.click(css(".slots > :nth-child({number}) .slot"))
}

// The first slot whose pack is ready.
fn ready_slot(tab: BrowserTab) -> Int {
  (tab.texts(css(".slot .duty")).find_where(duty => duty is "Ready" | "Topping up") else never) + 1
}

test "a followed pack is tracked from its slot onto a scooter" {
  set_time_limit(120s)
  tab = open_paused()

  // In the rush a ready pack doesn't have long to wait.
  tab.click("+1 hour")
  expect tab.count(css(".beacon")) == 0
  slot = ready_slot(tab)
  serial = tab.texts(css(".slot .serial"))[slot - 1]
  follow_slot(tab, slot)
  expect text_of(tab, ".pack-card h2") == serial and text_of(tab, ".beacon") == serial
  expect text_of(tab, ".place") == "Hubin Road, slot {slot}"
  expect tab.attribute(css(".beacon"), "transform") == "translate({378.0} {355.0})"

  while text_of(tab, ".place").starts_with("Hubin") { tab.click("+1 min") }
  (name, _) = text_of(tab, ".place").cut_text("’s scooter")
  expect tab.texts(css(".history span"))
    .any(line => line.starts_with("{name} took") and line.contains(serial))
  expect not tab.texts(css(".slot .serial")).has(serial)

  tab.click("Stop following")
  expect tab.count(css(".beacon")) == 0
}

test "an overheated pack stays locked in its slot, with the same charge, until it has cooled" {
  tab = open_paused()
  slot = ready_slot(tab)
  follow_slot(tab, slot)
  percent = number_in(text_of(tab, ".vitals"))
  tab.click("Make it overheat")
  expect tab.is_disabled("Make it overheat")
  for _ in 0..10 {
    tab.click("+1 min")
    expect text_of(tab, ".why").starts_with("Overheated.")
      and number_in(text_of(tab, ".vitals")) == percent
  }

  skip_to(tab, "16:43")
  expect not text_of(tab, ".why").starts_with("Overheated.")
}

test "a pack that's on a scooter or in a van says so when it's overheated or recalled" {
  for (holder, usual) in [("scooter", "In use."), ("Van 1", "Spare.")] {
    tab = open_paused()
    tab.click("All packs")
    tab.type(css(".packs input[type=search]"), holder)
    tab.click(role(:button, tab.texts(css(".packs .link"))[0]))
    expect text_of(tab, ".why").starts_with(usual)

    tab.click("Make it overheat")
    expect text_of(tab, ".why").starts_with("Overheated.")
    (_, some(letter)) = text_of(tab, ".vitals").cut_text("batch ") else never
    tab.click("Recall batch {letter}")
    expect text_of(tab, ".why").starts_with("Recalled.")
    expect tab.texts(css(".packs tbody td"))[3] == "Recalled"
    tab.close()
  }
}

test "a pack on fast charge isn't said to be for expected riders when none is expected" {
  tab = open_paused()
  tab.click(role(:button, "Binjiang"))
  tab.type("Power limit", "300")
  skip_to(tab, "01:30")
  expect tab.texts(css(".demand dd"))[1] == "0"

  follow_slot(tab, (tab.texts(css(".slot .duty")).find("Fast charge") else never) + 1)
  expect text_of(tab, ".why").starts_with("Fast charge.")
  expect not text_of(tab, ".why").contains("Riders are expected")
}

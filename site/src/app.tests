import test_tabs { css, open_blank_tab, open_tab, wait }
import ./helpers {
  expect_fit_at_every_width, open_cabinet, open_paused, skip_to, start_over, text_of,
}

with test_tabs

test "the README's example runs as shown, though the clock has moved before it's paused" {
  tab = open_tab("/")
  tab.set_frame_rate(5)
  wait(2.3s)
  tab.click("Pause")
  start_over(tab)
  expect text_of(tab, ".time") == "16:30"
  tab.click("Heatwave")
  skip_to(tab, "23:30")
  expect tab.texts(css(".ours")) == ["35", "372", "33", "12%"]
  expect tab.texts(css(".theirs b")) == ["32", "357", "90", "25%"]
}

test "the clock runs at the chosen speed, and stops when it's paused" {
  tab = open_tab("/")
  tab.set_frame_rate(5)
  expect text_of(tab, ".time") == "16:30" and text_of(tab, ".rush") == "Rush in 30 min"
  wait(2.3s)
  expect text_of(tab, ".time") == "16:36"
  tab.click("15×")
  wait(2s)
  expect text_of(tab, ".time") == "17:06" and text_of(tab, ".rush") == "Evening rush"
  tab.click("Pause")
  wait(5s)
  expect text_of(tab, ".time") == "17:06"
}

test "time can be skipped, past midnight too" {
  tab = open_paused()
  skip_to(tab, "00:31")
  expect tab.texts(css(".clock > *")) == ["00:31", "Day 2 · 25 °C", "Rush in 16 h"]
}

test "the rush ends at 20:00, and the next is counted in hours until it's under 100 minutes off" {
  set_time_limit(120s)
  tab = open_paused()
  for (time, words) in [
    ("19:59", "Evening rush"),
    ("20:00", "Rush in 21 h"),
    ("15:20", "Rush in 2 h"),
    ("15:21", "Rush in 99 min"),
  ] {
    skip_to(tab, time)
    expect text_of(tab, ".rush") == words
  }
}

test "each cabinet's number on the map is how many of its segments are green" {
  tab = open_paused()
  tab.click("+1 hour")
  expect tab.count(css(".rider")) == 120 and tab.count(css(".van")) == 2
  for site in ["Wulin Square", "Hubin Road", "Binjiang", "Huanglong"] {
    marker = ".marker[aria-label='{site}']"
    green = tab.count(css("{marker} :is(.duty-ready, .duty-topping_up, .duty-matching)"))
    expect text_of(tab, "{marker} .count") == "{green}"
  }
}

test "the guide opens and closes" {
  tab = open_paused()
  tab.click("How it works")
  expect tab.is_visible("Every pack is in exactly one slot, scooter or van.")
  expect tab.is_visible("They do nothing while one of the lists in “All packs” is open.")
  expect tab.texts(css(".last-resort b"))
    == ["Instead of giving up.", "Never worse off.", "What still holds."]
  expect tab.texts(css(".cuts b"))
    == ["Booking.", "Preparing.", "During the cut.", "Sent elsewhere."]
  expect tab.texts(css(".bare b")) == ["Too few packs.", "Riders pass it over."]
  expect tab.texts(css(".stuck b"))
    == ["Too many for the vans.", "No progress.", "Nothing to trade.", "Nothing moves."]
  tab.press("escape")
  expect not tab.is_visible("Every pack is in exactly one slot, scooter or van.")
}

test "starting over asks first, and then undoes everything" {
  tab = open_paused()
  opening = text_of(tab, "main")
  for control in ["Cut all", "Recall batch B", "Heatwave", "+1 hour"] { tab.click(control) }
  tab.type("Minimum charge", "55")
  tab.click(css(".slots > :first-child .slot"))
  tab.click("Start over")
  tab.click("Cancel")
  expect text_of(tab, ".time") == "17:30"

  start_over(tab)
  expect text_of(tab, "main") == opening and tab.value("Minimum charge") == "80"
}

test "starting over stops following a pack, and keeps the speed, the views and the booking form" {
  tab = open_paused()
  tab.click("15×")
  open_cabinet(tab, "Binjiang")
  tab.click(css(".slots > :first-child .slot"))
  expect tab.texts(css(".pack-card h2")) == ["P-049"]
  tab.click("Wear")
  tab.type("Starts at", "21:00")
  skip_to(tab, "17:30")

  start_over(tab)
  expect text_of(tab, ".time") == "16:30" and tab.is_visible("Play")
  expect tab.texts(css(".pack-card h2")).is_empty()
  expect text_of(tab, "[aria-label=Speed] [aria-pressed=true]") == "15×"
  expect text_of(tab, ".cabinet h2") == "Binjiang"
  expect text_of(tab, "[role=tab][aria-selected=true]") == "Wear"
  expect tab.value("Starts at") == "{21 * 60}"
}

test "clicking about at random breaks nothing" {
  set_time_limit(120s)
  tab = open_tab("/")
  tab.set_frame_rate(2)
  tab.run_random_steps(60)
}

test "the page fits a phone, and a cabinet can be tapped on its map" {
  set_time_limit(120s)
  tab = open_blank_tab()
  tab.add_touch_screen()
  tab.resize(390, 800)
  tab.visit("/")
  tab.tap("Pause")
  tab.tap(css(".marker[aria-label=Binjiang]"))
  expect text_of(tab, ".cabinet h2") == "Binjiang"
  for view in ["Map", "All packs", "Wear"] {
    tab.tap(view)
    expect not tab.overflows_horizontally(css("html"))
  }
}

test "at any width, no figure spills out of its box or runs into the next" {
  set_time_limit(120s)
  tab = open_paused()
  expect_fit_at_every_width(tab, [".scoreboard > div", ".slot", ".batch"], ".slot > span")
}

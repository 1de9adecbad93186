import test_tabs { BrowserTab, css, role, wait }
import ../city/command { Command }
import ../city/sites { Site }
import ../helpers {
  Figures, bar_percent, expected_city, latest_event, number_in, numbers_of, open_cabinet,
  open_paused, ordinary_figures, planned_figures, skip_to, text_of,
}
import ../rules/pack { Pack }

with test_tabs

test "choosing a cabinet on the map shows that cabinet's packs" {
  tab = open_paused()
  tab.click("+1 hour")
  tab.click(role(:button, "East Station"))
  expect text_of(tab, ".cabinet h2") == "East Station"

  city = expected_city(60)
  ids = List.filled_by(12, number => city.fleet.at(:slot(5, number)) else never)
  packs = ids.map(id => city.fleet.packs[id])
  expect numbers_of(tab, ".slot .serial") == ids.map(id => id + 1)
  expect numbers_of(tab, ".slot .percent") == packs.map(pack => pack.charge / 900)
  expect numbers_of(tab, ".slot .degrees") == packs.map(pack => pack.temperature / 1000)
  for i, pack in packs {
    expect bar_percent(tab, ".slots > :nth-child({i + 1}) .level") == pack.charge / 900
  }

  ready = packs.count(pack => pack.charge >= 72_000)
  expect numbers_of(tab, ".demand dd")
    == [ready, city.outlook(:station).next_hour, city.waiting_at(:station)]
}

// The labels that could be true of this pack, at a minimum of 80%.
fn labels_for(pack: Pack, watts: Int) -> List<Text> {
  if pack.is_recalled { return ["Recalled"] }
  if pack.temperature >= 52_000 { return ["Overheated"] }
  is_ready = pack.charge >= 72_000
  if watts > 0 and is_ready { return ["Topping up", "Matching"] }
  if watts > 0 { return ["Fast charge", "Slow charge"] }
  if is_ready { return ["Ready"] }
  if pack.temperature >= 40_000 { return ["Cooling"] }
  if pack.wear >= 54_000_000 { ["Queued", "Resting"] } else { ["Queued"] }
}

test "each slot's label, lock and watts are true of its pack, in a heatwave with a recall and a fault" {
  set_time_limit(120s)
  tab = open_paused()
  var city = expected_city(0)
  for control in ["Heatwave", "+1 hour", "Recall batch C"] { tab.click(control) }
  Command.set_weather(:heatwave).apply(edit city)
  city.run(60)
  Command.set_recalled(:c, true).apply(edit city)
  tab.click(css(".slots > :first-child .slot"))
  tab.click("Make it overheat")
  Command.overheat(number_in(text_of(tab, ".pack-card h2")) - 1).apply(edit city)

  var next = copy city, seen = Set<Text>()
  next.step()
  for site in Site.all {
    tab.click(role(:button, site.title))
    (labels, notes) = (tab.texts(css(".slot .duty")), tab.texts(css(".slot .watts")))
    for number in 0..12 {
      id = city.fleet.at(:slot(site.cabinet(), number)) else never
      pack = city.fleet.packs[id]
      gained = next.fleet.packs[id].charge - pack.charge
      expect labels_for(pack, gained).has(labels[number])
      expect if gained > 0 {
        notes[number] == "{gained} W"
      } else {
        not notes[number].ends_with(" W")
      }

      slot = ".slots > :nth-child({number + 1})"
      expect (tab.count(css("{slot} .watts svg")) == 1)
        == (pack.is_recalled or pack.temperature >= 52_000)
      expect (tab.count(css("{slot} .warm")) == 1) == (pack.temperature >= 40_000)
      seen.add(labels[number])
    }
  }

  for label in ["Recalled", "Overheated", "Cooling", "Ready", "Queued", "Fast charge"] {
    expect seen.has(label)
  }
}

test "the arrows go round the cabinets in both directions" {
  tab = open_paused()
  tab.click("Previous cabinet")
  tab.click("Previous cabinet")
  expect text_of(tab, ".cabinet h2") == "Huanglong"
  tab.click("Next cabinet")
  expect text_of(tab, ".cabinet h2") == "Wulin Square"
}

test "a lower limit is concentrated, and the slots' watts add up to the draw" {
  tab = open_paused()
  tab.click("+1 hour")
  expect text_of(tab, ".power label") == "Power limit"
  tab.type("Power limit", "1500")
  expect text_of(tab, ".draw") == "Drawing 1.5 kW of 1.5 kW"
  watts = numbers_of(tab, ".charging .watts")
  expect watts.sum() == 1500 and watts.size <= 3
  expect bar_percent(tab, ".share:first-child") == watts[0] * 100 / 4200
  expect bar_percent(tab, ".withheld") == 64
}

test "a cut stops this cabinet's charging alone, and its limit is back afterward" {
  tab = open_paused()
  tab.type("Power limit", "3000")
  tab.click("Cut power")
  expect text_of(tab, ".draw") == "Cut off" and tab.is_disabled("Power limit")
  expect tab.count(css(".charging")) == 0 and tab.count(css(".no-power")) == 1

  tab.click("Next cabinet")
  expect tab.count(css(".charging")) > 0 and tab.value("Power limit") == "4200"
  tab.click("Previous cabinet")
  skip_to(tab, "19:30")
  expect numbers_of(tab, ".demand dd")[0] <= 1 and tab.count(css(".history .refusal")) == 0

  tab.click("Restore power")
  expect text_of(tab, ".draw") == "Drawing 3.0 kW of 3.0 kW"
}

test "a cabinet whose limit is zero has no power, but isn't cut" {
  tab = open_paused()
  tab.type("Power limit", "0")
  expect text_of(tab, ".draw") == "Drawing 0.0 kW of 0.0 kW" and tab.is_enabled("Cut power")
  expect text_of(tab, ".marker[aria-label='Hubin Road'] .no-power") == "No power"
  expect text_of(tab, ".grid-state") == "All 8 connected" and tab.is_disabled("Restore all")
}

test "a cabinet's history says when a van took a worn pack away, or brought one" {
  tab = open_paused()
  for (title, time, story) in [
    ("Huanglong", "15:55", "Van 1 took a worn pack off to a quieter cabinet"),
    ("East Station", "15:05", "Van 1 brought a worn pack here for lighter work"),
  ] {
    open_cabinet(tab, title)
    expect tab.texts(css(".history li > *")).chunks(2).any(event => event == [time, story])
  }
}

test "riders are sent on from a cabinet that's cut, or whose limit is zero" {
  set_time_limit(120s)
  tab = open_paused()
  if each(true, false) { tab.click("Cut power") } else { tab.type("Power limit", "0") }
  while not text_of(tab, ".history").contains("sent on") { tab.click("+1 min") }
  expect latest_event(tab) == ["17:44", "Yang Hao was sent on to Wulin Square"]
  skip_to(tab, "23:30")
  expect planned_figures(tab) is Figures { swaps: 375, turned_away: 49, .. }
  expect ordinary_figures(tab) is Figures { swaps: 352, turned_away: 107, .. }
}

test "in a blackout there's nowhere better to go, so a cabinet's history has riders turned away" {
  tab = open_paused()
  tab.click("Cut all")
  skip_to(tab, "19:30")
  expect tab.count(css(".history .refusal")) > 0
}

test "riders are sent on from a cabinet that two recalls have emptied, though it has power" {
  set_time_limit(120s)
  tab = open_paused()
  for (time, letter) in [("21:30", "C"), ("03:30", "E")] {
    skip_to(tab, time)
    tab.click("Recall batch {letter}")
  }

  skip_to(tab, "05:14")
  expect tab.texts(css(".history li > *"))[..4] == [
    "05:13",
    "Van 1 collected 5 recalled packs",
    "05:13",
    "Ma Fang was sent on to Hefang Street",
  ]
  skip_to(tab, "06:42")
  expect latest_event(tab) == ["06:41", "Chen Bo was sent on to Hefang Street"]
  skip_to(tab, "16:30")
  expect tab.texts(css(".slot .duty")) == List.filled(12, "Empty")
  expect tab.count(css(".history .refusal")) == 0
    and text_of(tab, ".grid-state") == "All 8 connected"
}

test "a rider who needs two is sent on from a full cabinet where all but one pack is recalled" {
  tab = open_paused()
  for letter in ["A", "B", "C"] { tab.click("Recall batch {letter}") }
  open_cabinet(tab, "Binjiang")
  skip_to(tab, "16:59")
  expect tab.count(css(".slot.duty-recalled")) == 11 and duty_of(tab, "P-216") != "Recalled"
  skip_to(tab, "17:00")
  expect latest_event(tab) == ["16:59", "Xu Wei was sent on to Hefang Street"]
}

fn duty_of(tab: BrowserTab, serial: Str) -> Text {
  slot = tab.texts(css(".slot .serial")).find(serial) else panic("the pack isn't in this cabinet")
  tab.texts(css(".slot .duty"))[slot]
}

test "three hours into a blackout, a worn pack is queued and none is resting" {
  tab = open_paused()
  tab.click("Cut all")
  skip_to(tab, "19:30")
  tab.click(role(:button, "Gongchen Bridge"))
  expect numbers_of(tab, ".demand dd") is [0, _, 3]
  expect duty_of(tab, "P-164") == "Queued"
  expect tab.count(css(".marker .duty-resting")) == 0
}

test "a cabinet that the rush has emptied queues its worn packs, even at full power" {
  tab = open_paused()
  skip_to(tab, "20:30")
  tab.click(role(:button, "Wulin Square"))
  expect numbers_of(tab, ".demand dd") is [0, _, 1]
  for serial in ["P-073", "P-127", "P-145"] { expect duty_of(tab, serial) == "Queued" }
  expect text_of(tab, ".draw") == "Drawing 4.2 kW of 4.2 kW"

  // Worn packs get their rest once the city has caught up.
  skip_to(tab, "23:30")
  expect tab.count(css(".marker .duty-resting")) > 0
}

test "a cabinet that has had a trickle of power all evening rests nothing" {
  tab = open_paused()
  tab.click(role(:button, "Binjiang"))
  tab.type("Power limit", "300")
  skip_to(tab, "22:30")
  expect tab.texts(css(".slot .watts")).count(note => note == "worn") >= 5
  expect tab.count(css(".slot.duty-resting")) == 0
}

test "the panel counts one pack or rider in the singular, and any other number in the plural" {
  tab = open_paused()
  skip_to(tab, "20:30")
  city = expected_city(240)
  expect city.waiting_at(:wulin) == 1 and Site.all.any(site => city.ready_at(site).size == 1)
  for site in Site.all {
    tab.click(role(:button, site.title))
    figures = tab.texts(css(".demand :is(dd, dt)")).chunks(2).map(parts => parts.join(" "))
    expect figures[0] == "{city.ready_at(site).size.with_noun("pack")} ready"
    expect figures[2] == "{city.waiting_at(site).with_noun("rider")} waiting"
  }
}

test "a slot's tip changes with its duty, while the pointer rests on it" {
  tab = open_paused()
  tab.set_frame_rate(4)
  tab.click("Play")
  tab.hover(css(".slots > :nth-child(2) .duty"))
  wait(1s)
  expect duty_of(tab, "P-150") == "Fast charge" and tab.count(css(".floating-panel")) == 1
  wait(4s)
  expect duty_of(tab, "P-150") == "Ready"
  expect text_of(tab, ".floating-panel") == "It can be handed out."
}

test "on a small phone, a pack's number doesn't run into its watts" {
  tab = open_paused()
  tab.resize(360, 800)
  slot = ".slots > :nth-child(2)"
  expect tab.texts(css("{slot} :is(.serial, .watts)")) == ["P-150", "1200 W"]
  expect not tab.bounding_box(css("{slot} .serial"))
    .overlaps(tab.bounding_box(css("{slot} .watts")))
}

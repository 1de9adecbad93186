import test_tabs { BrowserTab, css }
import ../helpers {
  Figures, expect_fit_at_every_width, expected_city, latest_event, numbers_of, open_cabinet,
  open_paused, ordinary_figures, planned_figures, skip_to, start_over, text_of,
}

with test_tabs

test "the minimum charge decides at once which packs are ready" {
  tab = open_paused()
  tab.click("+1 hour")
  charges = numbers_of(tab, ".slot .percent")
  for minimum in [50, 100, 85] {
    tab.type("Minimum charge", "{minimum}")
    expect numbers_of(tab, ".demand dd")[0] == charges.count(percent => percent >= minimum)
  }
}

test "each slider keeps what the other was set to" {
  tab = open_paused()
  tab.type("Minimum charge", "60")
  tab.type("Gap within a pair", "2")
  tab.type("Minimum charge", "65")
  expect tab.texts(css(".setting strong")) == ["65%", "2%"]
}

test "each slider reaches both of its ends" {
  tab = open_paused()
  for (minimum, gap) in [(50, 15), (100, 1)] {
    tab.type("Minimum charge", "{minimum}")
    tab.type("Gap within a pair", "{gap}")
    expect numbers_of(tab, ".setting strong") == [minimum, gap]
  }
}

test "the whole grid can be cut, and restored one cabinet at a time or all together" {
  tab = open_paused()
  expect text_of(tab, ".grid-state") == "All 8 connected" and tab.is_disabled("Restore all")
  tab.click("Cut all")
  expect tab.count(css(".no-power")) == 8 and tab.is_disabled("Cut all")
  tab.click("Restore power")
  expect text_of(tab, ".grid-state") == "7 of 8 cut off"
  tab.click("Restore all")
  expect tab.count(css(".no-power")) == 0
}

test "a heatwave warms the air, and leaves more packs cooling" {
  tab = open_paused()
  tab.click("Heatwave")
  expect text_of(tab, ".conditions") == "Day 1 · 37 °C"
  tab.click("+1 hour")
  in_summer = expected_city(60).fleet
  var warm = 0
  for id, pack in in_summer.packs {
    if in_summer.place(id) is :slot(_, _) and pack.temperature >= 40_000 { warm += 1 }
  }

  expect tab.count(css(".segment.duty-cooling")) > warm
}

test "a mild evening ends with 22 turned away" {
  tab = open_paused()
  tab.click("Mild")
  expect text_of(tab, ".conditions") == "Day 1 · 23 °C"
  skip_to(tab, "23:30")
  expect planned_figures(tab)
    == Figures { ready: 41, swaps: 375, turned_away: 22, worn_percent: 12 }
  expect ordinary_figures(tab)
    == Figures { ready: 42, swaps: 356, turned_away: 85, worn_percent: 25 }
}

test "an evening in a heatwave ends with 33 turned away" {
  tab = open_paused()
  tab.click("Heatwave")
  skip_to(tab, "23:30")
  expect planned_figures(tab)
    == Figures { ready: 35, swaps: 372, turned_away: 33, worn_percent: 12 }
  expect ordinary_figures(tab)
    == Figures { ready: 32, swaps: 357, turned_away: 90, worn_percent: 25 }
}

test "an evening with a minimum of 60% and a gap of 1% ends with 7 turned away" {
  tab = open_paused()
  tab.type("Minimum charge", "60")
  tab.type("Gap within a pair", "1")
  skip_to(tab, "23:30")
  expect planned_figures(tab) == Figures { ready: 59, swaps: 405, turned_away: 7, worn_percent: 11 }
  expect ordinary_figures(tab)
    == Figures { ready: 79, swaps: 368, turned_away: 36, worn_percent: 25 }
}

const zhao_yan_resorts = "Zhao Yan took P-041 at 68% as a last resort"

fn open_at_qianjiang(time: Str) -> BrowserTab {
  tab = open_paused()
  open_cabinet(tab, "Qianjiang CBD")
  skip_to(tab, time)
  tab
}

test "Last resort is off when the page opens and after starting over" {
  set_time_limit(120s)
  tab = open_paused()
  expect not tab.is_checked("Last resort")
  expect tab.is_visible("A rider who's about to give up takes the fullest there is, from 50%.")
  tab.click("Last resort")
  expect tab.is_checked("Last resort")
  start_over(tab)
  expect not tab.is_checked("Last resort")
  skip_to(tab, "23:30")
  expect planned_figures(tab) is Figures { swaps: 375, turned_away: 25, .. }
  expect ordinary_figures(tab) is Figures { swaps: 358, turned_away: 84, .. }
}

test "Last resort and the sliders keep what the others were set to" {
  tab = open_paused()
  tab.type("Minimum charge", "60")
  tab.click("Last resort")
  tab.type("Gap within a pair", "2")
  expect tab.texts(css(".setting strong")) == ["60%", "2%"] and tab.is_checked("Last resort")
  tab.type("Minimum charge", "65")
  expect tab.is_checked("Last resort")
}

test "with Last resort left off, Zhao Yan is turned away" {
  tab = open_at_qianjiang("18:13")
  expect latest_event(tab) == ["18:12", "Zhao Yan found nothing ready, and kept the old pack"]
  skip_to(tab, "18:29")
  expect planned_figures(tab) is Figures { swaps: 258, turned_away: 6, .. }
  expect ordinary_figures(tab) is Figures { swaps: 245, turned_away: 12, .. }
}

test "Last resort applies at once to a rider who's already waiting" {
  tab = open_at_qianjiang("18:12")
  tab.click("Last resort")
  skip_to(tab, "18:13")
  expect latest_event(tab) == ["18:12", zhao_yan_resorts]
}

test "through the rush, riders whose time is up take the fullest from 50%, in both cities" {
  set_time_limit(120s)
  tab = open_at_qianjiang("18:00")
  tab.click("Last resort")
  skip_to(tab, "18:12")
  expect planned_figures(tab) is Figures { swaps: 242, turned_away: 1, .. }
  expect not tab.has_text(css(".history"), "Zhao Yan")
  waiting = numbers_of(tab, ".demand dd")[2]
  skip_to(tab, "18:13")
  expect planned_figures(tab) is Figures { swaps: 243, turned_away: 1, .. }
  expect latest_event(tab) == ["18:12", zhao_yan_resorts]
  expect numbers_of(tab, ".demand dd")[2] == waiting - 1
  skip_to(tab, "18:29")
  expect planned_figures(tab) is Figures { swaps: 260, turned_away: 1, .. }
  expect ordinary_figures(tab) is Figures { swaps: 247, turned_away: 10, .. }

  skip_to(tab, "18:48")
  expect latest_event(tab)
    == ["18:47", "Ma Fang took P-084 at 61% and P-228 at 56% as a last resort"]
  expect planned_figures(tab) is Figures { swaps: 277, turned_away: 1, .. }

  open_cabinet(tab, "Hefang Street")
  skip_to(tab, "18:59")
  expect tab.texts(css(".history li > *"))[..4] == [
    "18:58",
    "Zhao Lei found nothing ready, and kept the old pack",
    "18:58",
    "Wang Tao took P-089 at 64% as a last resort",
  ]
  skip_to(tab, "19:45")
  expect planned_figures(tab) is Figures { swaps: 310, turned_away: 5, .. }

  tab.click("Last resort")
  skip_to(tab, "19:55")
  tab.click("Last resort")
  open_cabinet(tab, "Hubin Road")
  skip_to(tab, "21:04")
  expect latest_event(tab) == ["21:03", "Chen Jing took P-060 at 50% as a last resort"]
  skip_to(tab, "21:14")
  expect latest_event(tab) == ["21:13", "Huang Bo found no matched pair, and kept the old one"]
  expect planned_figures(tab) is Figures { swaps: 351, turned_away: 10, .. }
}

test "a rider keeps a sound pair that's fuller than the last resort, and swaps elsewhere" {
  set_time_limit(120s)
  tab = open_at_qianjiang("16:30")
  for control in ["Last resort", "Recall batch D"] { tab.click(control) }
  skip_to(tab, "17:00")
  tab.click("Lift the recall of batch D")
  skip_to(tab, "17:16")
  expect latest_event(tab) == ["17:15", "Xu Jing found no matched pair, and kept the old one"]
  expect planned_figures(tab) is Figures { swaps: 222, turned_away: 1, .. }

  open_cabinet(tab, "East Station")
  skip_to(tab, "17:24")
  expect latest_event(tab) is ["17:23", story]
    and story.starts_with("Xu Jing took ")
    and story.split_text(" at 86%").list().size == 3
}

test "a rider keeps a sound pack that's fuller than the last resort" {
  set_time_limit(120s)
  tab = open_paused()
  tab.type("Minimum charge", "95")
  for control in ["Last resort", "Recall batch D", "Recall batch E"] { tab.click(control) }
  skip_to(tab, "17:30")
  for letter in ["D", "E"] { tab.click("Lift the recall of batch {letter}") }
  open_cabinet(tab, "Gongchen Bridge")
  skip_to(tab, "17:37")
  expect latest_event(tab) == ["17:36", "Sun Min found nothing ready, and kept the old pack"]
}

test "a rider takes a last resort with less charge, to be rid of a recalled pack" {
  set_time_limit(120s)
  tab = open_at_qianjiang("16:30")
  for control in ["Last resort", "Recall batch C"] { tab.click(control) }
  skip_to(tab, "17:16")
  expect latest_event(tab)
    == ["17:15", "Xu Jing took P-146 at 77% and P-078 at 73% as a last resort"]
}

test "Last resort works by keyboard, and the shortcuts still work while it has the focus" {
  tab = open_paused()
  tab.focus("Gap within a pair")
  for key in ["tab", "space", "m"] { tab.press(key) }
  expect tab.is_focused("Last resort") and tab.is_checked("Last resort")
  expect text_of(tab, ".time") == "16:31"
  tab.press("space")
  expect not tab.is_checked("Last resort")
}

// The settings end just above this, and leave the batches only 3 pixels to spare once one is
// recalled.
const lowest_top_of_batches = 555.5

test "all six batches are on the opening screen at 1440 by 900" {
  set_time_limit(120s)
  tab = open_paused()
  tab.resize(1440, 900)
  expect tab.bounding_boxes(css(".batch")).count(row => row.y + row.height <= 900.0) == 6
  expect tab.bounding_box(css("[aria-label=Batches]")).y <= lowest_top_of_batches
}

test "Last resort and its longest event fit at any width" {
  set_time_limit(120s)
  tab = open_at_qianjiang("18:00")
  tab.click("Last resort")
  skip_to(tab, "18:48")
  expect_fit_at_every_width(tab, [".setting", ".history li"], ".setting > *, .history li > *")
}

import test_tabs { BrowserTab, css, wait }
import ../helpers { open_paused, skip_to, text_of }

with test_tabs

test "the keys do what the guide says, but not while someone is searching" {
  tab = open_paused()
  for key in ["h", "m", "n", "c"] { tab.press(key) }
  expect text_of(tab, ".time") == "17:31"
  expect text_of(tab, ".cabinet h2") == "Hefang Street" and text_of(tab, ".draw") == "Cut off"

  tab.click("All packs")
  tab.press_in(css(".packs input[type=search]"), "h")
  expect text_of(tab, ".time") == "17:31"
}

test "the letter keys do nothing while one of the table's lists is open, and work once it's closed" {
  set_time_limit(120s)
  tab = open_paused()
  tab.click("All packs")
  tab.click(each("Filter by Batch", "Filter by State", "Columns"))
  for key in ["c", "h", "m", "n", "p"] { tab.press(key) }
  expect text_of(tab, ".grid-state") == "All 8 connected" and text_of(tab, ".time") == "16:30"
  expect tab.is_visible("Play") and text_of(tab, ".cabinet h2") == "Hubin Road"

  for key in ["escape", "c"] { tab.press(key) }
  expect text_of(tab, ".cabinet h2") == "Hubin Road" and text_of(tab, ".draw") == "Cut off"
}

// All that a key can change.
fn state_of(tab: BrowserTab) -> List<Text> {
  tab.texts(css(".play, .clock, .cabinet h2, .grid-state"))
}

fn working_keys(tab: BrowserTab) -> List<Text> {
  var working = List<Text>()
  for command in commands {
    before = state_of(tab)
    tab.press(command.keys)
    if state_of(tab) != before { working.push(command.keys) }
  }

  working
}

// A list stays open when Tab takes the focus out of it.
test "no key acts while any list or dialog is open, wherever the focus is" {
  set_time_limit(120s)
  tab = open_paused()
  view = each("Map", "All packs", "Wear")
  tab.click(view)
  var openers: List<Text> = if view == "Map" { ["How it works", "Start over"] } else { [] }
  for label in tab.texts(css("[popovertarget]")) {
    openers.push(css("[popovertarget]", text: label))
  }

  expect view != "All packs" or openers.size == 3

  for opener in openers {
    tab.click(opener)
    for move in ["shift+tab"] + List.filled(10, "tab") {
      expect (opener, working_keys(tab)) == (opener, [])
      tab.press(move)
    }

    tab.press("escape")
  }

  expect working_keys(tab).size == commands.size
}

test "every key works again, however a list is closed" {
  set_time_limit(120s)
  tab = open_paused()
  for control in ["All packs", "Filter by Batch"] { tab.click(control) }
  match each(0..3) {
    0 => tab.click("Filter by Batch")
    1 => tab.click(css("h1"))
    else => {
      tab.focus("Wear")
      tab.press("enter")
    }
  }

  expect working_keys(tab).size == commands.size
}

test "a tip or a toast doesn't stop the keys" {
  set_time_limit(120s)
  tab = open_paused()
  tab.click("Recall batch C")
  skip_to(tab, "19:30")
  tab.hover("Start over")
  wait(1s)
  expect tab.count(css(".toast")) == 1 and text_of(tab, ".floating-panel") == "Start over"
  expect working_keys(tab).size == commands.size
}

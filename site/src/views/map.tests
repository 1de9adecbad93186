import test_tabs { BoundingBox, BrowserTab, css, role }
import ../city/sites { Site }
import ../helpers { expected_city, numbers_of, open_paused, skip_to, text_of }
import ../rules/pack { Batch }
import ./words

with test_tabs

fn box_of(tab: BrowserTab, site: Site, part: Str) -> BoundingBox {
  tab.bounding_box(css(".marker[aria-label='{site.title}'] {part}"))
}

test "three hours into a blackout, no queue covers its neighbor's labels" {
  set_time_limit(120s)
  tab = open_paused()
  tab.resize(each(1440, 390), 900)
  tab.click("Cut all")
  skip_to(tab, "19:30")
  for (site, queue) in [(Site.hubin, 4), (:hefang, 3), (:binjiang, 2)] {
    expect text_of(tab, ".marker[aria-label='{site.title}'] .queue") == "{queue} waiting"
  }

  expect tab.texts(css(".site-name")) == Site.all.map(site => copy site.title)
  expect tab.texts(css(".no-power")) == List.filled(8, "No power")
  for queue in tab.bounding_boxes(css(".queue")) {
    for site in Site.all {
      expect not queue.overlaps(box_of(tab, site, ".site-name"))
      expect not queue.overlaps(box_of(tab, site, ".no-power"))
    }
  }
}

test "no van covers a name on the opening screen" {
  tab = open_paused()
  tab.resize(1440, 900)
  names = tab.bounding_boxes(css(".site-name"))
  for van in tab.bounding_boxes(css(".van")) { expect not names.any(name => name.overlaps(van)) }
}

fn is_inside(inner: BoundingBox, outer: BoundingBox) -> Bool {
  outer.x <= inner.x
    and inner.x + inner.width <= outer.x + outer.width
    and outer.y <= inner.y
    and inner.y + inner.height <= outer.y + outer.height
}

// How far a box is from the edge of a circle. It's negative if they overlap.
fn gap(box: BoundingBox, circle: BoundingBox) -> F64 {
  radius = circle.width / 2.0
  (x, y) = (circle.x + radius, circle.y + radius)
  (x - x.clamp(box.x, box.x + box.width)).hypot(y - y.clamp(box.y, box.y + box.height)) - radius
}

// Each label is large enough to read, is all on the map and clear of everything else, and is at
// least twice as far from any other cabinet as from its own.
fn expect_plain_labels(tab: BrowserTab) {
  map = tab.bounding_box(css(".map"))
  hubs = tab.bounding_boxes(css(".hub"))
  var taken = ["Zoom in", "Zoom out", "Show all"].map(name => tab.bounding_box(role(:button, name)))
  for site in Site.all {
    for label in tab.bounding_boxes(
      css(".marker[aria-label='{site.title}'] :is(.site-name, .no-power, .queue)")
    ) {
      expect label.height >= 8.0 and is_inside(label, map)
      expect not taken.any(other => other.overlaps(label))
      taken.push(label)

      own_gap = gap(label, hubs[site.cabinet()])
      expect own_gap >= 0.0
      for other in Site.all {
        expect other == site or gap(label, hubs[other.cabinet()]) >= 2.0 * own_gap
      }
    }

    expect is_inside(box_of(tab, site, ".count"), hubs[site.cabinet()])
  }
}

test "every label is clear and plainly its own cabinet's, even if all are cut and have queues" {
  set_time_limit(120s)
  tab = open_paused()
  tab.resize(each(1440, 390), 900)
  expect_plain_labels(tab)

  // With every batch recalled, riders queue at all eight, and some queues take two digits.
  for batch in Batch.all { tab.click("Recall batch {batch.letter}") }
  tab.click("+1 hour")
  expect tab.count(css(".queue")) == 8 and tab.count(css(".no-power")) == 0
  expect_plain_labels(tab)

  tab.click("Cut all")
  skip_to(tab, "19:30")
  expect tab.count(css(".queue")) == 8 and tab.count(css(".no-power")) == 8
  expect numbers_of(tab, ".queue").any(riders => riders >= 10)
  expect_plain_labels(tab)
}

test "whatever moves on the map passes under the cabinets" {
  tab = open_paused()
  tab.click(css(".slots > :first-child .slot"))

  // The last layer is drawn on top, and it holds the cabinets and nothing else.
  expect tab.count(css(".map > :last-child > .marker")) == 8
  expect tab.count(css(".map > :last-child > :not(.marker)")) == 0
  expect tab.count(css(".map > :not(:last-child) :is(.rider, .van, .beacon)")) == 120 + 2 + 1
}

test "a followed pack can still be found while its rider waits under a cabinet" {
  set_time_limit(120s)
  city = expected_city(240)
  rider = city.riders.first_where(rider => rider.errand is :waiting(:wulin, _)) else never
  serial = words.serial(city.fleet.packs_on(rider.id)[0])
  tab = open_paused()
  tab.resize(each(1440, 390), 900)

  // A rider is drawn a minute behind.
  skip_to(tab, "20:31")
  tab.click("All packs")
  tab.type(css(".packs input[type=search]"), serial)
  tab.click(role(:button, serial))
  expect text_of(tab, ".place").ends_with("scooter")
  tab.click("Map")
  hub = box_of(tab, :wulin, ".hub")
  expect is_inside(hub, tab.bounding_box(css(".beacon circle")))
  expect gap(tab.bounding_box(css(".beacon text")), hub) > 0.0
}

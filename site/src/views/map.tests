import test_tabs { BoundingBox, BrowserTab, css }
import ../city/sites { Site }
import ../helpers { open_paused, text_of }

with test_tabs

fn box_of(tab: BrowserTab, site: Site, part: Str) -> BoundingBox {
  tab.bounding_box(css(".marker[aria-label='{site.title}'] {part}"))
}

test "three hours into a blackout, no queue covers its neighbor's labels" {
  set_time_limit(120s)
  tab = open_paused()
  tab.resize(each(1440, 390), 900)
  tab.click("Cut all")
  for _ in 0..3 { tab.click("+1 hour") }
  for (site, queue) in [(Site.hubin, 5), (:hefang, 3), (:binjiang, 2)] {
    expect text_of(tab, ".marker[aria-label='{site.title}'] .queue") == "{queue} waiting"
  }

  expect tab.texts(css(".site-name")) == Site.all.map(site => copy site.title)
  expect tab.texts(css(".no-power")) == List.filled(8, "No power")
  for queue in tab.bounding_boxes(css(".queue")) {
    for site in Site.all {
      expect not queue.overlaps(box_of(tab, site, ".site-name"))
      expect not queue.overlaps(box_of(tab, site, ".no-power"))
    }
  }
}

test "no van covers a name on the opening screen" {
  tab = open_paused()
  tab.resize(1440, 900)

  // What comes later in the page is drawn on top.
  on_top = css("[aria-label=Cabinets] ~ * .van")
  if tab.count(on_top) > 0 {
    expect not tab.bounding_boxes(on_top)
      .any(van => van.overlaps(box_of(tab, :qianjiang, ".site-name")))
  }
}

// The controls fit their panels.
import test_tabs { BrowserTab, css }
import ../helpers { open_on_phone }

with test_tabs

// Each of these is within the panel's sides, and has room for its words.
fn expect_to_fit(tab: BrowserTab, panel: Str, controls: Str) {
  selector = css("{panel} :is({controls})")
  around = tab.bounding_box(css(panel))
  expect tab.bounding_boxes(selector)
      .filter(box => box.x < around.x or box.x + box.width > around.x + around.width)
    == []
  expect not tab.overflows_horizontally(selector) and not tab.overflows_horizontally(css("html"))
}

test "beside a log on a phone, the six events' buttons fit their panel" {
  (width, height) = each((667, 375), (568, 320), (740, 360))
  tab = open_on_phone(width, height, "/?chapter=wall&cliff=7")
  tab.tap("Log of Shaft")
  tab.tap("2. Explain")
  expect tab.count(css(".palette-of-events button")) == 6
  expect_to_fit(tab, ".panel", ".palette-of-events button")
}

// The controls fit their panels.
import test_tabs { BrowserTab, css }
import ../helpers { Panel, add, drill_at, go_to, open_on_phone }

with test_tabs

// Each of these is within the panel's sides, and has room for its words.
fn expect_to_fit(tab: BrowserTab, panel: Str, parts: Str) {
  selector = css("{panel} :is({parts})")
  around = tab.bounding_box(css(panel))
  expect tab.bounding_boxes(selector)
      .filter(box => box.x < around.x or box.x + box.width > around.x + around.width)
    == []
  expect not tab.overflows_horizontally(selector) and not tab.overflows_horizontally(css("html"))
}

test "beside a log on a phone, the six events' buttons fit their panel" {
  (width, height) = each((667, 375), (568, 320), (740, 360))
  tab = open_on_phone(width, height, "/?chapter=wall&cliff=7")
  tab.tap("Log of Shaft")
  tab.tap("2. Explain")
  expect tab.count(css(".palette-of-events button")) == 6
  expect_to_fit(tab, ".panel", ".palette-of-events button")
}

// Panels are narrowest on phones, either way round, and on each side of a change of layout.
const tight_windows: List<(Int, Int)> = [
  (320, 320), (320, 568), (344, 740), (360, 640), (412, 780), (400, 320), (479, 320), (480, 320),
  (568, 320), (640, 360), (667, 375), (740, 360), (780, 360), (844, 390), (860, 861), (861, 599),
  (861, 600), (932, 430), (1200, 600),
]

const controls = "a, button, input, select"

fn expect_all_to_fit(tab: BrowserTab) {
  for (width, height) in tight_windows {
    tab.resize(width, height)
    for panel in [".masthead", "aside", ".panel", ".tray"] { expect_to_fit(tab, panel, controls) }

    if tab.count(css(".log")) == 1 { expect_to_fit(tab, ".log", controls) }
    expect_to_fit(tab, ".plate", ".caption")

    // Nor does a row of controls spill into its panel's margin.
    expect not tab.overflows_horizontally(css(".panel, .panel > *, .step, .pages, .core"))
  }
}

test "every control fits its panel, in any window and at every stage, with a log open or not" {
  set_time_limit(120s)
  tab = open_on_phone(360, 640, "/?chapter=dike&cliff=1")
  drill_at(tab, 270)
  for kind in ["Erosion", "Fold", "Fault"] { add(tab, kind) }
  if each(false, true) {
    tab.click("Log of Core A")
    tab.type("Tie to", "Shaft")
  }

  go_to(tab, each(Panel.all))
  expect_all_to_fit(tab)
}

test "on a phone, every control of the help and the chapters' menu fits its panel" {
  set_time_limit(120s)
  (opener, panel) = each(("How to play", "dialog"), ("Chapters", "[role=menu]"))
  (width, height) = each((320, 568), (480, 320))
  tab = open_on_phone(width, height)
  tab.tap(opener)
  expect_to_fit(tab, panel, controls)
  box = tab.bounding_box(css(panel))
  expect box.x >= 0.0
    and box.x + box.width <= F64(width)
    and not tab.overflows_horizontally(css(panel))
}

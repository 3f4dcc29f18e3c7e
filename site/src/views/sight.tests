// The verdict and the focus are in the window, and aren't behind the cliff.
import test_tabs { BrowserTab, css, wait }
import ../helpers { drill_at, open, open_on_phone, set_meters }

with test_tabs

// A browser scrolls by whole pixels, so these allow a part of one.
fn is_in_window(tab: BrowserTab, height: Int, selector: Str) -> Bool {
  tab.bounding_boxes(css(selector))
    .all(box => box.y > -1.0 and box.y + box.height < F64(height + 1))
}

fn is_in_sight(tab: BrowserTab, height: Int, selector: Str) -> Bool {
  cliff = tab.bounding_box(css(".plate"))
  is_in_window(tab, height, selector)
    and not tab.bounding_boxes(css(selector)).any(box => box.overlaps(cliff))
}

// Scrolls as far down as still shows this control below the cliff.
fn scroll_up_to_cliff(tab: BrowserTab, target: Str) {
  tab.scroll_by(css("canvas"), 0.0, 5000.0)
  cliff = tab.bounding_box(css(".plate"))
  hidden = cliff.y + cliff.height - tab.bounding_box(target).y
  if hidden > 0.0 { tab.scroll_by(css("canvas"), 0.0, -hidden.ceil()) }
}

test "on a phone, the verdict and the stars come up below the cliff" {
  set_time_limit(120s)
  (width, height, holes) = each((360, 640, 1), (375, 553, 3), (390, 664, 3))
  tab = open_on_phone(width, height, "/?chapter=wall&cliff=3")
  tab.tap("Drill here")
  wait(2s)
  for x in [120, 220][..holes - 1] { drill_at(tab, x) }
  tab.tap("Explain the cores")
  tab.tap("Add Fault")
  tab.type("Lean", "240")
  set_meters(tab, "Slip", -44)
  tab.tap("Plan the tunnel")
  if each(false, true) { scroll_up_to_cliff(tab, "Dig the final tunnel") }
  tab.tap("Dig the final tunnel")
  tab.tap("Dig")
  wait(5s)
  expect tab.is_visible("Gold, just where you said!") and tab.count(css(".stars .earned")) == 3
  expect is_in_sight(tab, height, ".outcome, .stars li") and is_in_window(tab, height, ".plate")
}

test "in a tall, narrow window, Shift+Tab doesn't take the focus behind the cliff" {
  tab = open("/?chapter=wall&cliff=3")
  tab.resize(683, 768)
  tab.focus(css("canvas"))
  for (key, goal) in [("tab", "Log of Wall"), ("shift+tab", "1. Drill")] {
    while not tab.is_focused(goal) {
      tab.press(key)
      expect is_in_sight(tab, 768, ":focus")
    }
  }
}

// The verdict and the focus are in the window, and aren't behind the cliff.
import test_tabs { BrowserTab, css, wait }
import ../helpers {
  Panel, add, add_fault, dig, drill_at, go_to, open, open_on_phone, set_meters, start_digging,
  usual_wall,
}

with test_tabs

// A browser scrolls by whole pixels, so these allow a part of one.
fn is_in_window(tab: BrowserTab, height: Int, selector: Str) -> Bool {
  tab.bounding_boxes(css(selector))
    .all(box => box.y > -1.0 and box.y + box.height < F64(height + 1))
}

fn is_in_sight(tab: BrowserTab, height: Int, selector: Str) -> Bool {
  cliff = tab.bounding_box(css(".plate"))
  is_in_window(tab, height, selector)
    and not tab.bounding_boxes(css(selector)).any(box => box.overlaps(cliff))
}

// Scrolls as far down as still shows this control below the cliff.
fn scroll_up_to_cliff(tab: BrowserTab, target: Str) {
  tab.scroll_by(css("canvas"), 0.0, 5000.0)
  cliff = tab.bounding_box(css(".plate"))
  hidden = cliff.y + cliff.height - tab.bounding_box(target).y
  if hidden > 0.0 { tab.scroll_by(css("canvas"), 0.0, -hidden.ceil()) }
}

test "on a phone, the verdict and the stars come up below the cliff" {
  set_time_limit(120s)
  (width, height, holes) = each((360, 640, 1), (375, 553, 3), (390, 664, 3))
  tab = open_on_phone(width, height, usual_wall)
  tab.tap("Drill here")
  wait(2s)
  for x in [120, 220][..holes - 1] { drill_at(tab, x) }
  tab.tap("Explain the cores")
  tab.tap("Add Fault")
  tab.type("Lean", "240")
  set_meters(tab, "Slip", -44)
  tab.tap("Plan the tunnel")
  wait(1s)
  if each(false, true) { scroll_up_to_cliff(tab, "Dig the final tunnel") }
  tab.tap("Dig the final tunnel")
  tab.tap("Dig")
  wait(5s)
  expect tab.is_visible("Gold, just where you said!") and tab.count(css(".stars .earned")) == 3
  expect is_in_sight(tab, height, ".outcome, .stars li") and is_in_window(tab, height, ".plate")
}

test "in a tall, narrow window, Shift+Tab doesn't take the focus behind the cliff" {
  tab = open(usual_wall)
  tab.resize(683, 768)
  tab.focus(css("canvas"))
  for (key, goal) in [("tab", "Log of Wall"), ("shift+tab", "1. Drill")] {
    while not tab.is_focused(goal) {
      tab.press(key)
      expect is_in_sight(tab, 768, ":focus")
    }
  }
}

// The cliff sticks to the top of the upright ones, from the lowest that it can to the widest. It
// scrolls away in the rest of the small ones, and in the last two the desk scrolls by itself.
const scrolling_windows: List<(Int, Int)> = [
  (320, 320), (320, 420), (320, 568), (420, 420), (360, 640), (683, 768), (860, 860), (480, 320),
  (667, 375), (932, 430), (861, 600), (1366, 768),
]

test "in any window, the verdict comes up in sight, however the page was scrolled" {
  set_time_limit(120s)
  (width, height) = each(scrolling_windows)
  (scroll, has_log) = each((0.0, false), (5000.0, false), (5000.0, true))
  tab = open_on_phone(width, height)

  // A wrong theory has the longest verdict.
  add_fault(tab, 0, -20)
  if has_log { tab.click("Log of Shaft") }
  start_digging(tab)
  tab.scroll_by(css("aside"), 0.0, -5000.0)
  tab.scroll_by(css("h1"), 0.0, scroll)
  wait(5s)
  expect is_in_sight(tab, height, ".outcome, .stars li")
  if width < height { expect is_in_window(tab, height, ".plate") }
}

test "the verdict is in sight after a reload or Back, wherever the page was left" {
  set_time_limit(120s)
  (width, height, scroll) = each((360, 640, 5000.0), (667, 375, -5000.0))
  tab = open_on_phone(width, height)
  dig(tab)
  tab.scroll_by(css("aside"), 0.0, scroll)
  tab.reload()
  wait(1s)
  expect is_in_sight(tab, height, ".outcome, .stars li")
  scroll_up_to_cliff(tab, "Another like this")
  tab.click("Another like this")
  wait(1s)
  tab.back()
  wait(1s)
  expect is_in_sight(tab, height, ".outcome, .stars li")
}

// A control has to be wholly in sight. A panel or a list may be too tall for that, and then it has
// to fill most of the room below the cliff.
fn expect_focus_in_sight(tab: BrowserTab, height: Int) {
  if tab.count(css(":focus:not(canvas, .game)")) == 0 or is_in_sight(tab, height, ":focus") {
    return
  }

  (box, cliff) = (tab.bounding_box(css(":focus")), tab.bounding_box(css(".plate")))
  room = F64(height) - (cliff.y + cliff.height)
  expect tab.count(css("div:focus")) == 1 and box.height > room - 20.0
  expect box.y < F64(height) - room + 20.0 and box.y + box.height > F64(height) - 20.0
}

// The floods have nothing to fill, so this theory is right.
fn open_with_long_theory(width: Int, height: Int) -> BrowserTab {
  tab = open_on_phone(width, height)
  drill_at(tab, 300)
  for _ in 0..5 { add(tab, "Flood") }
  add_fault(tab, 24, -44)
  tab
}

test "at every stage, each control that Tab or Shift+Tab comes to is in sight" {
  set_time_limit(120s)
  (width, height) = each((320, 568), (683, 768))
  tab = open_with_long_theory(width, height)
  if each(false, true) { tab.click("Log of Core A") }
  for panel in Panel.all {
    go_to(tab, panel)
    tab.focus("Chapters")
    for (key, goal) in [("tab", "Log of Core A"), ("shift+tab", "Chapters")] {
      while not tab.is_focused(goal) {
        tab.press(key)
        expect_focus_in_sight(tab, height)
      }
    }
  }
}

test "whatever has the focus after a press is in sight, though the press moved things" {
  set_time_limit(120s)
  (width, height) = each((320, 568), (360, 640), (683, 768))
  is_by_key = each(false, true)
  tab = open_on_phone(width, height)
  for target in [
    "Drill here", "Tunnel, 60 m", "Drill here", "Log of Core A", "Close the log", "Log of Shaft",
    "Log of Shaft", "Surface, 180 m", "Drill here", "Explain the cores", "Add Fault", "Add Fold",
    "Add Tilt", "Add Dike", "Add Flood", "Add Erosion", "Add Fault", "Adjust 1. Fault",
    "Adjust 7. Fault", "Remove 7. Fault", "Undo", "Redo", "Remove 6. Erosion", "Remove 1. Fault",
    "3. Tunnel", "1. Drill", "Explain the cores",
  ] {
    scroll_up_to_cliff(tab, target)
    if is_by_key { tab.press_in(target, "enter") } else { tab.tap(target) }
    wait(1500ms)
    expect_focus_in_sight(tab, height)
  }
}

test "the focus stays in sight as an event is moved, and as the tunnel is planned and put off" {
  set_time_limit(120s)
  tab = open_with_long_theory(360, 640)
  tab.focus("Move Fault")
  for key in ["space", "up", "up", "up", "up", "space"] {
    tab.press(key)
    wait(500ms)
    expect_focus_in_sight(tab, 640)
  }

  for target in ["Plan the tunnel", "Dig the final tunnel"] {
    expect_focus_in_sight(tab, 640)
    scroll_up_to_cliff(tab, target)
    tab.tap(target)
    wait(1s)
  }

  tab.tap("Not yet")
  wait(500ms)
  expect tab.is_focused("Dig the final tunnel") and is_in_sight(tab, 640, ":focus")
}

test "a new event's sliders are shown, and on a small screen they take the focus from a hidden button" {
  set_time_limit(120s)
  (width, height, focused) = each((360, 640, "Angle"), (667, 375, "Angle"), (1366, 768, "Add Tilt"))
  tab = open_with_long_theory(width, height)
  tab.press_in("Add Tilt", "enter")
  expect is_in_sight(tab, height, ".dials") and tab.is_focused(focused)
}

test "a control that's half behind the cliff can be pressed, and then comes out" {
  set_time_limit(120s)
  tab = open_on_phone(360, 640)
  is_by_finger = each(false, true)
  for (target, state) in [
    ("Tunnel, 60 m", "aria-pressed"), ("2. Explain", "aria-selected"),
    ("1. Drill", "aria-selected"),
  ] {
    scroll_up_to_cliff(tab, target)
    (box, cliff) = (tab.bounding_box(target), tab.bounding_box(css(".plate")))
    tab.scroll_by(css("canvas"), 0.0, box.y - cliff.y - cliff.height + 15.0)
    expect tab.bounding_box(target).overlaps(tab.bounding_box(css(".plate")))

    // This is measured in the page, since a step would scroll to a smaller target.
    page = tab.bounding_box(css("main"))
    (x, y) = (box.x + 40.0 - page.x, tab.bounding_box(target).y + 18.0 - page.y)
    if is_by_finger {
      tab.finger_down(css("main"), x, y)
      tab.finger_up()
    } else {
      tab.point_at(css("main"), x, y)
      tab.pointer_down()
      wait(300ms)
      expect tab.bounding_box(target).overlaps(tab.bounding_box(css(".plate")))
      tab.pointer_up()
    }

    wait(1s)
    expect tab.attribute(target, state) == "true" and tab.is_focused(target)
    expect is_in_sight(tab, 640, ":focus")
  }
}

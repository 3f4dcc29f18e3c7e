import test_tabs { BrowserTab, TestColor, css, wait }
import ../helpers {
  add, add_fault, ask_to_dig, color, drag, drill_at, is_tinged_red, open, pixels, point, set_meters,
  steps, suggests_seam,
}

with test_tabs

fn is_marked_wrong(tab: BrowserTab, x: Int, y: Int) -> Bool {
  color(tab, x, y) == TestColor { r: 0xd8, g: 0x1e, b: 0x3f, a: 255 }
}

test "the pale rock follows the theory" {
  tab = open()
  expect suggests_seam(tab, 330, 100)
  add_fault(tab, 24, -30)
  expect steps(tab) == ["1. Fault at 211 m, leans 24° east, east down 30 m"]
  expect suggests_seam(tab, 330, 70) and not suggests_seam(tab, 330, 100)
}

test "a core has a red edge just where the theory is wrong" {
  tab = open()
  drill_at(tab, 300)

  // The real sandstone is from 74 to 97 m up, and this puts it from 84 to 107.
  add_fault(tab, 24, -34)
  expect is_marked_wrong(tab, 305, 78) and not is_marked_wrong(tab, 305, 90)
  set_meters(tab, "Slip", -44)
  expect not is_marked_wrong(tab, 305, 78)
}

test "a core has a red edge even where just one sample is wrong" {
  tab = open()

  // This meets the real fault 111.2 m up, and the theory's 110.7 m up.
  drill_at(tab, 216)
  add_fault(tab, 25, -44)
  tab.click("Adjust 1. Fault")
  expect tab.texts(css(".core header"))[3] == "Core A 99%"
  expect is_tinged_red(tab, 221, 111) and not is_tinged_red(tab, 221, 115)
}

test "moving a step changes the order of events" {
  tab = open()
  add(tab, "Flood")
  add(tab, "Erosion")
  expect tab.count(css(".caution")) == 2

  // Open air is bare paper.
  expect color(tab, 330, 157) == TestColor { r: 0xf6, g: 0xef, b: 0xdf, a: 255 }
  tab.press_in("Move Erosion", "space")
  tab.press("up")
  tab.press("space")
  wait(1s)
  expect steps(tab) == ["1. Erosion to 150 m", "2. Flood to 165 m"]
  expect tab.count(css(".caution")) == 0

  // Now it's the pale lilac of pebbles.
  filled = color(tab, 330, 157)
  expect filled.r < 230 and filled.g < min(filled.r, filled.b)
}

test "a flood alone is cautioned, and Fine-tune says that no small change helps it" {
  tab = open()
  for x in [100, 120] { drill_at(tab, x) }
  add(tab, "Flood")
  expect tab.texts(css(".caution"))
    == ["There's no open space to fill yet. Put erosion before this."]
  expect tab.texts(css(".fit b")) == ["80%"]
  tab.click("Fine-tune")
  wait(1s)
  expect tab.is_visible("No small change helps. Try moving an event further, or another story.")
  expect steps(tab) == ["1. Flood to 165 m"]
}

test "a theory that matches is urged to another borehole, until the last one is drilled" {
  set_time_limit(120s)
  tab = open()
  for x in [120, 300] { drill_at(tab, x) }
  add_fault(tab, 24, -44)
  expect tab.texts(css(".hint"))
    == ["Every core matches. Another borehole would put your theory to the test."]
  tab.click("1. Drill")
  drill_at(tab, 220)
  expect tab.texts(css(".hint"))
    == ["That was the last drill bit. What could have made these cores?"]
  tab.click("2. Explain")
  expect tab.texts(css(".hint")) == ["Every core matches."]
  ask_to_dig(tab)
  expect tab.texts(css("dialog p")) == ["There's only one, and then the whole cliff is revealed."]
}

test "each change is one step to undo and redo" {
  tab = open()
  add(tab, "Tilt")
  tab.type("Angle", "-85")
  tab.click("Remove 1. Tilt")
  expect steps(tab).is_empty()
  tab.click("Undo")
  expect steps(tab) == ["1. Tilt east down 8.5°"]
  tab.click("Undo")
  expect steps(tab) == ["1. Tilt east up 3°"]
  tab.click("Undo")
  expect tab.is_disabled("Undo")
  tab.click("Redo")
  expect steps(tab) == ["1. Tilt east up 3°"]
}

test "the sliders change the step that's open, even after an earlier one has gone" {
  tab = open()
  for _ in 0..3 { add(tab, "Dike") }
  tab.click("Adjust 2. Dike")
  tab.click("Remove 1. Dike")
  set_meters(tab, "Place", 100)
  expect steps(tab) == ["1. Dike at 100 m, upright", "2. Dike at 280 m, upright"]
}

test "a theory holds eight events" {
  tab = open()
  for _ in 0..8 { add(tab, "Tilt") }
  expect tab.is_disabled("Add Fault") and tab.is_visible("A theory has room for 8 events.")
}

test "a knob drags its event, and the whole drag is one step to undo" {
  tab = open()
  add(tab, "Fault")
  drag(tab, [(251, 85), (255, 70), (260, 56)])
  expect steps(tab) == ["1. Fault at 211 m, upright, east down 44 m"]
  drag(tab, [(211, 160), (271, 160)])
  expect steps(tab) == ["1. Fault at 211 m, leans 45° east, east down 44 m"]
  tab.click("Undo")
  tab.click("Undo")
  expect steps(tab) == ["1. Fault at 211 m, upright, east down 15 m"]
}

test "a drag that misses the knobs changes nothing" {
  tab = open()
  add(tab, "Erosion")
  drag(tab, [(300, 100), (300, 50)])
  expect steps(tab) == ["1. Erosion to 150 m"]
}

test "an interrupted drag is taken back, and a second finger doesn't disturb it" {
  tab = open()
  add(tab, "Erosion")
  (x, y) = pixels(tab, 110, 150)
  tab.finger_down(css("canvas"), x, y)
  tab.finger_move(css("canvas"), x, pixels(tab, 110, 120).1)
  tab.finger_down(css("canvas"), x + 200.0, y, finger: 2)
  tab.finger_move(css("canvas"), x + 200.0, y - 50.0, finger: 2)
  expect steps(tab) == ["1. Erosion to 120 m"]
  tab.cancel_touch()
  expect steps(tab) == ["1. Erosion to 150 m"]
}

test "fine-tuning waits for a good fit, and then finishes the job as one step to undo" {
  tab = open()
  drill_at(tab, 300)
  add(tab, "Fault")
  expect tab.is_disabled("Fine-tune")

  // The cores get 100, 100, 100 and 86.7%.
  tab.type("Lean", "240")
  set_meters(tab, "Slip", -41)
  expect tab.texts(css(".fit b")) == ["96%"]
  tab.click("Fine-tune")
  wait(1s)
  expect tab.is_visible("Fine-tuning took the fit from 96% to 100%.")
  expect steps(tab)[0].ends_with("east down 44 m") and tab.is_disabled("Fine-tune")
  tab.click("Undo")
  expect steps(tab)[0].ends_with("east down 41 m")
}

test "fine-tuning is offered at a fit of 70%, and not at 69%" {
  tab = open()
  drill_at(tab, 300)
  add_fault(tab, 24, -39)
  expect tab.texts(css(".fit b")) == ["69%"] and tab.is_disabled("Fine-tune")
  set_meters(tab, "Slip", -40)
  expect tab.texts(css(".fit b")) == ["70%"] and tab.is_enabled("Fine-tune")
}

test "fine-tuning doesn't overwrite a change that's made while it works" {
  tab = open()
  drill_at(tab, 300)
  add_fault(tab, 24, -41)
  tab.click("Fine-tune")
  tab.click("Remove 1. Fault")
  wait(1s)
  expect steps(tab).is_empty() and tab.count(css(".toast")) == 0
}

fn start_sliding(tab: BrowserTab) {
  add(tab, "Fault")
  tab.finger_down("Slip", 80.0, 8.0)
  tab.finger_move("Slip", 30.0, 8.0)
  expect not steps(tab)[0].ends_with("east down 15 m")
}

fn expect_what_shows_is_saved(tab: BrowserTab) {
  tab.click("2. Explain")
  shown = steps(tab)
  tab.reload()
  tab.click("2. Explain")
  expect steps(tab) == shown
}

test "a slider's setting is saved even if the touch on it is interrupted" {
  tab = open()
  start_sliding(tab)
  tab.cancel_touch()
  expect_what_shows_is_saved(tab)
}

test "whatever key is pressed in the middle of a drag, the theory that shows is the one that's saved" {
  set_time_limit(240s)
  tab = open()
  add(tab, "Fault")
  if each(true, false) {
    tab.point_at("Slip", 80.0, 8.0)
    tab.pointer_down()
    tab.point_at("Slip", 30.0, 8.0)
  } else {
    point(tab, 251, 85)
    tab.pointer_down()
    point(tab, 251, 50)
  }

  expect not steps(tab)[0].ends_with("east down 15 m")
  key = each("3", "?", "tab", "ctrl+z")
  tab.press(key)
  tab.pointer_up()
  if key == "?" { tab.press("escape") }
  expect_what_shows_is_saved(tab)
}

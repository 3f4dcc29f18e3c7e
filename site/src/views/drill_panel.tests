import test_tabs { css, wait }
import ../helpers { color, drag, drill_at, open, pixels, point, readings, shows }

with test_tabs

test "a borehole shows the real rock along it, and nothing beside it" {
  tab = open()
  drill_at(tab, 300)
  expect shows(tab, 300, 85, :sandstone) and shows(tab, 300, 66, :shale)
  expect shows(tab, 300, 56, :seam) and shows(tab, 300, 42, :limestone)
  expect not shows(tab, 308, 56, :seam)
  expect tab.is_visible("2 of 3 boreholes left")
}

test "the core comes up from the top" {
  tab = open()
  tab.click("Drill here")
  wait(800ms)
  expect shows(tab, 260, 150, :marl) and not shows(tab, 260, 42, :limestone)
  wait(1s)
  expect shows(tab, 260, 42, :limestone)
}

test "a double click spends one hole, and the same hole can't be drilled again" {
  tab = open()
  tab.double_click("Drill here")
  wait(2s)
  expect tab.is_visible("2 of 3 boreholes left") and tab.is_disabled("Drill here")
  expect tab.has_text(css(".panel"), "You've drilled this one.")
}

test "the holes run out" {
  tab = open()
  for x in [240, 280, 320] { drill_at(tab, x) }
  expect tab.is_visible("0 of 3 boreholes left") and not tab.is_visible("Drill here")
}

test "a drag from the ground places the rig, and then aims it" {
  tab = open()
  drag(tab, [(330, 220), (300, 220), (300, 100)])
  expect readings(tab) == ["at 300 m", "straight down"]
  drag(tab, [(20, 180)])
  expect readings(tab) == ["at 300 m", "down, 60° west"]
}

test "a drag from the tunnel drills from underground" {
  tab = open()
  drag(tab, [(200, 100), (240, 60)])
  expect readings(tab) == ["at 200 m", "down, 45° east"]
  expect tab.attribute("Tunnel, 60 m", "aria-pressed") == "true"
  tab.click("Drill here")
  wait(2s)
  expect shows(tab, 235, 65, :shale)
}

test "moving the pointer does nothing once a touch has been interrupted" {
  tab = open()
  (x, y) = pixels(tab, 300, 220)
  tab.finger_down(css("canvas"), x, y)
  tab.cancel_touch()
  point(tab, 100, 220)
  expect readings(tab)[0] == "at 300 m"
  drag(tab, [(100, 220)])
  expect readings(tab)[0] == "at 100 m"
}

test "the rig stays over its hole until it's moved" {
  tab = open()
  drag(tab, [(120, 100), (120, 60)])
  tab.click("Drill here")
  wait(2s)

  // Its knob has a spot of paper in the middle, where the tunnel would be dark.
  expect color(tab, 120, 100).b > 200
  drag(tab, [(300, 220)])
  expect color(tab, 120, 100).b < 100
}

test "straight up is one hole, from whichever end of the slider it's aimed" {
  tab = open()
  tab.click("Tunnel, 60 m")
  drill_at(tab, 200, bearing: 180)
  tab.type("Aim", "-180")
  expect readings(tab) == ["at 200 m", "straight up"]
  expect tab.is_disabled("Drill here") and tab.has_text(css(".panel"), "You've drilled this one.")
}

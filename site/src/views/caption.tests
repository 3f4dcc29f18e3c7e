import test_tabs { css }
import ../game/generator
import ../geology/places { at }
import ../helpers { add, caption, drill_at, open, pixels, point, set_meters }

with test_tabs

test "the caption names the rock under the pointer, and gives away nothing that's hidden" {
  tab = open()
  point(tab, 300, 56)
  expect caption(tab) == "Your theory has greensand here."
  point(tab, 41, 130)
  expect caption(tab) == "This is sandstone, as your theory says."
  point(tab, 45, 130)
  expect caption(tab) == "Your theory has sandstone here."
  point(tab, 218, 100)
  expect caption(tab) == "This is bluestone, but your theory has gold seam."
}

test "the caption names the rock at the edge of a core, and not the rock along its middle" {
  tab = open()

  // The old tunnel's core is 8 m wide, and the seam in it is 6 m thick.
  scale = tab.bounding_box(css("canvas")).width / 400.0
  tab.point_at(css("canvas"), 100.0 * scale, (240.0 - 103.6) * scale)
  expect caption(tab) == "This is shale, as your theory says."
}

test "erosion alone is cautioned, and the caption names the open air that it leaves" {
  tab = open()
  add(tab, "Erosion")
  expect tab.texts(css(".caution"))
    == ["This leaves open air under the hills. Put a flood after it."]
  point(tab, 300, 170)
  expect caption(tab) == "Your theory has open air here."
  point(tab, 41, 170)
  expect caption(tab) == "This is mudstone, but your theory has open air."
}

test "the arrow keys ask what rock is where, as the pointer does" {
  tab = open()

  // The marker starts at the wall, 211 m east and 100 m up, and goes 5 m at a time.
  tab.press_in(css("canvas"), "right")
  expect caption(tab) == "This is bluestone, but your theory has gold seam."
  for _ in 0..5 { tab.press("down") }
  expect caption(tab) == "Your theory has redstone here."
  (cliff, marker) = (tab.bounding_box(css("canvas")), tab.bounding_box(css(".marker")))
  (x, y) = pixels(tab, 216, 75)
  expect (marker.x + marker.width / 2.0 - cliff.x - x).abs() < 1.0
  expect (marker.y + marker.height / 2.0 - cliff.y - y).abs() < 1.0

  // It stops at the cliff's foot, and goes when the focus does.
  for _ in 0..20 { tab.press("down") }
  expect caption(tab) == "Your theory has granite here."
  tab.press("tab")
  expect tab.count(css(".marker")) == 0 and tab.has_text(css(".caption"), "Bright rock is real.")
}

test "the caption is true of the very spot under the pointer, in and around a slanted core" {
  set_time_limit(120s)
  found = generator.generate(:deep, 3)
  tab = open("/?chapter=deep&cliff=3")
  drill_at(tab, 190, bearing: 45)
  top = found.workings.hills.height_at(190_00) / 100

  // The core is 8 m wide, and ends 127 m down. Each spot is so far down it, and so far to its side.
  for down in 9..=131 by 2 {
    aside = [-2, 2, 0, -4, 2, -2, 4][down % 7]
    (x, y) = (190 + down + aside, top - down + aside)
    point(tab, x, y)
    said = caption(tab)
    is_in_core = aside.abs() <= 2 and down <= 127
    expect said.starts_with("This is") == is_in_core

    // The pointer may be off by a fraction of a pixel.
    history = if is_in_core { found.events[..] } else { found.events[..0] }
    near = [(-25, -25), (-25, 25), (25, -25), (25, 25), (0, 0)].map(
      ((east, up)) => rock_at(history, at(x, y).moved(east, up))
    )
    lead = if is_in_core { "This is" } else { "Your theory has" }
    expect near.any(rock => said.starts_with("{lead} {words.rock_name(rock)}"))
  }
}

test "on a phone, the caption is clear of the cliff, and so of the rig" {
  tab = open()
  for (width, height) in [(320, 568), (360, 740), (430, 932), (568, 320), (844, 390), (932, 430)] {
    tab.resize(width, height)
    line = tab.bounding_box(css(".caption"))
    expect line.height > 0.0 and line.y >= tab.bounding_box(css(".plate")).y
    expect not line.overlaps(tab.bounding_box(css("canvas")))
  }
}

test "in a larger window, the caption is clear of the cliff, with a log open or not" {
  set_time_limit(120s)
  tab = open("/?chapter=dike&cliff=1")
  set_meters(tab, "Rig", 200)
  for (width, height) in [(861, 600), (1024, 700), (1200, 600), (1366, 768), (2560, 1440)] {
    tab.resize(width, height)
    for _ in 0..2 {
      tab.click("Log of Shaft")
      (line, cliff) = (tab.bounding_box(css(".caption")), tab.bounding_box(css("canvas")))
      expect line.height > 0.0 and line.y >= tab.bounding_box(css(".plate")).y
      expect line.width <= cliff.width and not line.overlaps(cliff)
    }
  }
}

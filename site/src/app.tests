import test_tabs { css, role, wait }
import ./helpers { dig, drill_at, open, set_meters, shows, steps, usual_wall }

with test_tabs

test "the first screen shows the shaft and the wall, and hides the rest" {
  tab = open()
  expect shows(tab, 42, 130, :sandstone) and shows(tab, 42, 170, :mudstone)
  expect shows(tab, 217, 100, :bluestone)
  expect not shows(tab, 100, 130, :sandstone) and not shows(tab, 300, 56, :seam)
}

test "the cliff doesn't fill a phone that's on its side" {
  tab = open()
  tab.resize(844, 390)
  cliff = tab.bounding_box(css("canvas"))
  expect cliff.y + cliff.height <= 390.0
}

test "in any window, the whole cliff can be seen, with room for a finger to scroll by" {
  tab = open()
  for width in [320, 360, 568, 667, 844, 860, 861, 932, 1366] {
    for height in [320, 390, 600, 740, 900] {
      tab.resize(width, height)
      cliff = tab.bounding_box(css("canvas"))
      expect cliff.height <= F64(height) - 44.0 and cliff.width >= 290.0
      expect not tab.overflows_horizontally(css("html"))
    }
  }
}

test "the help opens by its button or its key" {
  tab = open()
  tab.click("How to play")
  expect tab.has_text(role(:dialog), "A core counts as matched at 90%.")
  expect tab.is_visible("Logs and ties") and tab.has_text(role(:dialog), "a tie may cross a fault")
  expect tab.has_text(role(:dialog), "one borehole fewer, and the final tunnel can go only 50 m")
  tab.click("Back to the mine")
  expect not tab.is_visible(role(:dialog))
  tab.press("?")
  expect tab.is_visible(role(:dialog))
}

test "keys change the stage and undo, but can't change the theory after the tunnel" {
  tab = open()
  tab.press("2")
  tab.click("Add Dike")
  tab.press("ctrl+z")
  expect steps(tab).is_empty()
  tab.press("ctrl+shift+z")
  dig(tab)
  tab.press("ctrl+z")
  expect tab.texts(css(".story li"))[1] == "Dike at 280 m, upright"
}

test "the page leads from the first core to the tunnel" {
  tab = open()
  expect not tab.is_visible("Explain the cores")
  drill_at(tab, 300)
  tab.click("Explain the cores")
  tab.click("Add Fault")
  expect not tab.is_visible("Plan the tunnel")
  set_meters(tab, "Slip", -44)
  tab.click("Plan the tunnel")
  expect tab.is_enabled("Dig the final tunnel")
}

test "README.md's example wins the first cliff, just as it's shown" {
  set_time_limit(120s)
  tab = open(usual_wall)
  tab.click("Drill here")
  wait(2s)
  expect shows(tab, 260, 100 - 44, :seam)
  tab.click("Explain the cores")
  tab.click(css("button", text: "Fault"))
  for _ in 0..24 { tab.press_in("Lean", "right") }

  // A new fault has the east down 15 m.
  for _ in 15..44 { tab.press_in("Slip", "left") }
  expect steps(tab) == ["1. Fault at 211 m, leans 24° east, east down 44 m"]
  expect tab.texts(css(".fit b")) == ["100%"]
  for button in ["Plan the tunnel", "Dig the final tunnel", "Dig"] { tab.click(button) }
  wait(5s)
  expect tab.is_visible("Gold, just where you said!") and tab.count(css(".earned")) == 3
}

test "nothing goes wrong at the hands of someone who presses things at random" {
  set_time_limit(120s)
  tab = open("/?chapter=deep")
  tab.press("2")
  tab.run_random_steps(60)
}

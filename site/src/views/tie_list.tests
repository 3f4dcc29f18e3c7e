import test_tabs { BrowserTab, css, wait }
import ../helpers { color, drill_at, open, readings }

with test_tabs

fn listed(tab: BrowserTab) -> List<Text> { tab.texts(css(".ties li")) }

fn tie_up(tab: BrowserTab, one: Str, other: Str) -> List<Text> {
  tab.click("Log of {one}")
  expect listed(tab).is_empty()
  tab.type("Tie to", other)
  listed(tab)
}

fn has_line(tab: BrowserTab, x: Int, y: Int) -> Bool {
  seen = color(tab, x, y)
  seen.b - seen.g > 90
}

test "ties show a fault's slip, whichever core is opened first" {
  set_time_limit(120s)
  tab = open()
  for x in [120, 220, 300] { drill_at(tab, x) }
  across = tie_up(tab, "Core A", "Core C")
  expect across.size == 7 and tab.has_text(css(".ties"), "7 ties. A tie may cross a fault")
  expect across.all(text => text.ends_with(": east end 44.0 m lower, 180.0 m east, slope 14°"))
  expect tie_up(tab, "Core C", "Core A") == across

  through = tie_up(tab, "Core A", "Core B")
  expect through.size == 9
  expect through.filter(text => text.starts_with("Mudstone")) == [
    "Mudstone and bluestone: east end level, 100.0 m east, slope 0°",
    "Mudstone and bluestone: east end 44.0 m lower, 100.0 m east, slope 24°",
  ]

  tab.click("Log of Tunnel")
  for other in ["Shaft", "Wall", "Core A", "Core B", "Core C"] {
    tab.type("Tie to", other)
    expect listed(tab).is_empty() and tab.has_text(css(".ties"), "There are no ties")
  }

  tab.type("Tie to", "No core")
  expect not tab.has_text(css(".ties"), "There are no ties")
}

test "the lines are on the cliff until the log closes" {
  tab = open()
  for x in [120, 300] { drill_at(tab, x) }
  _ = tie_up(tab, "Core A", "Core B")
  wait(1s)

  // These are on the lines that start 140.5 m and 76.5 m up.
  expect has_line(tab, 163, 130) and has_line(tab, 253, 44) and not has_line(tab, 163, 135)
  tab.click("Close the log")
  wait(1s)
  expect not has_line(tab, 163, 130) and not has_line(tab, 253, 44)
  tab.click("Log of Core A")
  wait(1s)
  expect listed(tab).is_empty() and not has_line(tab, 163, 130)
}

test "ties show the beds' dip" {
  tab = open("/?chapter=slope&cliff=3")
  drill_at(tab, 140)
  found = tie_up(tab, "Core A", "Shaft")
  expect found.size == 5
  expect found.all(text => text.ends_with(": east end 14.5 m higher, 100.0 m east, slope 8°"))
}

test "the keyboard alone ties an upward core to the shaft, on a phone, and nothing is saved" {
  tab = open()
  tab.resize(360, 740)
  tab.click("Tunnel, 60 m")
  drill_at(tab, 120, bearing: 180)
  saved = tab.stored(:local, "games")
  tab.press_in("Log of Core A", "enter")
  for key in ["tab", "tab", "tab", "down"] { tab.press(key) }
  expect listed(tab)
    == [
      "Shale and gold seam",
      "Sandstone and shale",
      "Bluestone and sandstone",
      "Mudstone and bluestone",
    ].map(rocks => "{rocks}: east end 0.5 m higher, 80.0 m east, slope 0°")
  expect not tab.overflows_horizontally(css("html"))
    and not tab.overflows_horizontally(css(".pages"))
  tab.press("escape")
  expect tab.count(css(".log")) == 0 and tab.stored(:local, "games") == saved
}

test "a single tie is counted in the singular" {
  tab = open()
  tab.click("Tunnel, 60 m")
  drill_at(tab, 100, bearing: 100)
  expect readings(tab) == ["at 100 m", "up, 80° east"]
  expect tie_up(tab, "Core A", "Shaft")
    == ["Shale and gold seam: east end 0.5 m higher, 75.5 m east, slope 0°"]
  expect tab.texts(css(".ties p"))[0].starts_with("1 tie. ")
}

test "ends that are under 5 m apart east to west give only their difference in height" {
  tab = open("/?chapter=slope&cliff=3")
  for x in [44, 45] { drill_at(tab, x) }
  expect tie_up(tab, "Core A", "Shaft")[0] == "Marl and mudstone: ends 1.0 m apart in height"
  expect tie_up(tab, "Core B", "Shaft")[0]
    == "Marl and mudstone: east end 1.0 m higher, 5.0 m east, slope 11°"
}

test "a fault that two cores share isn't tied" {
  tab = open()
  for x in [220, 221] { drill_at(tab, x) }
  found = tie_up(tab, "Core A", "Core B")
  expect found.size == 14 and not found.any(text => text.starts_with("Mudstone and sandstone"))
}

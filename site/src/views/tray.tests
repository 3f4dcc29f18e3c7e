import test_tabs { BrowserTab, css }
import ../helpers { add_fault, drill_at, open, usual_wall }

with test_tabs

test "each core says how much of it the theory gets right" {
  tab = open()
  expect tab.texts(css(".core header")) == ["Shaft 100%", "Tunnel 100%", "Wall 0%"]

  // This core has 361 cells, and eight contacts. A meter's error spoils two cells at each.
  drill_at(tab, 300)
  add_fault(tab, 24, -43)
  expect tab.texts(css(".core header"))[3] == "Core A {345 * 100 / 361}%"
  expect tab.count(css(".core.matched")) == 4
  tab.type("Slip", "-4100")
  expect tab.texts(css(".core:not(.matched) header")) == ["Core A {313 * 100 / 361}%"]
}

test "a core is drawn from its start, above the same path through the theory" {
  tab = open()
  wall = ".core:nth-child(3) .strips"
  expect tab.attribute(css("{wall} svg:first-of-type rect"), "fill") == "rgb(95 143 171)"
  expect tab.attribute(css("{wall} svg:last-of-type rect"), "fill") == "rgb(255 194 26)"

  // The shaft ends in the seam's top 3 m.
  expect tab.attribute(css(".core:first-child svg:first-of-type rect:last-of-type"), "width") == "6"
  expect tab.name_of(css(".core:first-child .strips"))
    == "Shaft has marl, mudstone, bluestone, sandstone, shale, gold seam"
}

test "a core that crosses the fault says which beds are missing or repeated" {
  tab = open()

  // This crosses the fault 125 m up, and goes on in beds that were once 169 m up.
  drill_at(tab, 222)
  expect tab.texts(css(".core p")) == ["Repeated: mudstone, bluestone, sandstone"]
  tab.click("Tunnel, 60 m")
  drill_at(tab, 200, bearing: 90)
  expect last_core_notes(tab) == ["Missing: sandstone, shale"]
}

fn last_core_notes(tab: BrowserTab) -> List<Text> { tab.texts(css(".core:last-child p")) }

// The rocks and thicknesses in the first borehole's log.
fn logged(tab: BrowserTab) -> Text {
  tab.click("Log of Core A")
  tab.texts(css(".bed")).map(row => row.cut_text(" m thick").0).join(", ")
}

test "a sliver beside a dike doesn't make a bed repeated, and keeps its row" {
  (cliff, x, bearing, rows) = each(
    (1, 365, -48, "Gold seam 0.7, Basalt 11.3, Limestone 0.4, Gold seam 0.3, Limestone 33.6"),
    (6, 348, -16, "Basalt 10.9, Limestone 0.1, Gold seam 0.5, Limestone 21.4"),
  )
  tab = open("/?chapter=dike&cliff={cliff}")
  drill_at(tab, x, bearing: bearing)
  expect logged(tab).contains(rows)
  expect not last_core_notes(tab).any(note => note.starts_with("Repeated"))
  if cliff == 6 { expect last_core_notes(tab) == [] }
}

test "a sliver of gold doesn't make a bed repeated, where a hole slants out of the seam" {
  tab = open("/?chapter=slope&cliff=3")
  tab.click("Tunnel, 60 m")
  drill_at(tab, 80, bearing: 94)
  expect logged(tab) == "Gold seam 38.6, Limestone 2.5, Gold seam 1.0, Limestone 18.0"
  expect last_core_notes(tab) == []
}

test "true repeats are noted, even in thin rows at a fault" {
  tab = open(usual_wall)
  drill_at(tab, 200)
  expect logged(tab).contains("Redstone 1.5, Sandstone 1.5")
  expect last_core_notes(tab) == ["Repeated: sandstone, shale, gold seam, limestone, redstone"]
  tab.visit("/?chapter=thrust&cliff=3")
  drill_at(tab, 200)
  expect last_core_notes(tab) == ["Repeated: sandstone, shale, gold seam, limestone"]
}

test "basalt is spoken, alone or among beds" {
  tab = open("/?chapter=dike&cliff=8")
  expect tab.name_of(css(".core:nth-child(3) .strips")) == "Wall has basalt"
  tab.visit("/?chapter=dike&cliff=1")
  drill_at(tab, 270)
  expect tab.name_of(css(".core:last-child .strips"))
    == "Core A has marl, mudstone, bluestone, basalt, gold seam, limestone, redstone, greensand, slate, granite"
  expect last_core_notes(tab) == ["Missing: sandstone, shale"]
}

test "every core is spoken as the rows of its log, in order" {
  set_time_limit(120s)
  tab = open("/?chapter={each("dike&cliff=1", "dike&cliff=6", "deep&cliff=3", "thrust&cliff=3")}")
  for (x, bearing) in [(365, -48), (348, -16), (150, 50)] { drill_at(tab, x, bearing: bearing) }
  for index, name in tab.texts(css(".core header b")) {
    tab.click("Log of {name}")
    expect tab.name_of(css(".core:nth-child({index + 1}) .strips"))
      == "{name} has {tab.texts(css(".bed b")).join(", ").lower_ascii()}"
  }
}

test "no rock is alone on a line of the key, in any window, with a log open or not" {
  set_time_limit(120s)
  tab = open()
  if each(false, true) { tab.click("Log of Shaft") }
  for width in List.filled_by(30, i => 320 + 40 * i) + [1366, 1920] {
    tab.resize(width, 768)
    rocks = tab.bounding_boxes(css(".legend li"))
    expect rocks.size == 15 and rocks.all(rock => rock.width >= 55.0)
    expect rocks.all(rock => rocks.count(other => other.y == rock.y) > 1)
  }
}

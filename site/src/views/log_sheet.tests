import test_tabs { BrowserTab, css, wait }
import ../helpers { Panel, add_fault, drill_at, go_to, open, open_on_phone, set_meters }

with test_tabs

fn beds(tab: BrowserTab) -> List<Text> { tab.texts(css(".bed")) }

fn contact_notes(tab: BrowserTab) -> List<Text> { tab.texts(css(".contact")) }

fn times(count: Size, text: Str) -> List<Text> { List<Text>.filled(count, text) }

fn open_with_three_holes() -> BrowserTab {
  tab = open()
  for x in [120, 220, 300] { drill_at(tab, x) }
  tab
}

test "a log measures each bed, and says how the theory does as it's edited" {
  tab = open_with_three_holes()
  tab.click("Log of Core C")
  expect tab.texts(css(".bed b")).join(", ")
    == "Siltstone, Marl, Mudstone, Bluestone, Sandstone, Shale, Gold seam, Limestone, Redstone"
  expect beds(tab)[6] == "Gold seam 6.0 m thick Depth 150.0 m, height 58.5 m"
  expect beds(tab)[8] == "Redstone 4.0 m thick Depth 176.0 m, height 32.5 m"
  expect contact_notes(tab) == times(8, "Your theory has it 44 m higher")
  add_fault(tab, 24, -50)
  expect contact_notes(tab) == times(8, "Your theory has it 6 m lower")
  set_meters(tab, "Slip", -44)
  expect contact_notes(tab) == times(8, "Your theory agrees")
}

test "a log marks the fault that its core crosses, and the tunnel's is one row" {
  tab = open_with_three_holes()
  tab.click("Log of Core B")
  expect beds(tab).size == 12 and beds(tab)[4].starts_with("Sandstone")
  expect tab.texts(css(".column li"))[5]
    == "Fault Mudstone 6.5 m thick Depth 89.0 m, height 120.0 m"
  expect contact_notes(tab)
    == times(4, "Your theory agrees") + ["Fault"] + times(6, "Your theory has it 44 m higher")
  tab.click("Log of Tunnel")
  expect beds(tab) == ["Gold seam 171.0 m thick Depth 0.0 m, height 100.0 m"]
    and contact_notes(tab) == []
  tab.click("Log of Tunnel")
  expect tab.count(css(".log")) == 0
}

test "a slanted core's log has no flickers" {
  tab = open("/?chapter=slope&cliff=3")
  drill_at(tab, 200, bearing: -50)
  tab.click("Log of Core A")
  expect tab.texts(css(".bed small")).map(text => text.words().list()[1]).join(" ")
    == "0.0 8.5 49.7 81.6 125.3 152.6 164.3"
  expect beds(tab).map(text => text.cut_text(" m thick").0.cut_last(' ').1 else "").join(" ")
    == "8.5 41.2 31.9 43.7 27.3 11.7 15.7"
  expect tab.is_visible("Ends at depth 180.0 m") and tab.count(css(".core p")) == 0
}

test "a log keeps a sliver of gold, and marks where a flood's beds lie on old ones" {
  tab = open("/?chapter=deep&cliff=1")
  for x in [340, 130] { drill_at(tab, x) }
  tab.click("Log of Core A")
  gold =
    beds(tab).find("Gold seam 1.5 m thick Depth 80.5 m, height 117.0 m") else panic("it has a row")
  expect beds(tab)[gold - 1].starts_with("Bluestone") and contact_notes(tab)[gold - 1] == "Fault"
  expect tab.name_of(css(".core:nth-child(4) .strips")).contains("bluestone, gold seam")
  tab.click("Log of Core B")
  expect tab.texts(css(".bed b"))[..4].join(", ") == "Chalk, Pebble bed, Mudstone, Bluestone"
  expect beds(tab)[1].contains("Depth 40.5 m") and beds(tab)[2].contains("Depth 55.5 m")
  expect contact_notes(tab)[..3] == [
    "Your theory has none above or below",
    "Erosion or a fault",
    "Your theory has it 15 m higher",
  ]
}

test "a log marks a dike at both ends" {
  tab = open("/?chapter=dike&cliff=1")
  drill_at(tab, 270)
  tab.click("Log of Core A")
  dike = beds(tab).find_where(text => text.starts_with("Basalt 40.0 m thick Depth 44.0 m"))
    else panic("it has a row")
  expect beds(tab)[dike + 1].starts_with("Gold seam 4.0 m thick")
  expect contact_notes(tab)[dike - 1..dike + 1] == ["Dike", "Dike"]
    and not contact_notes(tab).has("Fault")
}

test "a log runs upward from the tunnel, and another cliff closes it" {
  tab = open()
  tab.click("Tunnel, 60 m")
  drill_at(tab, 120, bearing: 180)
  tab.click("Log of Core A")
  expect beds(tab) == [
    "Gold seam 3.0 m thick Depth 0.0 m, height 100.0 m",
    "Shale 15.0 m thick Depth 3.0 m, height 103.0 m",
    "Sandstone 23.0 m thick Depth 18.0 m, height 118.0 m",
    "Bluestone 17.0 m thick Depth 41.0 m, height 141.0 m",
    "Mudstone 2.0 m thick Depth 58.0 m, height 158.0 m",
  ]
  expect contact_notes(tab) == times(4, "Your theory agrees")

  // Every cliff has a shaft, so its log could have stayed.
  tab.click("Log of Shaft")
  tab.click("New cliff")
  expect tab.count(css(".log")) == 0
  tab.back()
  expect tab.count(css(".log")) == 0
}

test "a log gets no further than the bit has" {
  tab = open()
  tab.click("Drill here")
  wait(500ms)
  tab.click("Log of Core A")
  expect 1 <= beds(tab).size <= 5
  wait(2s)
  expect beds(tab).size == 9
}

test "the keyboard opens a log and closes it, and the focus follows" {
  tab = open()
  tab.press_in("Log of Wall", "enter")
  expect tab.is_focused(css("#log-title"))
    and tab.attribute("Log of Wall", "aria-expanded") == "true"
  tab.press("escape")
  expect tab.count(css(".log")) == 0 and tab.is_focused("Log of Wall")
  for key in ["space", "tab", "enter"] { tab.press(key) }
  expect tab.count(css(".log")) == 0 and tab.is_focused("Log of Wall")
}

test "a finger opens a log and closes it" {
  tab = open_on_phone(360, 740)
  tab.tap("Log of Shaft")
  expect beds(tab).size == 6
  tab.tap("Close the log")
  expect beds(tab).is_empty()
}

// All that's saved, and all that the desk and the tray say.
fn game_of(tab: BrowserTab) -> List<Text> {
  tab.stored_keys(:local).map(key => "{key}: {tab.stored(:local, key) else ""}")
    + tab.texts(css("aside, .core"))
}

test "a log can be read at every stage and after the tunnel, and that changes nothing" {
  set_time_limit(120s)
  tab = open()
  drill_at(tab, 300)
  add_fault(tab, 24, -44)
  for panel in Panel.all {
    go_to(tab, panel)
    before = game_of(tab)
    tab.click("Log of Core A")
    expect contact_notes(tab) == times(8, "Your theory agrees") and game_of(tab) == before
    tab.click("Close the log")
    expect game_of(tab) == before
  }
}

test "in any window, an open log and the whole cliff are in sight together" {
  set_time_limit(120s)
  tab = open_with_three_holes()
  for (width, height) in [
    (320, 568), (360, 740), (568, 320), (844, 390), (932, 430), (820, 1180), (861, 600),
    (1024, 768), (1200, 600), (1366, 768),
  ] {
    tab.resize(width, height)
    tab.click("Log of Core B")
    (cliff, sheet) = (tab.bounding_box(css("canvas")), tab.bounding_box(css(".log")))
    for box in [cliff, sheet] {
      expect box.y >= -1.0 and box.y + box.height <= F64(height + 1)
    }

    expect cliff.width >= 240.0 and sheet.height >= 230.0
    expect not sheet.overlaps(cliff) and not sheet.overlaps(tab.bounding_box(css("aside")))
    expect not tab.overflows_horizontally(css("html"))
      and not tab.overflows_horizontally(css(".pages"))
    tab.click("Close the log")
  }
}

test "with a log open, the cliff scrolls away only in the lowest and narrowest windows" {
  set_time_limit(120s)
  (width, height, stays) =
    each((320, 419, false), (320, 420, true), (479, 320, false), (480, 320, true))
  tab = open_on_phone(width, height)
  tab.tap("Log of Shaft")
  tab.scroll_by(css(".tray"), 0.0, 5000.0)
  expect (tab.bounding_box(css(".plate")).y > -1.0) == stays
}

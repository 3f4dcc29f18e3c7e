import test_tabs { BrowserTab, TestColor, css, role, wait }
import ../helpers {
  add_fault, ask_to_dig, caption, color, dig, drag, drill_at, hard_wall, open, point, readings,
  shows, start_digging, suggests_seam,
}

with test_tabs

test "the right theory strikes gold, and the whole cliff is revealed" {
  set_time_limit(120s)
  tab = open()
  drill_at(tab, 300)
  add_fault(tab, 24, -44)
  expect not shows(tab, 360, 85, :sandstone)
  dig(tab)
  expect tab.is_visible("Gold, just where you said!")
  expect tab.texts(css(".stars .earned")) == [
    "The tunnel struck the seam.",
    "Your theory matched 4 of 4 cores.",
    "It had 100% of the cliff right.",
  ]
  expect shows(tab, 360, 85, :sandstone) and shows(tab, 120, 67, :redstone)
  expect shows(tab, 397, 185, :siltstone) and shows(tab, 20, 10, :granite)
  expect not tab.is_visible("1. Drill")
}

test "a wrong theory misses, and is shown beside what really happened" {
  set_time_limit(120s)
  tab = open()
  add_fault(tab, 0, 30)
  dig(tab)
  expect tab.is_visible("Nothing but bare rock.") and tab.count(css(".earned")) == 0
  expect tab.texts(css(".stars li"))[..2]
    == ["The tunnel missed the seam.", "Your theory matched 2 of 3 cores."]
  expect tab.texts(css(".story li"))
    == ["Fault at 211 m, leans 24° east, east down 44 m", "Fault at 211 m, upright, east up 30 m"]
  point(tab, 350, 130)
  expect caption(tab) == "This is mudstone, but your theory has gold seam."
}

test "a drag across the revealed cliff draws it back to show the theory" {
  set_time_limit(120s)
  tab = open()
  add_fault(tab, 0, 30)
  dig(tab)
  expect shows(tab, 350, 130, :mudstone)
  drag(tab, [(390, 150), (320, 150)])
  expect suggests_seam(tab, 350, 130) and shows(tab, 310, 130, :mudstone)
}

test "a theory that's deep enough but has the fault wrong earns only the strike and the cores" {
  set_time_limit(120s)
  tab = open()
  add_fault(tab, -45, -44)
  dig(tab)
  expect tab.is_visible("Gold! But the cliff kept a secret.")
  expect tab.count(css(".earned")) == 2
  expect tab.texts(css(".stars li"))[2].ends_with("and needed 90%.")
}

test "the target stays on the theory's seam, and within reach" {
  tab = open()
  add_fault(tab, 0, -30)
  tab.click("3. Tunnel")
  drag(tab, [(240, 20)])
  expect readings(tab) == ["29 m east, 30 m down"]
  drag(tab, [(390, 200)])
  expect readings(tab) == ["74 m east, 30 m down"]
  tab.type("Target", "0")
  expect readings(tab) == ["1 m east, 30 m down"]
}

test "the tunnel's reach is drawn 80 m from the wall" {
  tab = open()
  tab.click("2. Explain")
  spots = [(211, 177), (211, 180), (211, 183), (211, 20), (211, 17)]
  before = spots.map(((x, y)) => color(tab, x, y))
  tab.click("3. Tunnel")
  for i, (x, y) in spots {
    expect (color(tab, x, y) != before[i]) == ((y - 100).abs() == 80)
  }
}

test "there's nowhere to dig if the theory's seam is out of reach" {
  tab = open()
  add_fault(tab, -60, -70)
  tab.click("3. Tunnel")
  expect tab.has_text(css(".panel"), "nowhere to dig")
    and not tab.is_visible("Dig the final tunnel")
}

test "the player is warned first, and can turn back" {
  tab = open()
  drill_at(tab, 300)
  ask_to_dig(tab)
  expect tab.has_text(role(:dialog), "disagrees with 2 cores. You have 2 boreholes left to drill.")
  tab.click("Not yet")
  wait(5s)
  expect tab.is_visible("1. Drill") and not shows(tab, 360, 85, :sandstone)
}

test "the warning counts one core and one borehole in the singular" {
  tab = open()
  for x in [100, 120] { drill_at(tab, x) }
  ask_to_dig(tab)
  expect tab.texts(css("dialog p"))[0]
    .ends_with("Your theory still disagrees with 1 core. You have 1 borehole left to drill.")
}

test "the verdict waits until the tunnel gets there" {
  tab = open()
  start_digging(tab)
  wait(1s)
  expect tab.is_visible("The miners are digging…") and tab.count(css(".stars")) == 0
  wait(2s)
  expect tab.count(css(".stars")) == 1
}

test "with reduced motion, the verdict comes at once" {
  tab = open()
  tab.set_reduced_motion(true)
  start_digging(tab)
  expect tab.count(css(".stars")) == 1 and shows(tab, 360, 85, :sandstone)
}

test "the chamber is drawn where it was aimed, and glows only for gold" {
  set_time_limit(120s)
  slip = each(-44, -20)
  tab = open()
  add_fault(tab, 24, slip)
  tab.click("3. Tunnel")
  drag(tab, [(250, 100 + slip)])
  dig(tab)
  expect color(tab, 250, 100 + slip) == TestColor { r: 0x2b, g: 0x21, b: 0x18, a: 255 }
  if slip == -44 {
    // This is dark shale, but for the glow.
    expect color(tab, 255, 62).r > 150
  } else {
    expect shows(tab, 255, 86, :sandstone)
  }
}

test "the tunnel waits for Fine-tune, and is dug on its answer" {
  set_time_limit(120s)
  tab = open()
  drill_at(tab, 300)
  add_fault(tab, 24, -40)
  tab.click("Fine-tune")
  tab.click("3. Tunnel")
  expect tab.is_disabled("Dig the final tunnel") and tab.has_text(css(".panel"), "Fine-tune")
  wait(1s)
  dig(tab)
  expect tab.is_visible("Gold, just where you said!")
}

// How many targets the slider has, and the first and the last of them, which it's left on.
fn target_range(tab: BrowserTab) -> (Int, Text, Text) {
  tab.click("3. Tunnel")
  last = tab.attribute("Target", "max")?.to_int() else panic("it's a slider")
  tab.type("Target", "0")
  first = readings(tab)[0]
  tab.type("Target", "{last}")
  (last + 1, first, readings(tab)[0])
}

test "a hard game's targets stop at 50 m, and its stars count" {
  set_time_limit(120s)
  tab = open()
  add_fault(tab, 24, -44)
  expect target_range(tab) == (86, "19 m west, 44 m down", "66 m east, 44 m down")
  expect tab.has_text(css(".panel"), "within 80 m")
  tab.visit(hard_wall)
  expect target_range(tab) == (43, "19 m west, 44 m down", "23 m east, 44 m down")
  expect tab.has_text(css(".panel"), "within 50 m")
  dig(tab)
  expect tab.count(css(".earned")) == 3
  tab.click("Chapters")
  expect tab.texts(role(:menuitem))[0] == "1. The Wall ★★★"
}

test "a hard game's reach is drawn 50 m from the wall" {
  tab = open(hard_wall)
  tab.click("2. Explain")
  spots = [(211, 147), (211, 150), (211, 153), (211, 180), (211, 50), (211, 47), (211, 20)]
  before = spots.map(((x, y)) => color(tab, x, y))
  tab.click("3. Tunnel")
  for i, (x, y) in spots {
    expect (color(tab, x, y) != before[i]) == ((y - 100).abs() == 50)
  }
}

test "a hard game's tunnel can go just 50 m" {
  set_time_limit(120s)
  tab = open(hard_wall)
  add_fault(tab, 24, -51)
  tab.click("3. Tunnel")
  expect tab.has_text(css(".panel"), "Your theory puts no lost seam within 50 m")
  expect not tab.is_visible("Dig the final tunnel")
  tab.click("2. Explain")
  helpers.set_meters(tab, "Slip", -50)
  expect target_range(tab) == (1, "0 m east, 50 m down", "0 m east, 50 m down")
  dig(tab)
  expect tab.is_visible("The tunnel struck the seam.")
}

test "a guess that's 14 m short misses in a hard game" {
  set_time_limit(120s)
  tab = open(hard_wall)
  add_fault(tab, 24, -30)
  expect target_range(tab).0 == 54
  dig(tab)
  expect tab.is_visible("The tunnel missed the seam.")
}

const deep_truth = `
  {"deep 1":{"steps":[
    {"id":1,"event":{"tilt":-50}},
    {"id":2,"event":{"fault":[29300,-380,-5000]}},
    {"id":3,"event":{"erosion":16100}},
    {"id":4,"event":{"flood":17500}},
    {"id":5,"event":{"fold":[7100,1300,25800]}},
    {"id":6,"event":{"fault":[20000,340,4000]}}
  ]}}
  `

test "the last chapter's first cliff can be won as a hard game" {
  set_time_limit(120s)
  tab = open("/?chapter=deep&cliff=1&hard=1")
  expect tab.is_visible("5 of 5 boreholes left")
  tab.store(:local, "games", deep_truth)
  expect target_range(tab) == (5, "28 m east, 39 m up", "32 m east, 38 m up")
  dig(tab)
  expect tab.count(css(".earned")) == 3
}

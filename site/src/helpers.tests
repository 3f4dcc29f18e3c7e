// Steps and questions for page tests, in the cliff's own meters.
//
// Most tests use the first chapter's first cliff. Its one fault crosses the seam at 211 m, leans
// 24° east, and has dropped the east side by 44 m. So the lost seam is 56 m up, east of 191 m.
import test_tabs { BrowserTab, TestColor, css, open_blank_tab, open_tab, wait }
import ./art/pigment
import ./geology/rock { Rock }

pub fn open(address: Str = "/") -> BrowserTab {
  tab = open_tab(address)
  tab.set_frame_rate(5)
  wait(500ms)
  tab
}

pub fn open_on_phone(width: Int, height: Int, address: Str = "/") -> BrowserTab {
  tab = open_blank_tab()
  tab.add_touch_screen()
  tab.resize(width, height)
  tab.visit(address)
  tab.set_frame_rate(5)
  wait(500ms)
  tab
}

// The canvas is never fewer pixels wide than this, which it is beside a log in a window of 480
// by 320.
pub const least_canvas = 156

pub const usual_wall = "/?chapter=wall&cliff=3"
pub const hard_wall = "/?chapter=wall&cliff=3&hard=1"

pub fn heading(tab: BrowserTab) -> Text { tab.texts(css("hgroup .eyebrow"))[0] }

pub fn caption(tab: BrowserTab) -> Text {
  [said] = tab.texts(css(".caption")) else panic("there's one caption")
  said
}

pub fn pixels(tab: BrowserTab, x: Int, y: Int) -> (F64, F64) {
  scale = tab.bounding_box(css("canvas")).width / 400.0
  (F64(x) * scale, F64(240 - y) * scale)
}

pub fn point(tab: BrowserTab, x: Int, y: Int) {
  (left, top) = pixels(tab, x, y)
  tab.point_at(css("canvas"), left, top)
}

pub fn drag(tab: BrowserTab, route: [(Int, Int)]) {
  point(tab, route[0].0, route[0].1)
  tab.pointer_down()
  for (x, y) in route[1..] { point(tab, x, y) }
  tab.pointer_up()
}

pub fn set_meters(tab: BrowserTab, slider: Str, meters: Int) { tab.type(slider, "{meters * 100}") }

pub fn drill_at(tab: BrowserTab, x: Int, bearing: Int = 0) {
  set_meters(tab, "Rig", x)
  tab.type("Aim", "{bearing}")
  tab.click("Drill here")
  wait(2s)
}

pub fn readings(tab: BrowserTab) -> List<Text> { tab.texts(css(".reading")) }

pub fn color(tab: BrowserTab, x: Int, y: Int) -> TestColor {
  (left, top) = pixels(tab, x, y)
  tab.color_at(css("canvas"), left, top)
}

// Whether the canvas shows this rock at full strength. Its pattern makes it lighter or darker.
pub fn shows(tab: BrowserTab, x: Int, y: Int, rock: Rock) -> Bool {
  seen = color(tab, x, y)
  (red, green, blue) = pigment.channels(rock)
  light = 100 * seen.g / green
  70 <= light <= 130
    and (seen.r - min(light * red / 100, 255)).abs() < 12
    and (seen.b - min(light * blue / 100, 255)).abs() < 12
}

pub fn add(tab: BrowserTab, kind: Str) {
  tab.click("2. Explain")
  tab.click("Add {kind}")
}

// Enters a fault through the end of the tunnel. The real one leans 24° and slips -44 m.
pub fn add_fault(tab: BrowserTab, lean: Int, slip: Int) {
  add(tab, "Fault")
  tab.type("Lean", "{lean * 10}")
  set_meters(tab, "Slip", slip)
}

pub fn steps(tab: BrowserTab) -> List<Text> { tab.texts(css(".summary")) }

// Whether the canvas has the pale yellow of the seam in the theory.
pub fn suggests_seam(tab: BrowserTab, x: Int, y: Int) -> Bool {
  seen = color(tab, x, y)
  seen.r > 235 and seen.g > 205 and 130 < seen.b < 165
}

// A thin mark is blended with the rock behind it.
pub fn is_tinged_red(tab: BrowserTab, x: Int, y: Int) -> Bool {
  seen = color(tab, x, y)
  seen.r - seen.g > 80
}

// Stops at the question, "Dig the final tunnel?".
pub fn ask_to_dig(tab: BrowserTab) {
  tab.click("3. Tunnel")
  tab.click("Dig the final tunnel")
}

// Answers the question, and doesn't wait for the miners.
pub fn start_digging(tab: BrowserTab) {
  ask_to_dig(tab)
  tab.click("Dig")
}

pub fn dig(tab: BrowserTab) {
  start_digging(tab)
  wait(5s)
}

// What the desk can show, in the order of a game. There's no way back from the verdict.
pub type Panel = drill | explain | tunnel | verdict

pub fn go_to(tab: BrowserTab, panel: Panel) {
  match panel {
    :drill => tab.click("1. Drill")
    :explain => tab.click("2. Explain")
    :tunnel => tab.click("3. Tunnel")
    :verdict => dig(tab)
  }
}

// A game as it's saved, with upright holes from the surface at these many meters east.
pub fn saved_game(places: [Int], is_hard: Bool = false) -> Text {
  holes = places.map(x => `{"rig":"surface","x":X,"bearing":0}`.replace("X", "{x * 100}"))
  `{"holes":[HOLES],"is_hard":HARD}`.replace("HOLES", holes.join(",")).replace("HARD", "{is_hard}")
}

import test_tabs { BrowserTab, css, open_blank_tab, role, wait }
import ../helpers { add, add_fault, dig, drill_at, open, shows, steps }

with test_tabs

test "a reload keeps the cores and the theory" {
  tab = open()
  drill_at(tab, 300)
  add_fault(tab, 24, -30)
  tab.reload()
  expect tab.is_visible("2 of 3 boreholes left") and shows(tab, 300, 85, :sandstone)
  tab.click("2. Explain")
  expect steps(tab) == ["1. Fault at 211 m, leans 24° east, east down 30 m"]
}

test "a reload in the middle of the dig doesn't give the tunnel back" {
  tab = open()
  tab.click("3. Tunnel")
  tab.click("Dig the final tunnel")
  tab.click("Dig")
  tab.reload()
  expect tab.is_visible("Nothing but bare rock.") and shows(tab, 360, 85, :sandstone)
}

test "stars are kept, and the next chapter starts hidden and fresh" {
  set_time_limit(120s)
  tab = open()
  add_fault(tab, 24, -44)
  dig(tab)
  tab.click("Next chapter")
  expect tab.address() == "/?chapter=slope&cliff=3"
  expect tab.is_visible("4 of 4 boreholes left")
  expect not shows(tab, 100, 140, :sandstone) and shows(tab, 42, 130, :sandstone)
  tab.click("2. Explain")
  expect steps(tab).is_empty() and tab.is_disabled("Undo")
  tab.click("Chapters")
  expect tab.texts(role(:menuitem))[..2] == ["1. The Wall ★★★", "2. Leaning Ground ☆☆☆"]
}

test "a chapter shows the most stars that any one of its cliffs has earned" {
  set_time_limit(120s)
  tab = open()
  dig(tab)
  expect first_chapter(tab) == "1. The Wall ☆☆☆"

  // This is the same cliff again, with its game forgotten.
  tab.store(:local, "games", none)
  add_fault(tab, -45, -44)
  dig(tab)
  expect first_chapter(tab) == "1. The Wall ★★☆"
  tab.store(:local, "games", none)
  dig(tab)
  expect tab.count(css(".earned")) == 0 and first_chapter(tab) == "1. The Wall ★★☆"
}

fn first_chapter(tab: BrowserTab) -> Text {
  tab.click("Chapters")
  entry = tab.texts(role(:menuitem))[0]
  tab.press("escape")
  entry
}

test "a game is saved under its chapter and its whole seed" {
  tab = open("/?chapter=slope&cliff=987654")
  tab.click("Drill here")
  expect (tab.stored(:local, "games") else "").starts_with(`{"slope 987654":`)
}

test "a new cliff in the middle of drilling starts clean, and Back returns to the old one" {
  tab = open()
  tab.click("Drill here")
  wait(400ms)
  tab.click("New cliff")
  expect tab.is_enabled("Drill here")
  wait(2s)
  expect tab.address() != "/?chapter=wall&cliff=3"
  expect tab.count(css(".core")) == 3 and tab.is_enabled("Drill here")
  tab.back()
  expect tab.is_visible("2 of 3 boreholes left") and shows(tab, 260, 42, :limestone)
}

test "leaving in the middle of the dig doesn't leave the miners digging for ever" {
  tab = open()
  tab.click("3. Tunnel")
  tab.click("Dig the final tunnel")
  tab.click("Dig")
  wait(600ms)
  tab.click("New cliff")
  tab.back()
  expect tab.is_visible("Nothing but bare rock.") and shows(tab, 360, 85, :sandstone)
}

test "going Back while the question is open digs nothing" {
  tab = open()
  tab.click("New cliff")
  tab.click("3. Tunnel")
  tab.click("Dig the final tunnel")
  tab.back()
  wait(1s)
  expect not tab.is_visible(role(:dialog)) and tab.is_visible("3 of 3 boreholes left")
}

test "a link opens its cliff, which is the one to come back to, and can be shared" {
  tab = open("/?chapter=gap&cliff=77")
  expect tab.is_visible("The Lost Years")
  tab.visit("/?chapter=moon")
  expect tab.address() == "/?chapter=gap&cliff=77"
  tab.click("Share")
  expect (tab.copied() else "").ends_with("/?chapter=gap&cliff=77")
}

test "two tabs share the holes, the theory and the one tunnel" {
  set_time_limit(120s)
  (first, second) = (open(), open())
  drill_at(first, 240)
  drill_at(second, 300)
  expect first.is_visible("1 of 3 boreholes left")
  add(first, "Tilt")
  add(second, "Dike")
  expect steps(first).size == 2 and first.is_disabled("Undo")
  first.click("3. Tunnel")
  first.click("Dig the final tunnel")
  dig(second)
  dug = second.stored(:local, "games")
  first.click("Dig")
  expect first.stored(:local, "games") == dug and first.count(css(".stars")) == 1
}

// A tab that's frozen, or in the back/forward cache, doesn't hear what other tabs save.
fn miss_save(tab: BrowserTab, game: Str) -> Text {
  games = `{"wall 3":GAME}`.replace("GAME", game)
  tab.store(:local, "games", games, is_heard: false)
  games
}

test "a tab that has missed the tunnel can't drill, change the theory or dig another" {
  tab = open()
  saved = miss_save(tab, `{"holes":[],"steps":[],"target":{"x":25000,"y":10000}}`)
  each(drill_at(tab, 300), add(tab, "Fault"), dig(tab))
  expect tab.stored(:local, "games") == saved
  expect tab.is_visible("Nothing but bare rock.") and tab.is_visible("Nothing at all.")
  expect tab.count(css(".core")) == 3
}

test "a tab that has missed the last hole can't drill another" {
  tab = open()
  spent = [240, 280, 320].map(x => `{"rig":"surface","x":X,"bearing":0}`.replace("X", "{x * 100}"))
  _ = miss_save(tab, `{"holes":[HOLES]}`.replace("HOLES", spent.join(",")))
  tab.click("Drill here")
  expect tab.is_visible("0 of 3 boreholes left")
  expect not (tab.stored(:local, "games") else "").contains("26000")

  // The last core is whole, and doesn't come up again as if it were new.
  wait(400ms)
  expect shows(tab, 320, 42, :limestone)
}

const other_theory =
  `{"steps":[{"id":1,"event":{"dike":[5000,0]}},{"id":2,"event":{"erosion":15000}}]}`

test "a tab that has missed a change to the theory doesn't write over it" {
  tab = open()
  _ = miss_save(tab, other_theory)
  add(tab, "Tilt")
  expect steps(tab) == ["1. Dike at 50 m, upright", "2. Erosion to 150 m"]
  expect tab.has_text(css(".toast"), "another tab") and tab.is_disabled("Undo")
  add(tab, "Tilt")
  tab.reload()
  tab.click("2. Explain")
  expect steps(tab).size == 3
}

test "a tab that has missed a change to the theory doesn't spend the tunnel on it unseen" {
  tab = open()
  _ = miss_save(tab, other_theory)
  tab.click("3. Tunnel")
  tab.click("Dig the final tunnel")
  tab.click("Dig")
  expect tab.is_visible("1. Drill") and tab.has_text(css(".toast"), "another tab")
  dig(tab)
  expect tab.texts(css(".story li"))[1..] == ["Dike at 50 m, upright", "Erosion to 150 m"]
}

test "a tunnel isn't dug if another tab changes the theory while the question is open" {
  set_time_limit(120s)
  (first, second) = (open(), open())
  first.click("3. Tunnel")
  first.click("Dig the final tunnel")
  add(second, each("Dike", "Fault"))
  first.click("Dig")
  expect first.is_visible("1. Drill") and first.has_text(css(".toast"), "another tab")
}

test "a damaged save starts the cliff afresh" {
  tab = open_blank_tab()
  step = `{"id":1,"event":{"tilt":30}}`
  for (saved, expected) in [(step, 1), ("{step},{step}", 0), (step.replace("30", "900"), 0)] {
    tab.store(:local, "games", `{"wall 3":{"steps":[STEPS]}}`.replace("STEPS", saved))
    tab.visit("/")
    tab.click("2. Explain")
    expect steps(tab).size == expected
  }
}

test "the game can be played when nothing can be saved" {
  tab = open()
  tab.set_storage_full(true)
  drill_at(tab, 300)
  expect tab.is_visible("2 of 3 boreholes left")
  add_fault(tab, 24, -44)
  dig(tab)
  expect tab.is_visible("Your theory matched 4 of 4 cores.")
}

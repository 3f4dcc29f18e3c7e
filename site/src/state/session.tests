import test_tabs { BrowserTab, css, open_blank_tab, role, wait }
import ../helpers {
  add, add_fault, ask_to_dig, dig, drill_at, hard_wall, heading, open, readings, saved_game, shows,
  start_digging, steps, usual_wall,
}

with test_tabs

test "a reload keeps the cores and the theory" {
  tab = open()
  drill_at(tab, 300)
  add_fault(tab, 24, -30)
  tab.reload()
  expect tab.is_visible("2 of 3 boreholes left") and shows(tab, 300, 85, :sandstone)
  tab.click("2. Explain")
  expect steps(tab) == ["1. Fault at 211 m, leans 24° east, east down 30 m"]
}

test "a reload in the middle of the dig doesn't give the tunnel back" {
  tab = open()
  start_digging(tab)
  tab.reload()
  expect tab.is_visible("Nothing but bare rock.") and shows(tab, 360, 85, :sandstone)
}

test "stars are kept, and the next chapter starts hidden and fresh" {
  set_time_limit(120s)
  tab = open()
  add_fault(tab, 24, -44)
  dig(tab)
  tab.click("Next chapter")
  expect tab.address() == "/?chapter=slope&cliff=3"
  expect tab.is_visible("4 of 4 boreholes left")
  expect not shows(tab, 100, 140, :sandstone) and shows(tab, 42, 130, :sandstone)
  tab.click("2. Explain")
  expect steps(tab).is_empty() and tab.is_disabled("Undo")
  tab.click("Chapters")
  expect tab.texts(role(:menuitem))[..2] == ["1. The Wall ★★★", "2. Leaning Ground ☆☆☆"]
}

test "a chapter shows the most stars that any one of its cliffs has earned" {
  set_time_limit(120s)
  tab = open()
  dig(tab)
  expect first_chapter(tab) == "1. The Wall ☆☆☆"

  // This is the same cliff again, with its game forgotten.
  tab.store(:local, "games", none)
  add_fault(tab, -45, -44)
  dig(tab)
  expect first_chapter(tab) == "1. The Wall ★★☆"
  tab.store(:local, "games", none)
  dig(tab)
  expect tab.count(css(".earned")) == 0 and first_chapter(tab) == "1. The Wall ★★☆"
}

fn first_chapter(tab: BrowserTab) -> Text {
  tab.click("Chapters")
  entry = tab.texts(role(:menuitem))[0]
  tab.press("escape")
  entry
}

test "a game is saved under its chapter and its whole seed" {
  tab = open("/?chapter=slope&cliff=987654")
  tab.click("Drill here")
  expect (tab.stored(:local, "games") else "").starts_with(`{"slope 987654":`)
}

test "a new cliff in the middle of drilling starts clean, and Back returns to the old one" {
  tab = open()
  tab.click("Drill here")
  wait(400ms)
  tab.click("New cliff")
  expect tab.is_enabled("Drill here")
  wait(2s)
  expect tab.address() != "/?chapter=wall&cliff=3"
  expect tab.count(css(".core")) == 3 and tab.is_enabled("Drill here")
  tab.back()
  expect tab.is_visible("2 of 3 boreholes left") and shows(tab, 260, 42, :limestone)
}

test "leaving in the middle of the dig doesn't leave the miners digging for ever" {
  tab = open()
  start_digging(tab)
  wait(600ms)
  tab.click("New cliff")
  tab.back()
  expect tab.is_visible("Nothing but bare rock.") and shows(tab, 360, 85, :sandstone)
}

test "going Back while the question is open digs nothing" {
  tab = open()
  tab.click("New cliff")
  ask_to_dig(tab)
  tab.back()
  wait(1s)
  expect not tab.is_visible(role(:dialog)) and tab.is_visible("3 of 3 boreholes left")
}

test "a link opens its cliff, which is the one to come back to, and can be shared" {
  tab = open("/?chapter=gap&cliff=77")
  expect tab.is_visible("The Lost Years")
  tab.visit("/?chapter=moon")
  expect tab.address() == "/?chapter=gap&cliff=77"
  tab.click("Share")
  expect (tab.copied() else "").ends_with("/?chapter=gap&cliff=77")
}

test "two tabs share the holes, the theory and the one tunnel" {
  set_time_limit(120s)
  (first, second) = (open(), open())
  drill_at(first, 240)
  drill_at(second, 300)
  expect first.is_visible("1 of 3 boreholes left")
  add(first, "Tilt")
  add(second, "Dike")
  expect steps(first).size == 2 and first.is_disabled("Undo")
  ask_to_dig(first)
  dig(second)
  dug = second.stored(:local, "games")
  first.click("Dig")
  expect first.stored(:local, "games") == dug and first.count(css(".stars")) == 1
}

// A tab that's frozen, or in the back/forward cache, doesn't hear what other tabs save.
fn miss_save(tab: BrowserTab, game: Str) -> Text {
  games = `{"wall 3":GAME}`.replace("GAME", game)
  tab.store(:local, "games", games, is_heard: false)
  games
}

test "a tab that has missed the tunnel can't drill, change the theory or dig another" {
  tab = open()
  saved = miss_save(tab, `{"holes":[],"steps":[],"target":{"x":25000,"y":10000}}`)
  each(drill_at(tab, 300), add(tab, "Fault"), dig(tab))
  expect tab.stored(:local, "games") == saved
  expect tab.is_visible("Nothing but bare rock.") and tab.is_visible("Nothing at all.")
  expect tab.count(css(".core")) == 3
}

test "a tab that has missed the last hole can't drill another" {
  tab = open()
  _ = miss_save(tab, saved_game([240, 280, 320]))
  tab.click("Drill here")
  expect tab.is_visible("0 of 3 boreholes left")
  expect not (tab.stored(:local, "games") else "").contains("26000")

  // The last core is whole, and doesn't come up again as if it were new.
  wait(400ms)
  expect shows(tab, 320, 42, :limestone)
}

const other_theory =
  `{"steps":[{"id":1,"event":{"dike":[5000,0]}},{"id":2,"event":{"erosion":15000}}]}`

test "a tab that has missed a change to the theory doesn't write over it" {
  tab = open()
  _ = miss_save(tab, other_theory)
  add(tab, "Tilt")
  expect steps(tab) == ["1. Dike at 50 m, upright", "2. Erosion to 150 m"]
  expect tab.has_text(css(".toast"), "another tab") and tab.is_disabled("Undo")
  add(tab, "Tilt")
  tab.reload()
  tab.click("2. Explain")
  expect steps(tab).size == 3
}

test "a tab that has missed a change to the theory doesn't spend the tunnel on it unseen" {
  tab = open()
  _ = miss_save(tab, other_theory)
  start_digging(tab)
  expect tab.is_visible("1. Drill") and tab.has_text(css(".toast"), "another tab")
  dig(tab)
  expect tab.texts(css(".story li"))[1..] == ["Dike at 50 m, upright", "Erosion to 150 m"]
}

test "a tunnel isn't dug if another tab changes the theory while the question is open" {
  set_time_limit(120s)
  (first, second) = (open(), open())
  ask_to_dig(first)
  add(second, each("Dike", "Fault"))
  first.click("Dig")
  expect first.is_visible("1. Drill") and first.has_text(css(".toast"), "another tab")
}

test "a damaged save starts the cliff afresh" {
  tab = open_blank_tab()
  step = `{"id":1,"event":{"tilt":30}}`
  for (saved, expected) in [(step, 1), ("{step},{step}", 0), (step.replace("30", "900"), 0)] {
    tab.store(:local, "games", `{"wall 3":{"steps":[STEPS]}}`.replace("STEPS", saved))
    tab.visit("/")
    tab.click("2. Explain")
    expect steps(tab).size == expected
  }
}

test "the game can be played when nothing can be saved" {
  tab = open()
  tab.set_storage_full(true)
  drill_at(tab, 300)
  expect tab.is_visible("2 of 3 boreholes left")
  add_fault(tab, 24, -44)
  dig(tab)
  expect tab.is_visible("Your theory matched 4 of 4 cores.")
}

fn choose_first_chapter(tab: BrowserTab) {
  tab.click("Chapters")
  tab.click(css("[role=menuitem]", text: "1. The Wall ☆☆☆"))
}

test "a hard game has a hole fewer, in the same rock, and can be reloaded and shared" {
  set_time_limit(120s)
  tab = open(hard_wall)
  expect heading(tab) == "Chapter 1 · Cliff 3 · Hard" and tab.is_visible("2 of 2 boreholes left")
  for x in [120, 300] { drill_at(tab, x) }
  for _ in 0..2 {
    expect tab.is_visible("0 of 2 boreholes left") and not tab.is_visible("Drill here")
    tab.reload()
  }

  tab.click("Log of Core B")
  expect tab.texts(css(".bed"))[6] == "Gold seam 6.0 m thick Depth 150.0 m, height 58.5 m"
  tab.click("Share")
  expect (tab.copied() else "").ends_with(hard_wall)
}

test "a game that was begun as a hard one stays so, and its address is put right" {
  tab = open(hard_wall)
  drill_at(tab, 300)
  for address in [usual_wall, "/", "{usual_wall}&hard=0", "/?hard=1&chapter=wall&cliff=3"] {
    tab.visit(address)
    expect tab.address() == hard_wall and tab.is_visible("1 of 2 boreholes left")
  }

  choose_first_chapter(tab)
  expect tab.address() == hard_wall and heading(tab) == "Chapter 1 · Cliff 3 · Hard"
}

test "a game that was begun as a usual one stays so, and its address is put right" {
  tab = open(usual_wall)
  drill_at(tab, 300)
  tab.visit(hard_wall)
  expect tab.address() == usual_wall and tab.is_visible("2 of 3 boreholes left")
  expect heading(tab) == "Chapter 1 · Cliff 3"
}

test "an address that's already right keeps whatever else it has" {
  (opened, kept) = each(
    ("{usual_wall}&from=a", "{usual_wall}&from=a"),
    ("{usual_wall}&hard=yes", "{usual_wall}&hard=yes"),
    ("{usual_wall}&from=a&hard=1", "{usual_wall}&from=a&hard=1"),
    ("{hard_wall}&from=a", hard_wall),
  )
  expect open(opened).address() == kept
}

test "a theory fixes nothing, and only hard=1 means hard" {
  tab = open(hard_wall)
  add_fault(tab, 24, -44)
  for value in ["yes", "", "01", "11"] {
    tab.visit("{usual_wall}&hard={value}")
    expect heading(tab) == "Chapter 1 · Cliff 3" and tab.is_visible("3 of 3 boreholes left")
  }

  tab.click("2. Explain")
  expect steps(tab) == ["1. Fault at 211 m, leans 24° east, east down 44 m"]
  tab.visit(hard_wall)
  choose_first_chapter(tab)
  expect tab.address() == usual_wall and tab.is_visible("3 of 3 boreholes left")
}

test "a cliff whose seam is beyond 50 m opens as a usual game, and says why" {
  tab = open("/?chapter=wall&cliff=4&hard=1")
  expect tab.address() == "/?chapter=wall&cliff=4" and tab.is_visible("3 of 3 boreholes left")
  expect tab.count(css(".toast")) == 1
    and tab.has_text(css(".toast"), "can't be won as a hard game")
}

test "the first tab to drill fixes the game in both" {
  set_time_limit(120s)
  (usual, hard) = (open(usual_wall), open(hard_wall))
  expect usual.is_visible("3 of 3 boreholes left") and hard.is_visible("2 of 2 boreholes left")
  (first, address, left) = each((hard, hard_wall, "1 of 2"), (usual, usual_wall, "2 of 3"))
  drill_at(first, 300)
  for tab in [usual, hard] {
    expect tab.address() == address and tab.is_visible("{left} boreholes left")
  }
}

test "a usual tab that has missed a hard game's last hole can't drill another" {
  tab = open()
  saved = miss_save(tab, saved_game([120, 300], is_hard: true))
  tab.click("Drill here")
  expect tab.stored(:local, "games") == saved
  expect tab.is_visible("0 of 2 boreholes left") and tab.address() == hard_wall
}

test "a usual tab that has missed a hard game's start can't dig beyond 50 m" {
  tab = open()
  tab.click("3. Tunnel")
  tab.type("Target", "60")
  expect readings(tab) == ["69 m east, 0 m up"]
  saved = miss_save(tab, saved_game([120], is_hard: true))
  start_digging(tab)
  expect tab.stored(:local, "games") == saved and tab.has_text(css(".toast"), "too long")
  expect readings(tab) == ["50 m east, 0 m up"] and tab.address() == hard_wall
}

test "going Back to a hard game while the question is open digs nothing" {
  tab = open(hard_wall)
  choose_first_chapter(tab)
  ask_to_dig(tab)
  tab.back()
  wait(1s)
  expect not tab.is_visible(role(:dialog)) and tab.address() == hard_wall
}

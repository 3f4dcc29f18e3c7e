import test_tabs { BrowserTab, css }
import ../game/chapter { Seed }
import ../game/generator
import ../helpers { add_fault, dig, hard_wall, heading, open, saved_game }

with test_tabs

fn seed_of(tab: BrowserTab) -> Seed {
  digits = tab.address().cut_text("cliff=").1?.cut('&').0
  Seed.of(digits?.to_int() else -1) else panic("the address names a cliff")
}

test "Hard cliff opens a hard game of this chapter, and New cliff a usual one" {
  tab = open("/?chapter=slope&cliff=3")
  tab.press_in("New cliff", "tab")
  expect tab.is_focused("Hard cliff")
  tab.press("enter")
  seed = seed_of(tab)
  expect seed != 3 and tab.address() == "/?chapter=slope&cliff={seed}&hard=1"
  expect heading(tab) == "Chapter 2 · Cliff {seed} · Hard"
    and tab.is_visible("3 of 3 boreholes left")
  tab.click("New cliff")
  expect tab.address() == "/?chapter=slope&cliff={seed_of(tab)}"
  expect tab.is_visible("4 of 4 boreholes left")
}

// One cliff in seven would fail this, if they were taken as they came.
test "every hard cliff has its lost seam within 50 m" {
  set_time_limit(120s)
  tab = open()
  for _ in 0..30 {
    tab.click("Hard cliff")
    found = generator.generate(:wall, seed_of(tab))
    expect found.usual_targets.any(at => found.workings.face().distance(at) <= 50_00)
    expect heading(tab).ends_with("Hard")
  }
}

// A test's random numbers are the same on every run, and this is the first cliff that they give.
const first_drawn = 359_800

test "a random cliff isn't one that's fixed the other way" {
  (button, is_fixed_hard) = (each("Hard cliff", "New cliff"), each(true, false))
  tab = open()
  game = saved_game([300], is_hard: is_fixed_hard)
  tab.store(:local, "games", "\{\"wall {first_drawn}\":{game}}")
  tab.click(button)
  is_hard = button == "Hard cliff"
  expect heading(tab).ends_with("Hard") == is_hard
  expect (seed_of(tab) == first_drawn) == (is_fixed_hard == is_hard)
}

test "a random cliff isn't the one that's open" {
  tab = open("/?chapter=wall&cliff={first_drawn}")
  tab.click("New cliff")
  expect seed_of(tab) != first_drawn
}

test "after a hard game, another like it is hard, and the next chapter isn't" {
  set_time_limit(120s)
  tab = open(hard_wall)
  add_fault(tab, 24, -44)
  dig(tab)
  tab.click("Another like this")
  expect seed_of(tab) != 3 and heading(tab) == "Chapter 1 · Cliff {seed_of(tab)} · Hard"
  tab.back()
  tab.click("Next chapter")
  expect tab.address() == "/?chapter=slope&cliff=3" and tab.is_visible("4 of 4 boreholes left")
}

test "after a usual game, another like it is usual" {
  tab = open()
  dig(tab)
  tab.click("Another like this")
  expect seed_of(tab) != 3 and heading(tab) == "Chapter 1 · Cliff {seed_of(tab)}"
}

test "Hard cliff fits on a phone" {
  tab = open()
  tab.resize(360, 740)
  tab.click("Hard cliff")
  button = tab.bounding_box("Hard cliff")
  expect button.width >= 24.0 and button.x + button.width <= 360.0
  expect heading(tab).ends_with("Hard") and not tab.overflows_horizontally(css("html"))
}

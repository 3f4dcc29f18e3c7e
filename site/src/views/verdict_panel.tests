import test_tabs { css, in_row, wait }
import ../helpers { add, caption, color, dig, open, shows }

with test_tabs

test "the real history replays from flat beds, and ends on the revealed cliff" {
  set_time_limit(120s)
  tab = open()
  dig(tab)
  tab.click(in_row("What really happened", "Replay"))
  wait(1s)
  expect caption(tab) == "Long ago, the beds were laid down flat."
  expect shows(tab, 350, 88, :limestone) and shows(tab, 350, 230, :siltstone)
  wait(3500ms)
  expect caption(tab) == "1. Fault: at 211 m, leans 24° east, east down 44 m"
  expect shows(tab, 350, 88, :sandstone) and tab.count(css(".playing")) == 1
  wait(2s)
  expect caption(tab) == "Last, the weather carved today's hills."
  wait(3s)
  expect not tab.is_visible("Stop") and not shows(tab, 350, 230, :siltstone)
}

test "the player's own theory replays in its order, and can be stopped" {
  set_time_limit(120s)
  tab = open()
  for kind in ["Erosion", "Flood"] { add(tab, kind) }
  dig(tab)
  tab.click(in_row("What really happened", "Replay"))
  tab.click(in_row("What you thought", "Replay"))
  wait(4500ms)
  expect caption(tab) == "1. Erosion: to 150 m"
  expect shows(tab, 100, 130, :sandstone) and color(tab, 100, 170).r > 240
  wait(2600ms)
  expect shows(tab, 100, 220, :chalk)
  tab.click("Stop")
  expect shows(tab, 100, 170, :mudstone) and tab.count("Replay") == 2
}

test "the last chapter's verdict offers another cliff, and no next chapter" {
  set_time_limit(120s)
  tab = open("/?chapter=deep&cliff=3")
  dig(tab)
  expect tab.texts(css(".onward > *")) == ["Another like this"]
}

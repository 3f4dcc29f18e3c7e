import test_tabs { css, wait }
import ../helpers { add_fault, drill_at, open, start_digging }

with test_tabs

type Interruption =
  | dig
  | dig_elsewhere(is_heard: Bool)
  | revise_elsewhere(is_heard: Bool)
  | drill
  | leave

const interruptions: List<Interruption> = [
  :dig, :dig_elsewhere(true), :dig_elsewhere(false), :revise_elsewhere(true),
  :revise_elsewhere(false), :drill, :leave,
]

test "whatever happens while Fine-tune works, it reports only a gain that it has saved" {
  set_time_limit(240s)
  tab = open()
  drill_at(tab, 300)
  add_fault(tab, 24, -40)
  tab.click("Fine-tune")
  saved = tab.stored(:local, "games") else panic("the theory is saved")
  match each(interruptions) {
    :dig => {
      tab.click("3. Tunnel")
      if tab.is_enabled("Dig the final tunnel") { start_digging(tab) }
    }
    :dig_elsewhere(is_heard) => {
      dug = saved.replace(`"steps"`, `"target":{"x":23700,"y":6000},"steps"`)
      tab.store(:local, "games", dug, is_heard: is_heard)
    }
    :revise_elsewhere(is_heard) =>
      tab.store(:local, "games", saved.replace("-4000", "-2000"), is_heard: is_heard)
    :drill => {
      tab.click("1. Drill")
      drill_at(tab, 340)
    }
    :leave => tab.click("New cliff")
  }

  wait(1s)
  is_tuned = (tab.stored(:local, "games") else "").contains("-4400")
  reports = tab.texts(css(".toast")).filter(text => text.starts_with("Fine-tuning took"))
  expect reports.size == if is_tuned { 1 } else { 0 }
  expect reports.all(text => text.contains("from 70% to 100%"))
}

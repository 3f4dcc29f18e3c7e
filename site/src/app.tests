import test_tabs { css }
import ./helpers { open, shows }

with test_tabs

test "the first screen shows the shaft and the wall, and hides the rest" {
  tab = open()
  expect shows(tab, 42, 130, :sandstone) and shows(tab, 42, 170, :mudstone)
  expect shows(tab, 217, 100, :bluestone)
  expect not shows(tab, 100, 130, :sandstone) and not shows(tab, 300, 56, :seam)
}

test "the page fits a phone" {
  tab = open()
  tab.resize(360, 740)
  expect not tab.overflows_horizontally(css("html"))
}

import test_tabs { css, open_tab, wait }

test "the cliff is painted under a blue sky" with test_tabs {
  tab = open_tab("/")
  wait(1s)
  tab.click("Another cliff")
  sky = tab.color_at(css("canvas"), 500.0, 2.0)
  expect sky.b > sky.r

  // The seam is always 100 m up at the shaft.
  seam = tab.color_at(css("canvas"), 100.0, 350.0)
  expect seam.r > 230 and seam.b < 60
}

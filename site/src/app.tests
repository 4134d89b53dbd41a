import test_tabs { css, open_blank_tab, wait }

test "the foil, its slots, its glow and its clamps are drawn" with test_tabs {
  set_time_limit(120s)
  tab = open_blank_tab()
  tab.add_gpu()
  tab.resize(920, 520)
  tab.visit("/")
  tab.set_gpu_drawing(false)
  wait(2s)
  tab.set_gpu_drawing(true)
  wait(50ms)
  expect tab.color_at(css("canvas"), 330.0, 127.0).r > 240
  expect tab.color_at(css("canvas"), 265.0, 60.0).r < 70
  expect 90 < tab.color_at(css("canvas"), 120.0, 400.0).r < 170
}

import test_tabs { css, open_tab, wait }
import ./viewing { Spot, color, hue, look_after, on_foil, on_slice, open_kitchen }

with test_tabs

const in_window = Spot { x: 143, y: 76 }
const popped_up = Spot { x: 143, y: 41.5 }

test "it opens on a glowing heart, wired to a toaster with bread in it" {
  set_time_limit(180s)
  tab = open_kitchen()
  look_after(tab, 2s)
  expect hue(tab, on_foil(53, 17.5)) == :fiery
  expect hue(tab, on_foil(40, 4)) == :dark
  expect hue(tab, on_foil(40, 42)) == :gray
  expect hue(tab, on_foil(-2.8, 41.2)) == :red
  expect hue(tab, on_foil(82.8, 41.2)) == :blue
  expect hue(tab, Spot { x: 27.4, y: 98 }) == :red
  expect hue(tab, Spot { x: 165, y: 65 }) == :red
  expect hue(tab, in_window) == :cream
  expect hue(tab, popped_up) != :cream
}

test "the toast pops up with the heart on it, and the foil cools" {
  set_time_limit(180s)
  tab = open_kitchen()
  look_after(tab, 12s)
  expect hue(tab, on_slice(popped_up, 32, 53, 17.5)) == :brown
  expect hue(tab, on_slice(popped_up, 32, 55, 62.5)) == :cream
  expect hue(tab, popped_up) == :cream
  expect hue(tab, in_window) == :dark
  expect color(tab, on_foil(53, 17.5)).r < 150
}

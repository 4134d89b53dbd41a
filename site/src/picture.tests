// What the page draws, on a software GPU.
import test_tabs { BrowserTab, becomes_true, css, open_blank_tab, open_tab, wait }
import ./viewing {
  Spot, choose_design, click_at, color, colors_down, drag, hour_shown, hue, in_window, is_knob,
  look_after, main_hue, on_foil, on_slice, open_kitchen, point,
}

with test_tabs

// ## The toaster and the room

const popped_up = Spot { x: 143, y: 41.5 }
const lamp = Spot { x: 117.5, y: 69 }
const lever_up = Spot { x: 180.5, y: 69.6 }
const lever_down = Spot { x: 180.5, y: 88.6 }

test "it opens on a glowing heart, wired to a toaster with bread in it" {
  set_time_limit(180s)
  tab = open_kitchen()
  look_after(tab, 2s)
  expect main_hue(tab, on_foil(53, 17.5)) == :fiery
  expect hue(tab, on_foil(40, 4)) == :dark
  expect hue(tab, on_foil(40, 42)) == :gray
  expect hue(tab, on_foil(-2.8, 41.2)) == :red
  expect hue(tab, on_foil(82.8, 41.2)) == :blue

  // Only the left clamp's sign has an upright bar.
  expect [-1.6, 81.6].map(x => hue(tab, on_foil(x, 41))) == [:gray, :blue]
  expect hue(tab, Spot { x: 27.4, y: 98 }) == :red
  expect hue(tab, Spot { x: 165, y: 65 }) == :red
  expect hue(tab, in_window) == :cream
  expect hue(tab, popped_up) != :cream
  expect hue(tab, Spot { x: 102.5, y: 71.1 }) == :blue
  expect hue(tab, lamp) == :fiery
  expect is_knob(tab, lever_down) and not is_knob(tab, lever_up)

  // At 700 watts, the power dial's pointer is at ten o'clock.
  expect [167.1, 170.1].map(x => hue(tab, Spot { x, y: 73.1 })) == [:dark, :gray]
}

test "the toast pops up with the heart on it, the foil cools, and the print is hung up" {
  set_time_limit(1200s)
  tab = open_kitchen()
  look_after(tab, 12s)
  expect hue(tab, on_slice(popped_up, 32, 53, 17.5)) == :brown
  expect hue(tab, on_slice(popped_up, 32, 55, 62.5)) == :cream
  expect hue(tab, popped_up) == :cream
  expect hue(tab, in_window) == :dark
  expect color(tab, lamp).r < 120
  expect is_knob(tab, lever_up) and not is_knob(tab, lever_down)

  // The heat has left the ribbon blue, and the cooler tip of the heart's notch the color of straw.
  expect main_hue(tab, on_foil(53, 17.5)) == :blue
  expect colors_down(tab, 40, 27, 4).any(seen => seen.r > seen.g and seen.g > Int(seen.b) + 10)

  first_print = Spot { x: 114, y: 13.2 }
  expect hue(tab, first_print) != :cream
  tab.click("Toast")
  look_after(tab, 3s)
  expect hue(tab, first_print) == :cream
  expect hue(tab, on_slice(first_print, 17, 53, 17.5)) == :brown
  expect hue(tab, in_window) == :cream

  // The next print gets the next peg, and is paler, since it's popped up early.
  second_print = Spot { x: 133.4, y: 14.4 }
  expect hue(tab, second_print) != :cream
  tab.click("Pop it up")
  wait(100ms)
  tab.click("Toast")
  look_after(tab, 3s)
  expect [first_print, second_print].map(print => hue(tab, print)) == [:cream, :cream]
  expect color(tab, on_slice(second_print, 17, 53, 17.5)).g > 150
}

test "the toaster's dials follow the sliders, and its timer runs down" {
  set_time_limit(180s)
  tab = open_kitchen()
  dials = [Spot { x: 168.6, y: 74 }, Spot { x: 168.6, y: 85.5 }]
  tab.type("Power", "400")
  tab.type("Timer", "25")
  look_after(tab, 100ms)
  expect dials.map(dial => hour_shown(tab, dial)) == [9, 3]

  // Each dial is halfway round at twelve o'clock, and the timer's takes 3.3 seconds to the hour.
  tab.type("Power", "1250")
  look_after(tab, 3s)
  expect dials.map(dial => hour_shown(tab, dial)) == [12, 2]
}

test "the hot foil reddens the wall and the toaster's lining" {
  set_time_limit(180s)
  tab = open_kitchen()
  (wall, lining) = (Spot { x: 4, y: 30 }, Spot { x: 126.6, y: 76 })
  look_after(tab, 0s)
  cold_wall = Int(color(tab, wall).r)
  expect hue(tab, lining) == :dark
  look_after(tab, 3s)
  expect color(tab, wall).r > cold_wall + 4 and color(tab, lining).r > 120
}

test "burning toast sends smoke up over the green wall" {
  set_time_limit(720s)
  tab = open_kitchen()
  tab.type("Power", "1000")
  tab.type("Timer", "30")

  // These spots miss the grout between the tiles.
  over_slot = List.filled_by(12, k => Spot { x: 131 + 2 * F64(k), y: 48 })
  look_after(tab, 100ms)
  expect over_slot.all(spot => hue(tab, spot) == :green)
  look_after(tab, 15s)
  expect over_slot.count(spot => hue(tab, spot) is :gray | :dark) > 6
}

// ## The foil

test "lines and tracers show the current, and the island has neither" {
  set_time_limit(180s)
  tab = open_kitchen()
  look_after(tab, 2s)
  lead = [3.0, 4.0, 5.0, 6.0, 8.0].flat_map(x => colors_down(tab, x, 32, 12))
  expect lead.any(seen => seen.r < 90 and seen.b > seen.r + 25)
  expect lead.any(seen => seen.b > 200)
  expect colors_down(tab, 40, 36, 12).all(seen => seen.b < 180 and seen.b < Int(seen.r) + 20)
}

test "a drag cuts under the pointer, the mirror doubles it, and tape mends it" {
  set_time_limit(180s)
  tab = open_kitchen()
  drag(tab, on_foil(8, 60), on_foil(20, 60))
  tab.click("Punch")
  tab.click("Mirror")
  drag(tab, on_foil(8, 72), on_foil(24, 72))
  tab.press("4")
  tab.press("m")
  drag(tab, on_foil(12, 68), on_foil(12, 76))
  tab.press("1")
  click_at(tab, on_foil(36, 38))
  point(tab, on_foil(36, 50))
  look_after(tab, 100ms)
  expect [14.0, 66.0].map(x => hue(tab, on_foil(x, 60))) == [:dark, :gray]
  expect [12.0, 20.0, 60.0, 68.0].map(x => hue(tab, on_foil(x, 72))) == [:gray, :dark, :dark, :dark]

  // The knife follows the pointer, and doesn't cut unless it's pressed.
  expect hue(tab, on_foil(44.4, 37.5)) == :yellow
  expect hue(tab, on_foil(36, 42)) == :gray
}

test "the inventor cuts the design that's chosen, and then toasts it" {
  set_time_limit(180s)
  tab = open_kitchen()
  expect tab.attribute("Watch", "aria-pressed") == "true"
  expect tab.texts(css(".hint")) == ["Drag across the foil to cut it, or press Draw."]
  choose_design(tab, "Switchback")

  // She cuts two cells in each step, so she's about 30 cells down the first slot.
  look_after(tab, 150ms)
  expect [10.0, 50.0].map(y => hue(tab, on_foil(13.5, y))) == [:dark, :gray]
  expect colors_down(tab, 22, 10, 16).any(seen => seen.b > 190 and seen.r < 100)
  expect tab.attribute("Watch", "aria-pressed") == "false" and tab.count(css(".hint")) == 0
  look_after(tab, 6s)
  expect hue(tab, on_foil(13.5, 62)) == :fiery
}

test "melting foil throws sparks, and leaves slag" {
  set_time_limit(180s)
  tab = open_kitchen()
  choose_design(tab, "Zipper")
  look_after(tab, 6500ms)

  // This foil is beside the seam, and never gets hot enough to glow.
  beside_seam = [31.0, 33.0, 35.0].flat_map(x => colors_down(tab, x, 24, 20))
  expect beside_seam.any(seen => seen.r > 240 and seen.b < 200)

  // The top bridge has melted, and the bottom one is still bluish steel.
  expect hue(tab, on_foil(40, 4.5)) == :brown
  whole = color(tab, on_foil(40, 76.5))
  expect whole.b > whole.r > 70
}

test "Flip shows the design upside down at once, whatever the tool, and F turns it back" {
  set_time_limit(180s)
  tab = open_kitchen()
  choose_design(tab, "Blank sheet")
  drag(tab, on_foil(20, 10), on_foil(30, 10))
  tab.click("Tape")
  tab.click("Mirror")
  spots = [on_foil(25, 10), on_foil(25, 70), on_foil(55, 70)]
  tab.click("Flip")
  look_after(tab, 0s)
  expect spots.map(spot => hue(tab, spot) == :dark) == [false, true, false]
  tab.press("f")
  look_after(tab, 0s)
  expect spots.map(spot => hue(tab, spot) == :dark) == [true, false, false]
}

// ## The paper

test "a pencil line is drawn on paper, wired up, and cut into a ribbon that glows" {
  set_time_limit(1200s)
  tab = open_kitchen()
  tab.click("Draw")
  wait(100ms)
  expect tab.is_disabled("Cut it out") and tab.is_disabled("Knife") and tab.is_disabled("Undo")
  drag(tab, on_foil(15, 42.5), on_foil(25, 42.5))
  wait(100ms)
  tab.click("Undo")
  drag(tab, on_foil(27.5, 20), on_foil(27.5, 60))
  point(tab, on_foil(47, 47))
  look_after(tab, 100ms)
  expect hue(tab, on_foil(27.5, 42.5)) == :dark and color(tab, on_foil(22.5, 42.5)).r > 210
  expect hue(tab, on_foil(53, 39)) == :yellow

  // She has made up her mind, and is showing the wire.
  tab.click("Cut it out")
  look_after(tab, 2200ms)
  expect color(tab, on_foil(28.4, 42.5)).b < 70 and color(tab, on_foil(28.4, 42.5)).r > 210
  expect hue(tab, on_foil(76, 40.5)) == :blue
  look_after(tab, 6s)
  expect main_hue(tab, on_foil(27.5, 42.5)) == :fiery
  expect [25.5, 29.5].map(x => color(tab, on_foil(x, 42.5)).r < 200) == [true, true]
  look_after(tab, 3s)
  (left, right) = (on_slice(in_window, 32, 27.5, 42.5), on_slice(in_window, 32, 52.5, 42.5))
  expect color(tab, left).g < 150 and hue(tab, right) == :cream

  // She sets the power for 40 cells of ribbon and about 80 of lead.
  expect tab.texts(css(".dial b")) == ["200 W", "10 s"]
}

// A letter V, whose point the first sheet misses.
fn cut_out_a_v(tab: BrowserTab) {
  tab.click("Draw")
  wait(100ms)
  point(tab, on_foil(33, 20))
  tab.pointer_down()
  point(tab, on_foil(40, 60))
  point(tab, on_foil(47, 20))
  tab.pointer_up()
  wait(100ms)
  tab.click("Cut it out")
}

test "while she plans a second sheet, the paper has what's missing in pink, beside the slice" {
  set_time_limit(300s)
  tab = open_kitchen()
  cut_out_a_v(tab)
  expect becomes_true(20s, () => tab.has_text(css(".caption"), "planning the pink parts"))
  look_after(tab, 1500ms)
  (missing, printed) = (color(tab, on_foil(40, 59.5)), color(tab, on_foil(34.75, 30)))
  expect missing.r > 200 and missing.g < 90 and missing.b > 140
  expect hue(tab, on_foil(34.75, 30)) == :gray and printed.r < 150
  expect hue(tab, on_slice(popped_up, 32, 34.75, 30)) == :brown
  expect hue(tab, on_slice(popped_up, 32, 40, 60)) == :cream
  expect not tab.is_disabled("Toast")
}

// ## Other machines

test "on a phone the foil is above the toaster, and a second finger doesn't slash it" {
  set_time_limit(180s)
  tab = open_blank_tab()
  tab.add_gpu()
  tab.add_touch_screen()
  tab.resize(390, 800)
  tab.visit("/")
  tab.set_gpu_drawing(false)
  expect not tab.overflows_horizontally(css("html"))

  // Here the room is 104 by 152, and the foil's corner is at (12, 7).
  box = tab.bounding_box(css("canvas"))
  scale = min(box.width / 104, box.height / 152)
  (left, top) = (box.width / 2 - 40 * scale, box.height / 2 - 69 * scale)
  tab.finger_down(css("canvas"), left + 10 * scale, top + 70 * scale)
  tab.finger_down(css("canvas"), left + 70 * scale, top + 70 * scale, finger: 2)
  tab.finger_move(css("canvas"), left + 60 * scale, top + 70 * scale, finger: 2)
  tab.finger_move(css("canvas"), left + 24 * scale, top + 70 * scale)
  look_after(tab, 100ms)
  is_cut = [17.0, 32.0, 65.0].map(
    x => tab.color_at(css("canvas"), left + x * scale, top + 70 * scale).b < 60
  )
  expect is_cut == [true, false, false]
  enamel = tab.color_at(css("canvas"), left + 81 * scale, top + 117 * scale)
  expect enamel.r > 150 and enamel.g < 90
}

test "the page says so if there's no GPU, and draws again after losing one" {
  set_time_limit(180s)
  plain = open_tab("/")
  wait(100ms)
  expect plain.is_visible("This page needs a browser with WebGPU.")
  plain.close()

  tab = open_kitchen()
  look_after(tab, 100ms)
  tab.lose_gpu(missing_for: 1s)
  look_after(tab, 3s)
  expect main_hue(tab, on_foil(53, 17.5)) == :fiery
}

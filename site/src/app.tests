import test_tabs { BoundingBox, BrowserTab, becomes_true, css, open_blank_tab, open_tab, wait }
import ./designs { Design }
import ./drawings { ann }
import ./playing { percent_in }
import ./viewing {
  Spot, choose_design, color, colors_down, drag, hour_shown, hue, is_knob, look_after, main_hue,
  on_foil, on_slice, open_kitchen, point,
}

with test_tabs

const in_window = Spot { x: 143, y: 76 }
const popped_up = Spot { x: 143, y: 41.5 }
const lamp = Spot { x: 117.5, y: 69 }
const lever_up = Spot { x: 180.5, y: 69.6 }
const lever_down = Spot { x: 180.5, y: 88.6 }

test "it opens on a glowing heart, wired to a toaster with bread in it" {
  set_time_limit(180s)
  tab = open_kitchen()
  look_after(tab, 2s)
  expect main_hue(tab, on_foil(53, 17.5)) == :fiery
  expect hue(tab, on_foil(40, 4)) == :dark
  expect hue(tab, on_foil(40, 42)) == :gray
  expect hue(tab, on_foil(-2.8, 41.2)) == :red
  expect hue(tab, on_foil(82.8, 41.2)) == :blue

  // Only the left clamp's sign has an upright bar.
  expect [-1.6, 81.6].map(x => hue(tab, on_foil(x, 41))) == [:gray, :blue]
  expect hue(tab, Spot { x: 27.4, y: 98 }) == :red
  expect hue(tab, Spot { x: 165, y: 65 }) == :red
  expect hue(tab, in_window) == :cream
  expect hue(tab, popped_up) != :cream
  expect hue(tab, Spot { x: 102.5, y: 71.1 }) == :blue
  expect hue(tab, lamp) == :fiery
  expect is_knob(tab, lever_down) and not is_knob(tab, lever_up)

  // At 700 watts, the power dial's pointer is at ten o'clock.
  expect [167.1, 170.1].map(x => hue(tab, Spot { x, y: 73.1 })) == [:dark, :gray]
}

test "the toast pops up with the heart on it, the foil cools, and the print is hung up" {
  set_time_limit(300s)
  tab = open_kitchen()
  look_after(tab, 12s)
  expect hue(tab, on_slice(popped_up, 32, 53, 17.5)) == :brown
  expect hue(tab, on_slice(popped_up, 32, 55, 62.5)) == :cream
  expect hue(tab, popped_up) == :cream
  expect hue(tab, in_window) == :dark
  expect color(tab, lamp).r < 120
  expect is_knob(tab, lever_up) and not is_knob(tab, lever_down)

  // The heat has left the ribbon blue, and the cooler tip of the heart's notch the color of straw.
  expect main_hue(tab, on_foil(53, 17.5)) == :blue
  expect colors_down(tab, 40, 27, 4).any(seen => seen.r > seen.g and seen.g > Int(seen.b) + 10)

  first_print = Spot { x: 114, y: 13.2 }
  expect hue(tab, first_print) != :cream
  tab.click("Toast")
  look_after(tab, 3s)
  expect hue(tab, first_print) == :cream
  expect hue(tab, on_slice(first_print, 17, 53, 17.5)) == :brown
  expect hue(tab, in_window) == :cream

  // The next print gets the next peg, and is paler, since it's popped up early.
  second_print = Spot { x: 133.4, y: 14.4 }
  expect hue(tab, second_print) != :cream
  tab.click("Pop it up")
  wait(100ms)
  tab.click("Toast")
  look_after(tab, 3s)
  expect [first_print, second_print].map(print => hue(tab, print)) == [:cream, :cream]
  expect color(tab, on_slice(second_print, 17, 53, 17.5)).g > 150
}

test "the toaster's dials follow the sliders, and its timer runs down" {
  set_time_limit(180s)
  tab = open_kitchen()
  dials = [Spot { x: 168.6, y: 74 }, Spot { x: 168.6, y: 85.5 }]
  tab.type("Power", "400")
  tab.type("Timer", "25")
  look_after(tab, 100ms)
  expect dials.map(dial => hour_shown(tab, dial)) == [9, 3]

  // Each dial is halfway round at twelve o'clock, and the timer's takes 3.3 seconds to the hour.
  tab.type("Power", "1250")
  look_after(tab, 3s)
  expect dials.map(dial => hour_shown(tab, dial)) == [12, 2]
}

test "the hot foil reddens the wall and the toaster's lining" {
  set_time_limit(180s)
  tab = open_kitchen()
  (wall, lining) = (Spot { x: 4, y: 30 }, Spot { x: 126.6, y: 76 })
  look_after(tab, 0s)
  cold_wall = Int(color(tab, wall).r)
  expect hue(tab, lining) == :dark
  look_after(tab, 3s)
  expect color(tab, wall).r > cold_wall + 4 and color(tab, lining).r > 120
}

test "lines and specks show the current, and the island has neither" {
  set_time_limit(180s)
  tab = open_kitchen()
  look_after(tab, 2s)
  lead = [3.0, 4.0, 5.0, 6.0, 8.0].flat_map(x => colors_down(tab, x, 32, 12))
  expect lead.any(seen => seen.r < 90 and seen.b > seen.r + 25)
  expect lead.any(seen => seen.b > 200)
  expect colors_down(tab, 40, 36, 12).all(seen => seen.b < 180 and seen.b < Int(seen.r) + 20)
}

test "a drag cuts under the pointer, the mirror doubles it, and tape mends it" {
  set_time_limit(180s)
  tab = open_kitchen()
  drag(tab, on_foil(8, 60), on_foil(20, 60))
  tab.click("Punch")
  tab.click("Mirror")
  drag(tab, on_foil(8, 72), on_foil(24, 72))
  tab.press("4")
  tab.press("m")
  drag(tab, on_foil(12, 68), on_foil(12, 76))
  tab.press("1")
  drag(tab, on_foil(36, 38), on_foil(36, 38))
  point(tab, on_foil(36, 50))
  look_after(tab, 100ms)
  expect [14.0, 66.0].map(x => hue(tab, on_foil(x, 60))) == [:dark, :gray]
  expect [12.0, 20.0, 60.0, 68.0].map(x => hue(tab, on_foil(x, 72))) == [:gray, :dark, :dark, :dark]

  // The knife follows the pointer, and doesn't cut unless it's pressed.
  expect hue(tab, on_foil(44.4, 37.5)) == :yellow
  expect hue(tab, on_foil(36, 42)) == :gray
}

fn press_times(tab: BrowserTab, key: Str, times: Int) {
  for _ in 0..times { tab.press(key) }
}

test "the keyboard alone can cut the foil and draw on the paper" {
  set_time_limit(120s)
  tab = open_tab("/")
  tab.set_frame_rate(20)
  tab.press("tab")
  expect tab.is_focused(css("canvas"))
  press_times(tab, "shift+left", 6)
  press_times(tab, "shift+up", 9)
  wait(300ms)
  expect tab.is_disabled("Undo")
  tab.key_down("space")
  press_times(tab, "shift+down", 16)
  tab.key_up("space")
  wait(300ms)
  expect tab.has_text(css(".caption"), "No metal joins the clamps.")

  tab.press_in("Draw", "enter")
  tab.focus(css("canvas"))
  press_times(tab, "shift+up", 6)
  wait(100ms)
  expect tab.is_disabled("Cut it out")
  tab.press("space")
  wait(100ms)
  expect not tab.is_disabled("Cut it out")
}

test "the keys make the same stroke as the pointer, with any tool" {
  set_time_limit(240s)
  (tool, is_mirrored) = each(("1", true), ("2", false), ("3", false), ("4", true))
  (by_pointer, by_keys) = (open_tab("/"), open_tab("/", browser: "other"))
  for tab in [by_pointer, by_keys] {
    tab.set_frame_rate(20)
    tab.press(tool)
    if is_mirrored { tab.press("m") }
  }

  drag(by_pointer, on_foil(41.5, 20.5), on_foil(41.5, 5.5))

  // The keys start from the middle of the sheet, and the tool is lifted before the last of them.
  by_keys.press_in(css("canvas"), "right")
  press_times(by_keys, "shift+up", 4)
  by_keys.key_down("space")
  press_times(by_keys, "shift+up", 3)
  by_keys.key_up("space")
  by_keys.press("shift+left")
  wait(300ms)
  expect by_pointer.stored(:local, "cuts") is not none
  expect by_keys.stored(:local, "cuts") == by_pointer.stored(:local, "cuts")
}

test "the tool is lifted if the focus leaves while Space is down" {
  tab = open_tab("/")
  tab.set_frame_rate(20)
  tab.focus(css("canvas"))
  press_times(tab, "shift+left", 6)
  press_times(tab, "shift+up", 9)
  tab.press("down")
  tab.key_down("space")
  tab.focus("Power")
  tab.key_up("space")
  tab.focus(css("canvas"))
  press_times(tab, "shift+down", 16)
  wait(300ms)
  expect not tab.is_disabled("Undo") and tab.has_text(css(".caption"), "Heart.")
}

test "the timer pops the toast, and the button, the key and the toaster all work the lever" {
  set_time_limit(120s)
  tab = open_tab("/")
  tab.type("Timer", "2")
  tab.type("Power", "450")
  wait(1900ms)
  expect tab.texts(css(".dial b")) == ["450 W", "2 s"]
  expect tab.is_visible("Pop it up")
  wait(300ms)
  tab.click("Toast")
  wait(100ms)
  expect tab.is_visible("Pop it up")
  tab.press("t")
  wait(100ms)
  expect tab.is_visible("Toast")
  drag(tab, in_window, in_window)
  wait(100ms)
  expect tab.is_visible("Pop it up")
}

test "holding T a little too long doesn't push the lever down again" {
  tab = open_tab("/")
  tab.key_down("t")
  wait(100ms)
  tab.key_repeat("t")
  wait(100ms)
  expect tab.texts(css(".lever")) == ["Toast"]
}

test "holding any key but Undo's sets the controls as one press does" {
  key = each("1", "2", "3", "4", "m", "t")
  tab = open_tab("/")
  tab.key_down(key)
  wait(50ms)
  once = tab.texts(css(".panel [aria-pressed=true], .lever"))
  tab.key_repeat(key)
  wait(50ms)
  expect tab.texts(css(".panel [aria-pressed=true], .lever")) == once
}

test "the inventor cuts the design that's chosen, and then toasts it" {
  set_time_limit(180s)
  tab = open_kitchen()
  expect tab.attribute("Watch", "aria-pressed") == "true"
  expect tab.texts(css(".hint")) == ["Drag across the foil to cut it, or press Draw."]
  choose_design(tab, "Switchback")

  // She cuts two cells in each step, so she's about 30 cells down the first slot.
  look_after(tab, 150ms)
  expect [10.0, 50.0].map(y => hue(tab, on_foil(13.5, y))) == [:dark, :gray]
  expect colors_down(tab, 22, 10, 16).any(seen => seen.b > 190 and seen.r < 100)
  expect tab.attribute("Watch", "aria-pressed") == "false" and tab.count(css(".hint")) == 0
  look_after(tab, 6s)
  expect hue(tab, on_foil(13.5, 62)) == :fiery
}

test "melting foil throws sparks, and leaves slag" {
  set_time_limit(180s)
  tab = open_kitchen()
  choose_design(tab, "Zipper")
  look_after(tab, 6500ms)

  // This foil is beside the seam, and never gets hot enough to glow.
  beside_seam = [31.0, 33.0, 35.0].flat_map(x => colors_down(tab, x, 24, 20))
  expect beside_seam.any(seen => seen.r > 240 and seen.b < 200)

  // The top bridge has melted, and the bottom one is still bluish steel.
  expect hue(tab, on_foil(40, 4.5)) == :brown
  whole = color(tab, on_foil(40, 76.5))
  expect whole.b > whole.r > 70
}

test "no control but a new sheet brings melted foil back" {
  set_time_limit(180s)
  tab = open_tab("/")
  tab.set_frame_rate(20)
  tab.type("Power", "2500")
  wait(3s)
  tab.type("Power", "700")
  tab.type("Timer", "20")
  for label in ["Pop it up", "Toast", "Watch", "Tape", "Mirror"] {
    tab.click(label)
    wait(300ms)
    expect tab.has_text(css(".caption"), "It melted right through.")
  }

  for key in ["t", "t", "ctrl+z"] {
    tab.press(key)
    wait(300ms)
    expect tab.has_text(css(".caption"), "It melted right through.")
  }

  // The slag stays where it is, and the upside-down heart's ribbons go round it.
  for words in ["cells have melted.", "It melted right through."] {
    tab.click("Flip")
    wait(300ms)
    expect tab.has_text(css(".caption"), words)
  }

  tab.click("Fresh foil")
  wait(300ms)
  expect tab.has_text(css(".caption"), "Heart. Two ribbons")
}

test "the player's cuts can be got back after watching the inventor" {
  set_time_limit(120s)
  tab = open_tab("/")
  tab.set_frame_rate(20)
  tab.click("New design")
  expect not tab.is_visible("Your cuts")
  tab.press("escape")
  drag(tab, on_foil(8, -1), on_foil(8, 81))
  tab.type("Power", "450")
  tab.click("Pop it up")
  tab.click("Watch")
  wait(4s)
  expect tab.has_text(css(".caption"), "Smile.")
  choose_design(tab, "Your cuts")
  wait(300ms)
  expect tab.has_text(css(".caption"), "No metal joins the clamps.")
  expect tab.texts(css(".dial b")) == ["450 W", "10 s"]
}

test "the player's cuts and drawing outlast a reload" {
  set_time_limit(180s)
  tab = open_kitchen()
  drag(tab, on_foil(8, -1), on_foil(8, 81))
  tab.type("Power", "450")
  tab.click("Draw")
  wait(100ms)
  drag(tab, on_foil(27.5, 20), on_foil(27.5, 60))
  wait(300ms)
  tab.reload()
  wait(300ms)
  choose_design(tab, "Your cuts")
  wait(300ms)
  expect tab.has_text(css(".caption"), "No metal joins the clamps.")
  expect tab.texts(css(".dial b")) == ["450 W", "10 s"]
  tab.click("Draw")
  wait(100ms)
  tab.click("Undo")
  look_after(tab, 100ms)
  expect hue(tab, on_foil(27.5, 42.5)) == :dark and color(tab, on_foil(22.5, 42.5)).r > 210
}

test "two tabs keep each other's work" {
  set_time_limit(180s)
  (cutter, drawer) = (open_tab("/"), open_tab("/"))
  for tab in [cutter, drawer] { tab.set_frame_rate(20) }
  drawer.click("Draw")
  wait(100ms)
  drag(cutter, on_foil(8, -1), on_foil(8, 81))
  drag(drawer, on_foil(27.5, 20), on_foil(27.5, 60))
  wait(500ms)
  cutter.reload()
  wait(100ms)
  choose_design(cutter, "Your cuts")
  wait(300ms)
  expect cutter.has_text(css(".caption"), "No metal joins the clamps.")
  cutter.click("Draw")
  wait(300ms)
  expect cutter.has_text(css(".caption"), "to get your last drawing back.")
}

test "saved work that can't be read doesn't stop the page" {
  tab = open_tab("/")
  tab.store(:local, "cuts", `{"cuts":{"pattern":[true],"watts":700}}`)
  tab.store(:local, "drawing", `{"lines":[[],[[1e30,-4]]]}`)
  tab.reload()
  wait(300ms)
  tab.click("New design")
  expect tab.is_visible("Heart") and not tab.is_visible("Your cuts")
  tab.press("escape")
  for label in ["Draw", "Undo", "Cut it out"] {
    tab.click(label)
    wait(300ms)
  }

  expect tab.has_text(css(".caption"), "She's looking for one path")
}

test "burning toast sends smoke up over the green wall" {
  set_time_limit(180s)
  tab = open_kitchen()
  tab.type("Power", "1000")
  tab.type("Timer", "30")

  // These spots miss the grout between the tiles.
  over_slot = List.filled_by(12, k => Spot { x: 131 + 2 * F64(k), y: 48 })
  look_after(tab, 100ms)
  expect over_slot.all(spot => hue(tab, spot) == :green)
  look_after(tab, 15s)
  expect over_slot.count(spot => hue(tab, spot) is :gray | :dark) > 6
}

test "the meters show the heart's figures, and the caption ends with the verdict" {
  set_time_limit(120s)
  tab = open_tab("/")
  tab.set_frame_rate(20)
  wait(5s)
  expect tab.texts(css(".caption"))
    == ["Heart. Two ribbons share the current. The island between them gets none."]
  expect tab.texts(css(".meters dt"))
    == ["Voltage", "Current", "Hottest", "Charge in", "Out", "Stored"]

  // These volts and amps make 700 watts, and the current has been running for about 4.7 seconds.
  expect tab.texts(css(".meters dd")) == ["99 V", "7.1 A", "1078 °C", "36.5 C", "33.4 C", "3.1 C"]
  wait(6s)
  expect tab.texts(css(".caption")) == ["A fine print."]
}

test "a pencil line is drawn on paper, wired up, and cut into a ribbon that glows" {
  set_time_limit(300s)
  tab = open_kitchen()
  tab.click("Draw")
  wait(100ms)
  expect tab.is_disabled("Cut it out") and tab.is_disabled("Knife") and tab.is_disabled("Undo")
  drag(tab, on_foil(15, 42.5), on_foil(25, 42.5))
  wait(100ms)
  tab.click("Undo")
  drag(tab, on_foil(27.5, 20), on_foil(27.5, 60))
  point(tab, on_foil(47, 47))
  look_after(tab, 100ms)
  expect hue(tab, on_foil(27.5, 42.5)) == :dark and color(tab, on_foil(22.5, 42.5)).r > 210
  expect hue(tab, on_foil(53, 39)) == :yellow

  // She has made up her mind, and is showing the wire.
  tab.click("Cut it out")
  look_after(tab, 2200ms)
  expect color(tab, on_foil(28.4, 42.5)).b < 70 and color(tab, on_foil(28.4, 42.5)).r > 210
  expect hue(tab, on_foil(76, 40.5)) == :blue
  look_after(tab, 6s)
  expect main_hue(tab, on_foil(27.5, 42.5)) == :fiery
  expect [25.5, 29.5].map(x => color(tab, on_foil(x, 42.5)).r < 200) == [true, true]
  look_after(tab, 3s)
  (left, right) = (on_slice(in_window, 32, 27.5, 42.5), on_slice(in_window, 32, 52.5, 42.5))
  expect color(tab, left).g < 150 and hue(tab, right) == :cream

  // She sets the power for 40 cells of ribbon and about 80 of lead.
  expect tab.texts(css(".dial b")) == ["200 W", "10 s"]
}

test "on a phone the foil is above the toaster, and a second finger doesn't slash it" {
  set_time_limit(180s)
  tab = open_blank_tab()
  tab.add_gpu()
  tab.add_touch_screen()
  tab.resize(390, 800)
  tab.visit("/")
  tab.set_gpu_drawing(false)
  expect not tab.overflows_horizontally(css("html"))

  // Here the room is 104 by 152, and the foil's corner is at (12, 7).
  box = tab.bounding_box(css("canvas"))
  scale = min(box.width / 104, box.height / 152)
  (left, top) = (box.width / 2 - 40 * scale, box.height / 2 - 69 * scale)
  tab.finger_down(css("canvas"), left + 10 * scale, top + 70 * scale)
  tab.finger_down(css("canvas"), left + 70 * scale, top + 70 * scale, finger: 2)
  tab.finger_move(css("canvas"), left + 60 * scale, top + 70 * scale, finger: 2)
  tab.finger_move(css("canvas"), left + 24 * scale, top + 70 * scale)
  look_after(tab, 100ms)
  is_cut = [17.0, 32.0, 65.0].map(
    x => tab.color_at(css("canvas"), left + x * scale, top + 70 * scale).b < 60
  )
  expect is_cut == [true, false, false]
  enamel = tab.color_at(css("canvas"), left + 81 * scale, top + 117 * scale)
  expect enamel.r > 150 and enamel.g < 90
}

test "the Power dial fits a small phone" {
  tab = open_tab("/")
  tab.resize(320, 568)
  expect tab.bounding_box("Power").x >= 0
}

test "the foil stays put when a long caption comes" {
  set_time_limit(120s)
  tab = open_tab("/")
  tab.set_frame_rate(20)
  tab.resize(1110, 700)
  stage = tab.bounding_box(css("canvas"))
  tab.click("Draw")
  wait(100ms)
  drag(tab, on_foil(27.5, 20), on_foil(27.5, 60))
  wait(100ms)
  tab.click("Cut it out")
  wait(3200ms)
  tab.click("Fresh foil")
  wait(300ms)
  expect tab.has_text(css(".caption"), "Your drawing. Its lines")
  expect tab.bounding_box(css("canvas")) == stage
}

// These include the first width after each change of layout.
const widths = [320, 360, 381, 481, 600, 801, 1000, 1101, 1301, 1381, 1601, 1676, 1920]

fn stages_at_each_width(tab: BrowserTab) -> List<(Int, F64, F64)> {
  widths
    .map(width => {
      tab.resize(width, 700)
      for label in [
        "Knife", "Flip", "Undo", "Draw", "Watch", "Print again", css(".same-slice"), "Power",
        "Timer", css(".lever"),
      ] {
        box = tab.bounding_box(label)
        expect (width, label, 0 <= box.x and box.x + box.width <= F64(width))
          == (width, label, true)
      }

      expect (width, tab.overflows_horizontally(css("html"))) == (width, false)
      stage = tab.bounding_box(css("canvas"))
      (width, stage.y, stage.height)
    })
    .list()
}

test "at any width the controls fit, and the foil is where it is whatever the caption" {
  set_time_limit(180s)
  tab = open_tab("/")
  tab.set_frame_rate(20)
  tab.click("Pop it up")
  wait(300ms)
  expect tab.texts(css(".caption")) == ["It's still bread."]
  stages = stages_at_each_width(tab)
  get_longest_caption(tab)
  expect stages_at_each_width(tab) == stages
}

test "the page says so if there's no GPU, and draws again after losing one" {
  set_time_limit(180s)
  plain = open_tab("/")
  wait(100ms)
  expect plain.is_visible("This page needs a browser with WebGPU.")
  plain.close()

  tab = open_kitchen()
  look_after(tab, 100ms)
  tab.lose_gpu(missing_for: 1s)
  look_after(tab, 3s)
  expect main_hue(tab, on_foil(53, 17.5)) == :fiery
}

test "Same slice works by keyboard, stops the tour, and goes off at Watch" {
  tab = open_tab("/")
  tab.set_frame_rate(20)
  wait(100ms)
  expect not tab.is_checked("Same slice")
  tab.press_in("Same slice", "space")
  wait(100ms)
  expect tab.is_checked("Same slice") and tab.attribute("Watch", "aria-pressed") == "false"

  // The switch has the focus, and the shortcuts still work.
  tab.press("t")
  wait(100ms)
  expect tab.texts(css(".lever")) == ["Toast"]
  tab.click("Watch")
  wait(100ms)
  expect not tab.is_checked("Same slice") and tab.attribute("Watch", "aria-pressed") == "true"
}

// A letter V, whose point the first sheet misses.
fn cut_out_a_v(tab: BrowserTab) {
  tab.click("Draw")
  wait(100ms)
  point(tab, on_foil(33, 20))
  tab.pointer_down()
  point(tab, on_foil(40, 60))
  point(tab, on_foil(47, 20))
  tab.pointer_up()
  wait(100ms)
  tab.click("Cut it out")
}

test "while she plans a second sheet, the paper has what's missing in pink, beside the slice" {
  set_time_limit(300s)
  tab = open_kitchen()
  cut_out_a_v(tab)
  expect becomes_true(20s, () => tab.has_text(css(".caption"), "planning the pink parts"))
  look_after(tab, 1500ms)
  (missing, printed) = (color(tab, on_foil(40, 59.5)), color(tab, on_foil(34.75, 30)))
  expect missing.r > 200 and missing.g < 90 and missing.b > 140
  expect hue(tab, on_foil(34.75, 30)) == :gray and printed.r < 150
  expect hue(tab, on_slice(popped_up, 32, 34.75, 30)) == :brown
  expect hue(tab, on_slice(popped_up, 32, 40, 60)) == :cream
  expect not tab.is_disabled("Toast")
}

test "Print again is offered after a run, and works by keyboard" {
  set_time_limit(180s)
  tab = open_tab("/")
  tab.set_frame_rate(20)
  tab.type("Timer", "2")
  tab.click("Draw")
  tab.press_in(css("canvas"), "space")
  wait(100ms)
  tab.click("Cut it out")
  wait(3s)
  expect tab.is_disabled("Print again")
  expect becomes_true(10s, () => not tab.is_disabled("Print again"))
  tab.press_in("Print again", "enter")
  wait(300ms)
  expect tab.texts(css(".caption")) == ["Your drawing. Sheet 1. 0% has printed so far."]
  expect tab.is_disabled("Print again")
}

test "the tools, Flip and Fresh foil are named at 1200 pixels, and the layers' controls at 320" {
  tab = open_tab("/")
  tab.resize(1200, 700)
  expect tab.texts(css(".wordy")) == ["Knife", "Punch", "Perforator", "Tape", "Flip", "Fresh foil"]
  expect tab.bounding_boxes(css(".wordy")).all(box => box.width > 20)
  tab.resize(320, 568)
  expect not tab.is_visible(css(".wordy", text: "Knife"))
  expect tab.texts(css("[aria-label=Layers] > *")) == ["Print again", "Same slice"]
}

test "Flip shows the design upside down at once, whatever the tool, and F turns it back" {
  set_time_limit(180s)
  tab = open_kitchen()
  choose_design(tab, "Blank sheet")
  drag(tab, on_foil(20, 10), on_foil(30, 10))
  tab.click("Tape")
  tab.click("Mirror")
  spots = [on_foil(25, 10), on_foil(25, 70), on_foil(55, 70)]
  tab.click("Flip")
  look_after(tab, 0s)
  expect spots.map(spot => hue(tab, spot) == :dark) == [false, true, false]
  tab.press("f")
  look_after(tab, 0s)
  expect spots.map(spot => hue(tab, spot) == :dark) == [true, false, false]
}

test "holding F flips once, stops the tour and leaves the lever down" {
  tab = open_tab("/")
  tab.set_frame_rate(20)
  tab.key_down("f")
  for _ in 0..3 {
    wait(100ms)
    tab.key_repeat("f")
  }

  tab.key_up("f")
  wait(100ms)
  expect tab.attribute("Watch", "aria-pressed") == "false" and tab.is_visible("Pop it up")
  tab.click("Undo")
  wait(100ms)
  expect tab.is_disabled("Undo")
}

test "F lifts a tool that the pointer or Space is holding down" {
  set_time_limit(120s)
  tab = open_tab("/")
  tab.set_frame_rate(20)
  if each(true, false) {
    point(tab, on_foil(8, -1))
    tab.pointer_down()
    tab.press("f")
    point(tab, on_foil(8, 81))
  } else {
    tab.focus(css("canvas"))
    press_times(tab, "shift+left", 6)
    press_times(tab, "shift+up", 9)
    tab.key_down("space")
    tab.press("f")
    tab.key_repeat("space")
    press_times(tab, "shift+down", 16)
  }

  // Had the knife stayed down, it would have parted the sheet.
  wait(300ms)
  expect not tab.is_disabled("Undo") and tab.has_text(css(".caption"), "Heart.")
}

test "a flipped star is upside down in Your cuts, after a reload" {
  set_time_limit(180s)
  tab = open_kitchen()
  choose_design(tab, "Star")
  wait(500ms)
  tab.click("Flip")
  wait(300ms)
  tab.reload()
  wait(300ms)
  choose_design(tab, "Your cuts")

  // The slot to the sheet's edge is short from the star's point, and long from its notch.
  look_after(tab, 0s)
  expect [16.0, 66.0].map(y => hue(tab, on_foil(40, y)) == :dark) == [true, false]
}

test "Flip is disabled, and F does nothing, while the paper is on the foil" {
  set_time_limit(180s)
  tab = open_tab("/")
  tab.set_frame_rate(20)
  tab.type("Timer", "2")
  tab.click("Draw")
  drag(tab, on_foil(20, 25), on_foil(60, 25))
  tab.press("f")
  wait(300ms)
  expect tab.is_disabled("Flip")
  tab.click("Cut it out")
  wait(300ms)
  tab.press("f")
  wait(300ms)
  expect tab.is_disabled("Flip") and tab.has_text(css(".caption"), "She's looking for one path")
  expect becomes_true(10s, () => tab.has_text(css(".caption"), "Your drawing. Sheet 1."))
  wait(100ms)
  expect not tab.is_disabled("Flip") and tab.is_disabled("Undo")
}

test "typing F to find Fish in the menu doesn't flip the design" {
  tab = open_tab("/")
  tab.set_frame_rate(20)
  tab.press_in("New design", "enter")
  tab.press("f")
  wait(100ms)
  expect tab.is_focused("Fish") and tab.is_disabled("Undo")
}

fn draw_ann(tab: BrowserTab) {
  tab.click("Draw")
  wait(100ms)
  for line in ann() {
    for k, corner in line {
      point(tab, on_foil(F64(corner.x), F64(corner.y)))
      if k == 0 { tab.pointer_down() }
    }

    tab.pointer_up()
  }

  wait(100ms)
}

fn click_at(tab: BrowserTab, spot: Spot) { drag(tab, spot, spot) }

test "her run goes on through clicks that cut nothing, and keys whose buttons are disabled" {
  set_time_limit(400s)
  tab = open_tab("/")
  tab.set_frame_rate(20)
  draw_ann(tab)
  point(tab, in_window)
  tab.double_click(css("canvas"))
  wait(300ms)
  click_at(tab, on_foil(40, 40))

  // This goes on until the last frame of her plan.
  while tab.is_disabled("Toast") {
    for key in ["t", "ctrl+z"] { tab.press(key) }
    wait(50ms)
  }

  expect becomes_true(10s, () => tab.is_visible("Pop it up"))
  click_at(tab, on_foil(91, 32))
  tab.press("ctrl+z")
  expect becomes_true(70s, () => not tab.is_disabled("Print again"))
  wait(300ms)
  words = tab.texts(css(".caption"))[0]
  expect words.starts_with("A fine print.") and words.ends_with("sheets.")
  expect percent_in(words) >= 90
}

test "the tools' keys do nothing while the tools are disabled" {
  tab = open_tab("/")
  tab.set_frame_rate(20)
  tab.press("2")
  tab.click("Draw")
  wait(100ms)
  tab.press(each("1", "3", "4"))
  choose_design(tab, "Blank sheet")
  wait(100ms)
  expect tab.attribute("Punch", "aria-pressed") == "true"
}

const keys_and_buttons: List<(Text, Text)> = [
  ("1", "Knife"),
  ("2", "Punch"),
  ("3", "Perforator"),
  ("4", "Tape"),
  ("m", "Mirror"),
  ("f", "Flip"),
  ("ctrl+z", "Undo"),
  ("t", css(".lever")),
]

// One tab gets the keys, and its twin doesn't. Watch is on in both, since most commands stop it.
test "no key does anything while its button is disabled" {
  set_time_limit(120s)
  tabs = [open_tab("/"), open_tab("/", browser: "twin")]
  design = each("Star", "Teacup", "Draw")
  for tab in tabs {
    tab.set_frame_rate(20)
    if design == "Draw" { tab.click("Draw") } else { choose_design(tab, design) }
    tab.click("Watch")
  }

  wait(100ms)
  for (key, button) in keys_and_buttons {
    if tabs[0].is_disabled(button) { tabs[0].press(key) }
  }

  for _ in 0..2 {
    wait(100ms)
    pressed = tabs.map(tab => tab.texts(css(".panel [aria-pressed=true]")))
    expect pressed[0] == pressed[1]
    for tab in tabs { choose_design(tab, "Blank sheet") }
  }
}

// The span has the words' own box, however much of that is hidden.
fn shows_whole_caption(tab: BrowserTab) -> Bool {
  words = tab.bounding_box(css(".caption span"))
  [css(".caption"), css(".top")].all(target => {
    room = tab.bounding_box(target)
    words.y + words.height <= room.y + room.height + 1
      and words.x + words.width <= room.x + room.width + 1
  })
}

// She has cut the first sheet for a dot, and Fresh foil has ended her run.
fn get_longest_caption(tab: BrowserTab) {
  tab.click("Draw")
  tab.press_in(css("canvas"), "space")
  wait(100ms)
  tab.click("Cut it out")
  wait(3200ms)
  tab.click("Fresh foil")
  wait(300ms)
  expect tab.has_text(css(".caption"), "too wide to glow.")
}

fn stages_under_whole_captions(tab: BrowserTab, sizes: [Int]) -> List<BoundingBox> {
  sizes.map(width => {
    tab.resize(width, 1100)
    expect (width, shows_whole_caption(tab)) == (width, true)
    tab.bounding_box(css("canvas"))
  })
}

test "on a tablet, the captions for Teacup and a drawing show whole, over the same foil" {
  set_time_limit(120s)
  tablets = [801, 810, 820, 844]
  tab = open_tab("/")
  tab.set_frame_rate(20)
  choose_design(tab, "Teacup")
  expect becomes_true(5s, () => tab.has_text(css(".caption"), "stay cool."))
  stages = stages_under_whole_captions(tab, tablets)
  get_longest_caption(tab)
  expect stages_under_whole_captions(tab, tablets) == stages
}

test "at every width, the longest caption shows whole, and the foil is where it is under the shortest" {
  set_time_limit(300s)
  var sizes = widths.list()
  for width in 323..1400 by 7 { sizes.push(width) }
  tab = open_tab("/")
  tab.set_frame_rate(20)
  tab.click("Pop it up")
  wait(300ms)
  expect tab.texts(css(".caption")) == ["It's still bread."]
  stages = stages_under_whole_captions(tab, sizes)
  get_longest_caption(tab)
  expect stages_under_whole_captions(tab, sizes) == stages
}

test "each design's caption shows whole where there's least room, and doesn't move the foil" {
  set_time_limit(300s)
  sizes = [320, 381, 801, 1301]
  tab = open_tab("/")
  tab.set_frame_rate(20)
  wait(300ms)
  stages = stages_under_whole_captions(tab, sizes)
  for design in Design.all {
    if design is :kept | :drawing { continue }
    choose_design(tab, design.title)
    expect becomes_true(5s, () => tab.has_text(css(".caption"), design.note))
    expect stages_under_whole_captions(tab, sizes) == stages
  }
}

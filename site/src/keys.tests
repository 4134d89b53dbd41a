// Working the page by keyboard.
import test_tabs { BrowserTab, becomes_true, css, open_tab, wait }
import ./viewing { choose_design, drag, on_foil, open_page, point }

with test_tabs

// ## The tool

fn press_times(tab: BrowserTab, key: Str, times: Int) {
  for _ in 0..times { tab.press(key) }
}

test "the keyboard alone can cut the foil and draw on the paper" {
  set_time_limit(120s)
  tab = open_page()
  tab.press("tab")
  expect tab.is_focused(css("canvas"))
  press_times(tab, "shift+left", 6)
  press_times(tab, "shift+up", 9)
  wait(300ms)
  expect tab.is_disabled("Undo")
  tab.key_down("space")
  press_times(tab, "shift+down", 16)
  tab.key_up("space")
  wait(300ms)
  expect tab.has_text(css(".caption"), "No metal joins the clamps.")

  tab.press_in("Draw", "enter")
  tab.focus(css("canvas"))
  press_times(tab, "shift+up", 6)
  wait(100ms)
  expect tab.is_disabled("Cut it out")
  tab.press("space")
  wait(100ms)
  expect not tab.is_disabled("Cut it out")
}

test "the keys make the same stroke as the pointer, with any tool" {
  set_time_limit(240s)
  (tool, is_mirrored) = each(("1", true), ("2", false), ("3", false), ("4", true))
  (by_pointer, by_keys) = (open_page(), open_page(browser: "other"))
  for tab in [by_pointer, by_keys] {
    tab.press(tool)
    if is_mirrored { tab.press("m") }
  }

  drag(by_pointer, on_foil(41.5, 20.5), on_foil(41.5, 5.5))

  // The keys start from the middle of the sheet, and the tool is lifted before the last of them.
  by_keys.press_in(css("canvas"), "right")
  press_times(by_keys, "shift+up", 4)
  by_keys.key_down("space")
  press_times(by_keys, "shift+up", 3)
  by_keys.key_up("space")
  by_keys.press("shift+left")
  wait(300ms)
  expect by_pointer.stored(:local, "cuts") is not none
  expect by_keys.stored(:local, "cuts") == by_pointer.stored(:local, "cuts")
}

test "the tool is lifted if the focus leaves while Space is down" {
  tab = open_page()
  tab.focus(css("canvas"))
  press_times(tab, "shift+left", 6)
  press_times(tab, "shift+up", 9)
  tab.press("down")
  tab.key_down("space")
  tab.focus("Power")
  tab.key_up("space")
  tab.focus(css("canvas"))
  press_times(tab, "shift+down", 16)
  wait(300ms)
  expect not tab.is_disabled("Undo") and tab.has_text(css(".caption"), "Heart.")
}

test "F lifts a tool that the pointer or Space is holding down" {
  set_time_limit(120s)
  tab = open_page()
  if each(true, false) {
    point(tab, on_foil(8, -1))
    tab.pointer_down()
    tab.press("f")
    point(tab, on_foil(8, 81))
  } else {
    tab.focus(css("canvas"))
    press_times(tab, "shift+left", 6)
    press_times(tab, "shift+up", 9)
    tab.key_down("space")
    tab.press("f")
    tab.key_repeat("space")
    press_times(tab, "shift+down", 16)
  }

  // Had the knife stayed down, it would have parted the sheet.
  wait(300ms)
  expect not tab.is_disabled("Undo") and tab.has_text(css(".caption"), "Heart.")
}

// ## Buttons and menus

test "Same slice works by keyboard, stops the tour, and goes off at Watch" {
  tab = open_page()
  wait(100ms)
  expect not tab.is_checked("Same slice")
  tab.press_in("Same slice", "space")
  wait(100ms)
  expect tab.is_checked("Same slice") and tab.attribute("Watch", "aria-pressed") == "false"

  // The switch has the focus, and the shortcuts still work.
  tab.press("t")
  wait(100ms)
  expect tab.texts(css(".lever")) == ["Toast"]
  tab.click("Watch")
  wait(100ms)
  expect not tab.is_checked("Same slice") and tab.attribute("Watch", "aria-pressed") == "true"
}

test "Print again is offered after a run, and works by keyboard" {
  set_time_limit(180s)
  tab = open_page()
  tab.type("Timer", "2")
  tab.click("Draw")
  tab.press_in(css("canvas"), "space")
  wait(100ms)
  tab.click("Cut it out")
  wait(3s)
  expect tab.is_disabled("Print again")
  expect becomes_true(10s, () => not tab.is_disabled("Print again"))
  tab.press_in("Print again", "enter")
  wait(300ms)
  expect tab.texts(css(".caption")) == ["Your drawing. Sheet 1. 0% has printed so far."]
  expect tab.is_disabled("Print again")
}

test "typing F to find Fish in the menu doesn't flip the design" {
  tab = open_page()
  tab.press_in("New design", "enter")
  tab.press("f")
  wait(100ms)
  expect tab.is_focused("Fish") and tab.is_disabled("Undo")
}

// ## Holding a key down

test "holding T a little too long doesn't push the lever down again" {
  tab = open_tab("/")
  tab.key_down("t")
  wait(100ms)
  tab.key_repeat("t")
  wait(100ms)
  expect tab.texts(css(".lever")) == ["Toast"]
}

test "holding any key but Undo's sets the controls as one press does" {
  key = each("1", "2", "3", "4", "m", "t")
  tab = open_tab("/")
  tab.key_down(key)
  wait(50ms)
  once = tab.texts(css(".panel [aria-pressed=true], .lever"))
  tab.key_repeat(key)
  wait(50ms)
  expect tab.texts(css(".panel [aria-pressed=true], .lever")) == once
}

test "holding Ctrl+Z takes back a stroke for each repeat" {
  set_time_limit(120s)
  tab = open_page()
  choose_design(tab, "Blank sheet")
  for row in [10.0, 20.0, 30.0] { drag(tab, on_foil(20, row), on_foil(30, row)) }
  wait(300ms)
  for key in ["ctrl", "z"] { tab.key_down(key) }
  for is_last in [false, true] {
    tab.key_repeat("z")
    wait(100ms)
    expect tab.is_disabled("Undo") == is_last
  }

  for key in ["z", "ctrl"] { tab.key_up(key) }
  tab.click("New design")
  expect tab.is_visible("Heart") and not tab.is_visible("Your cuts")
}

test "holding F flips once, stops the tour and leaves the lever down" {
  tab = open_page()
  tab.key_down("f")
  for _ in 0..3 {
    wait(100ms)
    tab.key_repeat("f")
  }

  tab.key_up("f")
  wait(100ms)
  expect tab.attribute("Watch", "aria-pressed") == "false" and tab.is_visible("Pop it up")
  tab.click("Undo")
  wait(100ms)
  expect tab.is_disabled("Undo")
}

// ## Keys whose buttons are disabled

test "Flip is disabled, and F does nothing, while the paper is on the foil" {
  set_time_limit(180s)
  tab = open_page()
  tab.type("Timer", "2")
  tab.click("Draw")
  drag(tab, on_foil(20, 25), on_foil(60, 25))
  tab.press("f")
  wait(300ms)
  expect tab.is_disabled("Flip")
  tab.click("Cut it out")
  wait(300ms)
  tab.press("f")
  wait(300ms)
  expect tab.is_disabled("Flip") and tab.has_text(css(".caption"), "She's looking for one path")
  expect becomes_true(10s, () => tab.has_text(css(".caption"), "Your drawing. Sheet 1."))
  wait(100ms)
  expect not tab.is_disabled("Flip") and tab.is_disabled("Undo")
}

test "the tools' keys do nothing while the tools are disabled" {
  tab = open_page()
  tab.press("2")
  tab.click("Draw")
  wait(100ms)
  tab.press(each("1", "3", "4"))
  choose_design(tab, "Blank sheet")
  wait(100ms)
  expect tab.attribute("Punch", "aria-pressed") == "true"
}

const keys_and_buttons: List<(Text, Text)> = [
  ("1", "Knife"),
  ("2", "Punch"),
  ("3", "Perforator"),
  ("4", "Tape"),
  ("m", "Mirror"),
  ("f", "Flip"),
  ("ctrl+z", "Undo"),
  ("t", css(".lever")),
]

// One tab gets the keys, and its twin doesn't. Watch is on in both, since most commands stop it.
test "no key does anything while its button is disabled" {
  set_time_limit(120s)
  tabs = [open_page(), open_page(browser: "twin")]
  design = each("Star", "Teacup", "Draw")
  for tab in tabs {
    if design == "Draw" { tab.click("Draw") } else { choose_design(tab, design) }
    tab.click("Watch")
  }

  wait(100ms)
  for (key, button) in keys_and_buttons {
    if tabs[0].is_disabled(button) { tabs[0].press(key) }
  }

  for _ in 0..2 {
    wait(100ms)
    pressed = tabs.map(tab => tab.texts(css(".panel [aria-pressed=true]")))
    expect pressed[0] == pressed[1]
    for tab in tabs { choose_design(tab, "Blank sheet") }
  }
}

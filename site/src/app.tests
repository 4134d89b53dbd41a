// The page's controls, meters and caption. Its other tests are in picture.tests, keys.tests,
// widths.tests and shelf.tests.
import test_tabs { BrowserTab, becomes_true, css, open_tab, wait }
import ./drawings { ann }
import ./playing { percent_in }
import ./viewing { click_at, drag, in_window, on_foil, open_page, point }

with test_tabs

test "the example in README.md goes as it says" {
  set_time_limit(180s)
  tab = open_page()
  wait(300ms)
  expect tab.has_text(css(".caption"), "Heart.")
  tab.click("Draw")
  drag(tab, on_foil(20, 40), on_foil(60, 40))
  wait(100ms)
  tab.click("Cut it out")
  wait(300ms)
  expect tab.texts(css(".caption"))
    == ["She's looking for one path from clamp to clamp that takes in every line."]
  wait(17s)
  expect tab.texts(css(".caption")) == ["A fine print. 100% printed with 1 sheet."]
}

test "the meters show the heart's figures, and the caption ends with the verdict" {
  set_time_limit(120s)
  tab = open_page()
  wait(5s)
  expect tab.texts(css(".caption"))
    == ["Heart. Two ribbons share the current. The island between them gets none."]
  expect tab.texts(css(".meters dt"))
    == ["Voltage", "Current", "Hottest", "Charge in", "Out", "Stored"]

  // These volts and amps make 700 watts, and the current has been running for about 4.7 seconds.
  expect tab.texts(css(".meters dd")) == ["99 V", "7.1 A", "1078 °C", "36.5 C", "33.4 C", "3.1 C"]
  wait(6s)
  expect tab.texts(css(".caption")) == ["A fine print."]
}

test "the timer pops the toast, and the button, the key and the toaster all work the lever" {
  set_time_limit(120s)
  tab = open_tab("/")
  tab.type("Timer", "2")
  tab.type("Power", "450")
  wait(1900ms)
  expect tab.texts(css(".dial b")) == ["450 W", "2 s"]
  expect tab.is_visible("Pop it up")
  wait(300ms)
  tab.click("Toast")
  wait(100ms)
  expect tab.is_visible("Pop it up")
  tab.press("t")
  wait(100ms)
  expect tab.is_visible("Toast")
  click_at(tab, in_window)
  wait(100ms)
  expect tab.is_visible("Pop it up")
}

test "a drag is only a stroke if it starts within 14 cells of the foil" {
  set_time_limit(120s)
  (start, is_stroke) = each((96.0, false), (93.0, true))
  tab = open_page()
  drag(tab, on_foil(start, 10), on_foil(70, 10))
  wait(100ms)
  expect tab.attribute("Watch", "aria-pressed") == "{not is_stroke}"
  expect tab.is_enabled("Undo") == is_stroke
}

test "no control but a new sheet brings melted foil back" {
  set_time_limit(180s)
  tab = open_page()
  tab.type("Power", "2500")
  wait(3s)
  tab.type("Power", "700")
  tab.type("Timer", "20")
  for label in ["Pop it up", "Toast", "Watch", "Tape", "Mirror"] {
    tab.click(label)
    wait(300ms)
    expect tab.has_text(css(".caption"), "It melted right through.")
  }

  for key in ["t", "t", "ctrl+z"] {
    tab.press(key)
    wait(300ms)
    expect tab.has_text(css(".caption"), "It melted right through.")
  }

  // The slag stays where it is, and the upside-down heart's ribbons go round it.
  for words in ["cells have melted.", "It melted right through."] {
    tab.click("Flip")
    wait(300ms)
    expect tab.has_text(css(".caption"), words)
  }

  tab.click("Fresh foil")
  wait(300ms)
  expect tab.has_text(css(".caption"), "Heart. Two ribbons")
}

fn draw_ann(tab: BrowserTab) {
  tab.click("Draw")
  wait(100ms)
  for line in ann() {
    for k, corner in line {
      point(tab, on_foil(F64(corner.x), F64(corner.y)))
      if k == 0 { tab.pointer_down() }
    }

    tab.pointer_up()
  }

  wait(100ms)
}

test "her run goes on through clicks that cut nothing, and keys whose buttons are disabled" {
  set_time_limit(400s)
  tab = open_page()
  draw_ann(tab)
  point(tab, in_window)
  tab.double_click(css("canvas"))
  wait(300ms)
  click_at(tab, on_foil(40, 40))

  // This goes on until the last frame of her plan.
  while tab.is_disabled("Toast") {
    for key in ["t", "ctrl+z"] { tab.press(key) }
    wait(50ms)
  }

  expect becomes_true(10s, () => tab.is_visible("Pop it up"))
  click_at(tab, on_foil(91, 32))
  tab.press("ctrl+z")
  expect becomes_true(70s, () => not tab.is_disabled("Print again"))
  wait(300ms)
  words = tab.texts(css(".caption"))[0]
  expect words.starts_with("A fine print.") and words.ends_with("sheets.")
  expect percent_in(words) >= 90
}

// What's saved when the page is open in several tabs.
import test_tabs { BrowserTab, css, open_tab, wait }
import ./viewing { choose_design, drag, on_foil }

with test_tabs

fn open_slow_tab() -> BrowserTab {
  tab = open_tab("/")
  tab.set_frame_rate(10)
  tab
}

fn cut_in_two(tab: BrowserTab) {
  drag(tab, on_foil(8, -1), on_foil(8, 81))
  wait(500ms)
}

fn press(tab: BrowserTab, key: Str) {
  tab.press(key)
  wait(500ms)
}

fn caption_of_saved_cuts(tab: BrowserTab) -> Text {
  tab.reload()
  wait(300ms)
  choose_design(tab, "Your cuts")
  wait(500ms)
  tab.texts(css(".caption"))[0]
}

const parted = "No metal joins the clamps. Lay tape from one to the other."
const whole = "Your cuts. This is the last sheet that you cut, on fresh foil."

test "a flip that's undone leaves another tab's sheet saved, whichever came first" {
  set_time_limit(120s)
  (a, b) = (open_slow_tab(), open_slow_tab())
  is_flip_first = each(false, true)
  if is_flip_first { press(b, "f") }
  cut_in_two(a)
  if not is_flip_first { press(b, "f") }
  press(b, "ctrl+z")
  expect caption_of_saved_cuts(a) == parted
}

test "a flip that isn't undone replaces another tab's sheet" {
  set_time_limit(120s)
  (a, b, alone) = (open_slow_tab(), open_slow_tab(), open_tab("/", browser: "other"))
  alone.set_frame_rate(10)
  cut_in_two(a)
  press(b, "f")
  press(alone, "f")
  expect caption_of_saved_cuts(a) == whole
  expect a.stored(:local, "cuts") == alone.stored(:local, "cuts")
}

test "a dot that's undone leaves another tab's drawing saved" {
  set_time_limit(120s)
  (a, b) = (open_slow_tab(), open_slow_tab())
  for tab in [a, b] { tab.click("Draw") }
  wait(300ms)
  drag(a, on_foil(20, 25), on_foil(60, 25))
  wait(500ms)
  line = a.stored(:local, "drawing")
  drag(b, on_foil(40, 50), on_foil(40, 50))
  wait(500ms)
  expect a.stored(:local, "drawing") != line
  press(b, "ctrl+z")
  a.reload()
  for label in ["Draw", "Undo"] {
    a.click(label)
    wait(300ms)
  }

  expect not a.is_disabled("Cut it out") and a.stored(:local, "drawing") == line
}

test "the power is saved with a tab's sheet, unless another tab has cut one since" {
  set_time_limit(120s)
  (a, b) = (open_slow_tab(), open_slow_tab())
  drag(b, on_foil(30, 72), on_foil(34, 72))
  wait(500ms)
  has_newer = each(true, false)
  if has_newer {
    choose_design(a, "Blank sheet")
    cut_in_two(a)
  }

  a.close()
  b.type("Power", "650")
  wait(500ms)
  expect (caption_of_saved_cuts(b), b.texts(css(".dial b"))[0])
    == if has_newer { (parted, "700 W") } else { (whole, "650 W") }
}

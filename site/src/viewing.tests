// Helpers for tests that open the page. They have the layout's numbers written out, so that a thing
// that's drawn in the wrong place is noticed.
import test_tabs { BrowserTab, TestColor, css, open_blank_tab, open_tab, wait }

// The page, with no GPU. Fewer frames make a test quicker, and at 20 a second the world still keeps
// up with the clock. Tabs share their storage if they're in the same browser.
pub fn open_page(browser: Str = "tab", frame_rate: Int = 20) -> BrowserTab {
  tab = open_tab("/", browser: browser)
  tab.set_frame_rate(frame_rate)
  tab
}

// The page, with a GPU. Drawing in software is slow, so it's off except in `look_after`.
pub fn open_kitchen() -> BrowserTab {
  tab = open_blank_tab()
  tab.add_gpu()
  tab.resize(1000, 700)
  tab.visit("/")
  tab.set_gpu_drawing(false)
  tab.set_frame_rate(20)
  tab
}

pub fn look_after(tab: BrowserTab, time: Duration) {
  tab.set_gpu_drawing(false)
  wait(time)
  tab.set_gpu_drawing(true)
  wait(100ms)
}

pub fn choose_design(tab: BrowserTab, title: Str) {
  tab.click("New design")
  tab.click(title)
}

// A point in the room, which is 184 by 104 and is centered in the canvas.
pub data Spot { x: F64, y: F64 }

// The middle of the toaster's window.
pub const in_window = Spot { x: 143, y: 76 }

pub fn on_foil(x: F64, y: F64) -> Spot { Spot { x: 13 + x, y: 8 + y } }

// The spot of a slice that faced this point of the foil.
pub fn on_slice(center: Spot, size: F64, x: F64, y: F64) -> Spot {
  Spot { x: center.x + (x - 40) * size / 80, y: center.y + (y - 40) * size / 80 }
}

fn pixel_of(tab: BrowserTab, spot: Spot) -> (F64, F64) {
  box = tab.bounding_box(css("canvas"))
  scale = min(box.width / 184, box.height / 104)
  (box.width / 2 + (spot.x - 92) * scale, box.height / 2 + (spot.y - 52) * scale)
}

pub fn color(tab: BrowserTab, spot: Spot) -> TestColor {
  (x, y) = pixel_of(tab, spot)
  tab.color_at(css("canvas"), x, y)
}

pub fn point(tab: BrowserTab, spot: Spot) {
  (x, y) = pixel_of(tab, spot)
  tab.point_at(css("canvas"), x, y)
}

pub fn drag(tab: BrowserTab, from: Spot, to: Spot) {
  point(tab, from)
  tab.pointer_down()
  point(tab, to)
  tab.pointer_up()
}

pub fn click_at(tab: BrowserTab, spot: Spot) { drag(tab, spot, spot) }

pub type Hue = dark | gray | fiery | cream | brown | red | blue | yellow | green | other

pub fn hue(tab: BrowserTab, spot: Spot) -> Hue {
  seen = color(tab, spot)
  (r, g, b) = (Int(seen.r), Int(seen.g), Int(seen.b))
  if max(r, max(g, b)) < 70 { return :dark }
  if (r - g).abs() < 20 and (r - b).abs() < 30 { return :gray }
  if g > r + 20 and g >= b { return :green }
  if b > r + 40 and b > g { return :blue }
  if r > 250 and b < 170 { return :fiery }
  if g > 140 and b < 70 { return :yellow }
  if r > 200 and g > 165 { return :cream }
  if r > 2 * g and g < b + 15 { return :red }
  if r > g > b { :brown } else { :other }
}

// The colors down a stretch of the foil, a fifth of a cell apart.
pub fn colors_down(tab: BrowserTab, x: F64, top: F64, cells: Size) -> List<TestColor> {
  List.filled_by(cells * 5, k => color(tab, on_foil(x, top + F64(k) / 5)))
}

// The commonest hue along a short diagonal, since a tracer may be passing over any one spot.
pub fn main_hue(tab: BrowserTab, spot: Spot) -> Hue {
  hues = List.filled_by(5, k => hue(tab, Spot {
    x: spot.x + F64(k - 2) * 0.5,
    y: spot.y + F64(k - 2) * 0.5,
  }))

  hues.max_by(one => hues.count(other => other == one)) else :other
}

// The lever's knob is black, where the wall behind it is dark green.
pub fn is_knob(tab: BrowserTab, spot: Spot) -> Bool {
  seen = color(tab, spot)
  seen.g < 50 and seen.r == seen.g
}

// The hour on a clock's face that a dial's dark pointer is nearest to.
pub fn hour_shown(tab: BrowserTab, dial: Spot) -> Int {
  hours = List.filled_by(12, k => k + 1)
  hours.min_by(hour => {
    angle = (F64(hour) * 30).to_radians()
    color(tab, Spot { x: dial.x + 1.7 * angle.sin(), y: dial.y - 1.7 * angle.cos() }).g
  }) else panic("there are twelve hours")
}

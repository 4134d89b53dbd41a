// How the heading, the foil and the controls fit in windows of each size.
import test_tabs { BoundingBox, BrowserTab, becomes_true, css, open_tab, wait }
import ./designs { Design }
import ./viewing { choose_design, open_page }

with test_tabs

// These include the first width after each change of layout.
const widths = [320, 360, 381, 481, 600, 801, 1000, 1101, 1301, 1381, 1601, 1676, 1920]

fn sizes_of(across: [Int], height: Int) -> List<(Int, Int)> { across.map(width => (width, height)) }

// Returns the canvas's box in a window of each size, all of which have to pass the check.
fn stages_at(
  tab: BrowserTab,
  sizes: [(Int, Int)],
  check: fn(BrowserTab, Int),
) -> List<BoundingBox> {
  sizes.map(((width, height)) => {
    tab.resize(width, height)
    check(tab, width)
    tab.bounding_box(css("canvas"))
  })
}

fn controls_fit(tab: BrowserTab, width: Int) {
  for label in [
    "Knife", "Flip", "Undo", "Draw", "Watch", "Print again", css(".same-slice"), "Power", "Timer",
    css(".lever"),
  ] {
    box = tab.bounding_box(label)
    expect (width, label, 0 <= box.x and box.x + box.width <= F64(width)) == (width, label, true)
  }

  expect (width, tab.overflows_horizontally(css("html"))) == (width, false)
}

// The span has the words' own box, however much of that is hidden.
fn caption_fits(tab: BrowserTab, width: Int) {
  words = tab.bounding_box(css(".caption span"))
  is_whole = [css(".caption"), css(".top")].all(target => {
    room = tab.bounding_box(target)
    words.y + words.height <= room.y + room.height + 1
      and words.x + words.width <= room.x + room.width + 1
  })

  expect (width, is_whole) == (width, true)
}

fn get_shortest_caption(tab: BrowserTab) {
  tab.click("Pop it up")
  wait(300ms)
  expect tab.texts(css(".caption")) == ["It's still bread."]
}

// She has cut the first sheet for a dot, and Fresh foil has ended her run.
fn get_longest_caption(tab: BrowserTab) {
  tab.click("Draw")
  tab.press_in(css("canvas"), "space")
  wait(100ms)
  tab.click("Cut it out")
  wait(3200ms)
  tab.click("Fresh foil")
  wait(300ms)
  expect tab.has_text(css(".caption"), "too wide to glow.")
}

test "the tools, Flip and Fresh foil are named at 1200 pixels, and the layers' controls at 320" {
  tab = open_tab("/")
  tab.resize(1200, 700)
  expect tab.texts(css(".wordy")) == ["Knife", "Punch", "Perforator", "Tape", "Flip", "Fresh foil"]
  expect tab.bounding_boxes(css(".wordy")).all(box => box.width > 20)
  tab.resize(320, 568)
  expect not tab.is_visible(css(".wordy", text: "Knife"))
  expect tab.texts(css("[aria-label=Layers] > *")) == ["Print again", "Same slice"]
}

test "at any width the controls fit, and the foil is where it is whatever the caption" {
  set_time_limit(180s)

  // The first two are a small phone, and a window whose heading is short of room for the caption.
  sizes = [(320, 568), (1110, 700)].list() + sizes_of(widths, 700)
  tab = open_page()
  stages = stages_at(tab, sizes, controls_fit)
  get_shortest_caption(tab)
  expect stages_at(tab, sizes, controls_fit) == stages
  get_longest_caption(tab)
  expect stages_at(tab, sizes, controls_fit) == stages
}

test "on a tablet, the captions for Teacup and a drawing show whole, over the same foil" {
  set_time_limit(120s)
  tablets = sizes_of([801, 810, 820, 844], 1100)
  tab = open_page()
  choose_design(tab, "Teacup")
  expect becomes_true(5s, () => tab.has_text(css(".caption"), "stay cool."))
  stages = stages_at(tab, tablets, caption_fits)
  get_longest_caption(tab)
  expect stages_at(tab, tablets, caption_fits) == stages
}

test "at every width, the longest caption shows whole, and the foil is where it is under the shortest" {
  set_time_limit(300s)
  var sizes = sizes_of(widths, 1100)
  for width in 323..1400 by 7 { sizes.push((width, 1100)) }
  tab = open_page()
  get_shortest_caption(tab)
  stages = stages_at(tab, sizes, caption_fits)
  get_longest_caption(tab)
  expect stages_at(tab, sizes, caption_fits) == stages
}

test "each design's caption shows whole where there's least room, and doesn't move the foil" {
  set_time_limit(300s)
  sizes = sizes_of([320, 381, 801, 1301], 1100)
  tab = open_page()
  wait(300ms)
  stages = stages_at(tab, sizes, caption_fits)
  for design in Design.all {
    if design is :kept | :drawing { continue }
    choose_design(tab, design.title)
    expect becomes_true(5s, () => tab.has_text(css(".caption"), design.note))
    expect stages_at(tab, sizes, caption_fits) == stages
  }
}

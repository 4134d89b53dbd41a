// How the heading, the foil and the controls fit in windows of each size.
import test_tabs { BoundingBox, BrowserTab, becomes_true, css, open_tab, wait }
import ./designs { Design }
import ./viewing { choose_design, drag, on_foil, open_page }

with test_tabs

// These include the first width after each change of layout.
const widths = [320, 360, 381, 481, 600, 801, 1000, 1101, 1301, 1381, 1601, 1676, 1920]

fn stages_at_each_width(tab: BrowserTab) -> List<(Int, F64, F64)> {
  widths
    .map(width => {
      tab.resize(width, 700)
      for label in [
        "Knife", "Flip", "Undo", "Draw", "Watch", "Print again", css(".same-slice"), "Power",
        "Timer", css(".lever"),
      ] {
        box = tab.bounding_box(label)
        expect (width, label, 0 <= box.x and box.x + box.width <= F64(width))
          == (width, label, true)
      }

      expect (width, tab.overflows_horizontally(css("html"))) == (width, false)
      stage = tab.bounding_box(css("canvas"))
      (width, stage.y, stage.height)
    })
    .list()
}

// The span has the words' own box, however much of that is hidden.
fn shows_whole_caption(tab: BrowserTab) -> Bool {
  words = tab.bounding_box(css(".caption span"))
  [css(".caption"), css(".top")].all(target => {
    room = tab.bounding_box(target)
    words.y + words.height <= room.y + room.height + 1
      and words.x + words.width <= room.x + room.width + 1
  })
}

fn stages_under_whole_captions(tab: BrowserTab, sizes: [Int]) -> List<BoundingBox> {
  sizes.map(width => {
    tab.resize(width, 1100)
    expect (width, shows_whole_caption(tab)) == (width, true)
    tab.bounding_box(css("canvas"))
  })
}

// She has cut the first sheet for a dot, and Fresh foil has ended her run.
fn get_longest_caption(tab: BrowserTab) {
  tab.click("Draw")
  tab.press_in(css("canvas"), "space")
  wait(100ms)
  tab.click("Cut it out")
  wait(3200ms)
  tab.click("Fresh foil")
  wait(300ms)
  expect tab.has_text(css(".caption"), "too wide to glow.")
}

test "the tools, Flip and Fresh foil are named at 1200 pixels, and the layers' controls at 320" {
  tab = open_tab("/")
  tab.resize(1200, 700)
  expect tab.texts(css(".wordy")) == ["Knife", "Punch", "Perforator", "Tape", "Flip", "Fresh foil"]
  expect tab.bounding_boxes(css(".wordy")).all(box => box.width > 20)
  tab.resize(320, 568)
  expect not tab.is_visible(css(".wordy", text: "Knife"))
  expect tab.texts(css("[aria-label=Layers] > *")) == ["Print again", "Same slice"]
}

test "the Power dial fits a small phone" {
  tab = open_tab("/")
  tab.resize(320, 568)
  expect tab.bounding_box("Power").x >= 0
}

test "the foil stays put when a long caption comes" {
  set_time_limit(120s)
  tab = open_page()
  tab.resize(1110, 700)
  stage = tab.bounding_box(css("canvas"))
  tab.click("Draw")
  wait(100ms)
  drag(tab, on_foil(27.5, 20), on_foil(27.5, 60))
  wait(100ms)
  tab.click("Cut it out")
  wait(3200ms)
  tab.click("Fresh foil")
  wait(300ms)
  expect tab.has_text(css(".caption"), "Your drawing. Its lines")
  expect tab.bounding_box(css("canvas")) == stage
}

test "at any width the controls fit, and the foil is where it is whatever the caption" {
  set_time_limit(180s)
  tab = open_page()
  tab.click("Pop it up")
  wait(300ms)
  expect tab.texts(css(".caption")) == ["It's still bread."]
  stages = stages_at_each_width(tab)
  get_longest_caption(tab)
  expect stages_at_each_width(tab) == stages
}

test "on a tablet, the captions for Teacup and a drawing show whole, over the same foil" {
  set_time_limit(120s)
  tablets = [801, 810, 820, 844]
  tab = open_page()
  choose_design(tab, "Teacup")
  expect becomes_true(5s, () => tab.has_text(css(".caption"), "stay cool."))
  stages = stages_under_whole_captions(tab, tablets)
  get_longest_caption(tab)
  expect stages_under_whole_captions(tab, tablets) == stages
}

test "at every width, the longest caption shows whole, and the foil is where it is under the shortest" {
  set_time_limit(300s)
  var sizes = widths.list()
  for width in 323..1400 by 7 { sizes.push(width) }
  tab = open_page()
  tab.click("Pop it up")
  wait(300ms)
  expect tab.texts(css(".caption")) == ["It's still bread."]
  stages = stages_under_whole_captions(tab, sizes)
  get_longest_caption(tab)
  expect stages_under_whole_captions(tab, sizes) == stages
}

test "each design's caption shows whole where there's least room, and doesn't move the foil" {
  set_time_limit(300s)
  sizes = [320, 381, 801, 1301]
  tab = open_page()
  wait(300ms)
  stages = stages_under_whole_captions(tab, sizes)
  for design in Design.all {
    if design is :kept | :drawing { continue }
    choose_design(tab, design.title)
    expect becomes_true(5s, () => tab.has_text(css(".caption"), design.note))
    expect stages_under_whole_captions(tab, sizes) == stages
  }
}

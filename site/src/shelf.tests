// What the page saves, and what comes back after a reload.
import test_tabs { BrowserTab, css, open_tab, wait }
import ./grid { cell_at }
import ./viewing {
  choose_design, click_at, color, drag, hue, look_after, on_foil, open_kitchen, open_page,
}

with test_tabs

// ## One tab

test "the player's cuts can be got back after watching the inventor" {
  set_time_limit(120s)
  tab = open_page()
  tab.click("New design")
  expect not tab.is_visible("Your cuts")
  tab.press("escape")
  drag(tab, on_foil(8, -1), on_foil(8, 81))
  tab.type("Power", "450")
  tab.click("Pop it up")
  tab.click("Watch")
  wait(4s)
  expect tab.has_text(css(".caption"), "Smile.")
  choose_design(tab, "Your cuts")
  wait(300ms)
  expect tab.has_text(css(".caption"), "No metal joins the clamps.")
  expect tab.texts(css(".dial b")) == ["450 W", "10 s"]
}

test "the player's cuts and drawing outlast a reload" {
  set_time_limit(180s)
  tab = open_kitchen()
  drag(tab, on_foil(8, -1), on_foil(8, 81))
  tab.type("Power", "450")
  tab.click("Draw")
  wait(100ms)
  drag(tab, on_foil(27.5, 20), on_foil(27.5, 60))
  wait(300ms)
  tab.reload()
  wait(300ms)
  choose_design(tab, "Your cuts")
  wait(300ms)
  expect tab.has_text(css(".caption"), "No metal joins the clamps.")
  expect tab.texts(css(".dial b")) == ["450 W", "10 s"]
  tab.click("Draw")
  wait(100ms)
  tab.click("Undo")
  look_after(tab, 100ms)
  expect hue(tab, on_foil(27.5, 42.5)) == :dark and color(tab, on_foil(22.5, 42.5)).r > 210
}

test "a flipped star is upside down in Your cuts, after a reload" {
  set_time_limit(180s)
  tab = open_kitchen()
  choose_design(tab, "Star")
  wait(500ms)
  tab.click("Flip")
  wait(300ms)
  tab.reload()
  wait(300ms)
  choose_design(tab, "Your cuts")

  // The slot to the sheet's edge is short from the star's point, and long from its notch.
  look_after(tab, 0s)
  expect [16.0, 66.0].map(y => hue(tab, on_foil(40, y)) == :dark) == [true, false]
}

test "saved work that can't be read doesn't stop the page" {
  tab = open_tab("/")
  tab.store(:local, "cuts", `{"cuts":{"pattern":[true],"watts":700}}`)
  tab.store(:local, "drawing", `{"lines":[[],[[1e30,-4]]]}`)
  tab.reload()
  wait(300ms)
  tab.click("New design")
  expect tab.is_visible("Heart") and not tab.is_visible("Your cuts")
  tab.press("escape")
  for label in ["Draw", "Undo", "Cut it out"] {
    tab.click(label)
    wait(300ms)
  }

  expect tab.has_text(css(".caption"), "She's looking for one path")
}

// ## Two tabs

test "two tabs keep each other's work" {
  set_time_limit(180s)
  (cutter, drawer) = (open_page(), open_page())
  drawer.click("Draw")
  wait(100ms)
  drag(cutter, on_foil(8, -1), on_foil(8, 81))
  drag(drawer, on_foil(27.5, 20), on_foil(27.5, 60))
  wait(500ms)
  cutter.reload()
  wait(100ms)
  choose_design(cutter, "Your cuts")
  wait(300ms)
  expect cutter.has_text(css(".caption"), "No metal joins the clamps.")
  cutter.click("Draw")
  wait(300ms)
  expect cutter.has_text(css(".caption"), "to get your last drawing back.")
}

fn open_slow_tab(browser: Str = "tab") -> BrowserTab { open_page(browser: browser, frame_rate: 10) }

fn cut_in_two(tab: BrowserTab) {
  drag(tab, on_foil(8, -1), on_foil(8, 81))
  wait(500ms)
}

fn press(tab: BrowserTab, key: Str) {
  tab.press(key)
  wait(500ms)
}

fn caption_of_saved_cuts(tab: BrowserTab) -> Text {
  tab.reload()
  wait(300ms)
  choose_design(tab, "Your cuts")
  wait(500ms)
  tab.texts(css(".caption"))[0]
}

const parted = "No metal joins the clamps. Lay tape from one to the other."
const whole = "Your cuts. This is the last sheet that you cut, on fresh foil."

test "a flip that's undone leaves another tab's sheet saved, whichever came first" {
  set_time_limit(120s)
  (a, b) = (open_slow_tab(), open_slow_tab())
  is_flip_first = each(false, true)
  if is_flip_first { press(b, "f") }
  cut_in_two(a)
  if not is_flip_first { press(b, "f") }
  press(b, "ctrl+z")
  expect caption_of_saved_cuts(a) == parted
}

test "a flip that isn't undone replaces another tab's sheet" {
  set_time_limit(120s)
  (a, b, alone) = (open_slow_tab(), open_slow_tab(), open_slow_tab(browser: "other"))
  cut_in_two(a)
  press(b, "f")
  press(alone, "f")
  expect caption_of_saved_cuts(a) == whole
  expect a.stored(:local, "cuts") == alone.stored(:local, "cuts")
}

test "a dot that's undone leaves another tab's drawing saved" {
  set_time_limit(120s)
  (a, b) = (open_slow_tab(), open_slow_tab())
  for tab in [a, b] { tab.click("Draw") }
  wait(300ms)
  drag(a, on_foil(20, 25), on_foil(60, 25))
  wait(500ms)
  line = a.stored(:local, "drawing")
  click_at(b, on_foil(40, 50))
  wait(500ms)
  expect a.stored(:local, "drawing") != line
  press(b, "ctrl+z")
  a.reload()
  for label in ["Draw", "Undo"] {
    a.click(label)
    wait(300ms)
  }

  expect not a.is_disabled("Cut it out") and a.stored(:local, "drawing") == line
}

test "the power is saved with a tab's sheet, unless another tab has cut one since" {
  set_time_limit(120s)
  (a, b) = (open_slow_tab(), open_slow_tab())
  drag(b, on_foil(30, 72), on_foil(34, 72))
  wait(500ms)
  has_newer = each(true, false)
  if has_newer {
    choose_design(a, "Blank sheet")
    cut_in_two(a)
  }

  a.close()
  b.type("Power", "650")
  wait(500ms)
  expect (caption_of_saved_cuts(b), b.texts(css(".dial b"))[0])
    == if has_newer { (parted, "700 W") } else { (whole, "650 W") }
}

// ## Three tabs against a model

type Who = Int where 0 <= it < 3

// There are few places for a dot, so that tabs often do the same work.
type Column = Int where 41 <= it <= 43
type Deed = dot(Column) | undo | power | start_afresh | reload
type Deeds = List<(Who, Deed)> where it.size <= 14

// `turn` is when the last of the dots was made.
data Dots { columns: List<Int> = [], watts: Int = 700, turn: Int = -1 }

// `strokes` has the dots after each stroke that Undo can take back, and `earlier` the last that
// were put away.
data Visitor {
  tab: BrowserTab,
  cursor: Int = 40,
  watts: Int = 700,
  strokes: List<Dots> = [],
  earlier: Dots = Dots {},
}

fn Visitor.dots(self) -> Dots {
  Dots { ..@strokes.last() else return @earlier, watts: @watts }
}

fn Visitor.dot(edit self, column: Column, turn: Int, is_drawing: Bool) {
  @tab.focus(css("canvas"))
  for _ in @cursor..column { @tab.press("right") }
  for _ in column..@cursor { @tab.press("left") }
  @cursor = column
  @tab.press("space")
  before = @strokes.last() else Dots {}
  cuts_nothing = before.columns.has(column) and not is_drawing
  @strokes.push(
    if cuts_nothing { before } else { Dots { columns: before.columns + [column], turn } }
  )
}

fn visit(tab: BrowserTab, is_drawing: Bool) -> Visitor {
  tab.set_frame_rate(4)
  if is_drawing { tab.click("Draw") } else { choose_design(tab, "Blank sheet") }
  Visitor { tab }
}

fn has_saved(tab: BrowserTab, dots: Dots, is_drawing: Bool) -> Bool {
  if is_drawing { return saved_columns(tab) == dots.columns }
  saved = json.decode<SavedCuts>(tab.stored(:local, "cuts") else `{}`)
  cuts = saved.cuts else return dots.columns.is_empty()
  [41, 42, 43].filter(column => cuts.pattern[cell_at(column, 40)]) == dots.columns.sorted()
    and cuts.watts == dots.watts
}

fn expect_newest_saved(deeds: [(Who, Deed)], is_drawing: Bool) {
  var visitors = [0, 1, 2].map(_ => visit(open_tab("/"), is_drawing)), closed = List<Dots>()
  for turn, (k, deed) in deeds {
    edit visitor = visitors[k]
    tab = visitor.tab
    match deed {
      :dot(column) => visitor.dot(column, turn, is_drawing)
      :undo => if visitor.strokes.pop() is not none { tab.press("ctrl+z") }
      :power => {
        visitor.watts -= 50
        if visitor.watts < 100 { visitor.watts = 700 }
        tab.type("Power", "{visitor.watts}")
      }
      :start_afresh => {
        visitor = Visitor { tab, cursor: visitor.cursor, earlier: visitor.dots() }
        if is_drawing { tab.click("Fresh foil") } else { choose_design(tab, "Blank sheet") }
      }
      :reload => {
        closed.push(visitor.dots())
        tab.reload()
        visitor = visit(tab, is_drawing)
      }
    }

    wait(250ms)
    newest = (visitors.map(other => other.dots()) + closed).max_by(dots => dots.turn) else Dots {}
    expect has_saved(tab, newest, is_drawing)
  }
}

test "what's saved is the work with the newest stroke that isn't undone, in whichever tab" (
  deeds: Deeds,
  is_drawing: Bool,
) {
  set_time_limit(240s)
  expect_newest_saved(deeds, is_drawing)
}

test "tabs that take turns can undo their strokes in any order" {
  set_time_limit(120s)
  strokes: List<(Who, Deed)> = [(0, :dot(41)), (1, :dot(42)), (0, :dot(43)), (2, :dot(42))]
  order = each([1, 0, 2], [2, 1, 0], [2, 0, 1])
  expect_newest_saved(strokes + order.map(k => (Who(k), Deed.undo)), each(false, true))
}

test "the same cut in two tabs is still saved when one of them undoes it" {
  set_time_limit(120s)
  expect_newest_saved([(0, :dot(41)), (1, :dot(41)), (0, :undo)], false)
}

// ## Work from earlier visits

fn one_dot(column: Int) -> Text {
  `{"lines":[[[COLUMN.5,40.5]]]}`.replace("COLUMN", "{column}")
}

fn saved_columns(tab: BrowserTab) -> List<Int> {
  saved = json.decode<SavedDrawing>(tab.stored(:local, "drawing") else `{}`)
  saved.lines.map(line => line[0].0.to_int_clamped())
}

test "undoing on past a wipe erases the drawing that was found, but not one that's saved since" {
  a = open_tab("/")
  a.store(:local, "drawing", one_dot(20))
  a.reload()
  var visitors = [a, open_tab("/")].map(tab => visit(tab, true))
  has_newer = each(false, true)
  if has_newer { visitors[1].dot(42, 0, true) }
  wait(500ms)
  for _ in 0..2 { press(a, "ctrl+z") }
  expect saved_columns(a) == if has_newer { [42].list() } else { [] }
}

test "work that's saved with no pile, as by an older page, comes back when a stroke is undone" {
  var visitor = visit(open_tab("/"), true)
  visitor.dot(41, 0, true)
  wait(500ms)
  visitor.tab.store(:local, "drawing", one_dot(20), is_heard: each(true, false))
  visitor.dot(42, 1, true)
  wait(500ms)
  expect saved_columns(visitor.tab) == [41, 42]
  press(visitor.tab, "ctrl+z")
  expect saved_columns(visitor.tab) == [20]
}

test "a new stroke is saved, though the last was dated far in the future" {
  tab = open_tab("/")
  tab.store(:local, "drawing", one_dot(20))
  layer = `[{"stroked_at":"9000-01-01T00:00:00.000Z","value":DOT}]`
  tab.store(:local, "drawing-pile", layer.replace("DOT", one_dot(20)))
  tab.reload()
  var visitor = visit(tab, true)
  visitor.dot(41, 0, true)
  wait(500ms)
  expect saved_columns(tab) == [41]
  expect tab.stored(:local, "drawing-pile")?.contains("9000-01-01T00:00:00.002Z") == true
}

test "a pile is written as it always has been, over the blank that the first visit found" {
  var visitor = visit(open_tab("/"), true)
  visitor.dot(41, 0, true)
  wait(500ms)
  pile = visitor.tab.stored(:local, "drawing-pile") else ""
  expect pile.starts_with(
    `[{"stroked_at":"1970-01-01T00:00:00.001Z","value":{"lines":[]}},{"stroked_at":"20`
  )
  expect pile.ends_with(`Z","value":{"lines":[[[41.5,40.5]]]}}]`)
}

test "the pile doesn't grow with each visit" {
  tab = open_tab("/")
  for _ in 0..6 {
    var visitor = visit(tab, true)
    visitor.dot(41, 0, true)
    wait(500ms)
    tab.reload()
  }

  expect json.decode<Pile<SavedDrawing>>(tab.stored(:local, "drawing-pile") else "[]").size == 4
}

test "a closed tab's drawing outlasts three other tabs' undone dots, but not four" {
  set_time_limit(240s)
  others = each(3, 4)
  tabs = List.filled_by(1 + others, _ => visit(open_tab("/"), true).tab)
  wait(300ms)
  drag(tabs[0], on_foil(20, 25), on_foil(60, 25))
  wait(500ms)
  line = tabs[0].stored(:local, "drawing")
  tabs[0].close()
  for tab in tabs[1..] {
    click_at(tab, on_foil(40, 50))
    wait(500ms)
  }

  for tab in tabs[1..] { press(tab, "ctrl+z") }
  tab = tabs[1]
  tab.reload()
  tab.click("Draw")
  wait(300ms)
  expect tab.is_enabled("Undo") == (others == 3)
  press(tab, "ctrl+z")
  expect tab.is_enabled("Cut it out") == (others == 3)
  expect (tab.stored(:local, "drawing") == line) == (others == 3)
}

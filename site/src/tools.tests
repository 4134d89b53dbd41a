import ./foil { Supply }
import ./grid { cell_at }

fn stroke(edit foil: Foil, tool: Tool, from: Vec2, to: Vec2) {
  var hand = Hand.press(edit foil, tool, from)
  hand.drag(edit foil, to)
}

// Columns 10 to 25 of a row, with # for metal.
fn picture(foil: Foil, row: Int) -> Text {
  List.filled_by(16, k => if foil.is_metal(cell_at(10 + k, row)) { "#" } else { "." }).join("")
}

test "each tool leaves its own mark" {
  var foil = Foil()
  stroke(edit foil, :knife, vec2(12.5, 5.5), vec2(20.5, 5.5))
  expect picture(foil, 5) == "##.........#####"
  expect picture(foil, 6) == "################"
  stroke(edit foil, :perforator, vec2(10.5, 9.5), vec2(30.5, 9.5))
  expect picture(foil, 9) == "....##....##...."
  stroke(edit foil, :punch, vec2(15.5, 20.5), vec2(15.5, 20.5))
  expect picture(foil, 20) == "###.....########"
  expect picture(foil, 22) == "####...#########"
}

test "tape mends a slot, but not a melted cell" {
  var foil = Foil()
  foil.melt(cell_at(14, 5))
  stroke(edit foil, :knife, vec2(12.5, 5.5), vec2(20.5, 5.5))
  stroke(edit foil, :tape, vec2(12.5, 5.5), vec2(20.5, 5.5))
  expect picture(foil, 5) == "####.###########"
}

test "a slash from top to bottom parts the sheet, at any angle" (top: u8, bottom: u8) {
  var foil = Foil()
  stroke(edit foil, :knife, vec2(8 + F32(top) / 4, -3), vec2(8 + F32(bottom) / 4, 83))
  for _ in 0..150 { foil.tick(Supply { voltage: 2_000_000, limit: 100_000 }) }
  expect foil.entered > 0 and foil.left == 0
}

test "a stroke that misses the sheet leaves it whole" {
  var foil = Foil()
  stroke(edit foil, :punch, vec2(-9, -200), vec2(-9, 200))
  expect foil.materials == Foil().materials
}

// In sixteenths of a cell, around the sheet's top left corner.
type Near = Int where -64 <= it <= 48

test "a blade reaches the foil just when it would cut a whole sheet, at any corner" (
  is_punch: Bool,
  from: (Near, Near),
  to: (Near, Near),
  is_right: Bool,
  is_bottom: Bool,
) {
  [start, end] = [from, to].map(((x, y)) => {
    (across, down) = (F32(x) / 16, F32(y) / 16)
    vec2(if is_right { 80 - across } else { across }, if is_bottom { 80 - down } else { down })
  }) else panic("there are two points")

  tool = if is_punch { Tool.punch } else { :knife }
  var foil = Foil()
  stroke(edit foil, tool, start, end)
  expect tool.reaches_foil(start, end) == (foil.pattern != Foil().pattern)
}

expect Tool.knife.reaches_foil(vec2(-10, 20), vec2(90, 20))

import ./bread { Slice }
import ./element { Element }
import ./grid { cell_at }
import ./playing { element_for, heat_for }

fn heated(design: Design, seconds: Int) -> Element {
  var element = element_for(design)
  heat_for(edit element, seconds, F32(design.watts))
  element
}

test "at its own power, each set of slots but the zipper makes a fine print without melting" {
  set_time_limit(180s)
  for design in Design.all {
    if design == :zipper or not design.is_picture() or design.doodle() is not none { continue }
    var element = element_for(design), slice = Slice()
    for _ in 0..600 {
      element.step(F32(design.watts))
      slice.toast(element)
    }

    expect (design, element.melted_count(), slice.verdict()) == (design, 0, :good)
  }
}

test "a blank sheet glows beside its clamps, and doesn't melt" {
  element = heated(:blank, 5)
  expect element.melted_count() == 0 and element.hottest() > 750
}

test "the zipper comes apart from the top down" {
  var element = element_for(:zipper), rows = List<Int>()
  for _ in 0..600 {
    element.step(F32(Design.zipper.watts))
    for cell in element.just_melted {
      // There's a bridge in every sixth row.
      if cell / 80 % 6 == 4 and not rows.has(cell / 80) { rows.push(cell / 80) }
    }
  }

  expect rows == List.filled_by(13, k => 4 + 6 * k)
  expect element.amps < 0.01
}

test "the heart glows along both ribbons, and nowhere near its middle" {
  temperatures = heated(:heart, 4).temperatures
  expect temperatures[cell_at(53, 17)] > 700 and temperatures[cell_at(50, 53)] > 700
  expect temperatures[cell_at(40, 40)] == 0
}

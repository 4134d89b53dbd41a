test "the pencil stays on the paper, and the mirror doubles its line" {
  var sketch = Sketch()
  expect not sketch.press(vec2(2, 2), false, Moment.epoch())
  expect sketch.is_empty()
  sketch.press(vec2(12, 20), true, Moment.epoch())
  sketch.drag(vec2(-50, 20))
  expect sketch.lines() == [
    strokes.through([(12, 20), (11, 20), (10, 20)]),
    strokes.through([(68, 20), (69, 20), (70, 20)]),
  ]
}

test "the pencil wears out" {
  var sketch = Sketch()
  sketch.press(vec2(10, 10), false, Moment.epoch())
  for k in 1..100 { sketch.drag(vec2(F32(k % 2) * 60 + 10, 10)) }
  expect sketch.is_full() and sketch.lines()[0].size == 1501
}

test "a tap is a short dash, and a circle that's nearly closed is a ring" {
  expect tidied([vec2(20.5, 30.5)]) == List.filled_by(5, k => grid.cell_at(20, 28 + k))
  expect chains.is_ring(tidied(strokes.arc(paper_middle, 20, 0, 350)))
  expect not chains.is_ring(tidied(strokes.arc(paper_middle, 20, 0, 330)))
}

test "a saved drawing comes back on the paper, and without any empty line" {
  var sketch = Sketch.after([strokes.through([(-5, 20), (30, 900)]), []])
  expect sketch.is_empty()
  sketch.undo()
  expect sketch.lines() == [strokes.through([(10, 20), (30, 70)])]
  expect not Sketch.after([]).can_undo()
}

test "tapping wears the pencil out too, since she cuts each dot as a dash" {
  var sketch = Sketch()
  for k in 0..1500 {
    sketch.press(vec2(F32(10 + k % 60), F32(10 + k / 60 * 2)), false, Moment.epoch())
  }

  expect sketch.is_full() and sketch.lines().size == 300
}

type Length = Int where 0 <= it <= 30

test "whatever the length of its strokes, the pencil gives her no more than it's meant to" (
  length: Length,
  is_mirrored: Bool,
) {
  var sketch = Sketch()
  while not sketch.is_full() {
    sketch.press(vec2(20, 20), is_mirrored, Moment.epoch())
    sketch.drag(vec2(20 + F32(length), 20))
  }

  // The last stroke may be finished, with its twin.
  expect 1200 <= sketch.lines().sum(line => tidied(line).size) <= 1500 + 2 * 31
}

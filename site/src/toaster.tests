import ./designs { Design }
import ./grid { cell_at }

fn run(edit toaster: Toaster, design: Design, steps: Int) {
  var element = Element()
  for stroke in design.strokes() { stroke.apply(edit element.foil) }
  for _ in 0..steps {
    element.step(toaster.power())
    toaster.step(element)
  }
}

test "toast pops when the timer runs out, with the heart printed on it" {
  var toaster = Toaster()
  toaster.push_down()
  run(edit toaster, :heart, 595)
  expect toaster.stage == :toasting and toaster.lift < 0.01
  run(edit toaster, :heart, 120)
  expect toaster.stage == :popped and toaster.lift == 1

  toast = toaster.reload() else panic("there should be toast")
  expect toast.browning[cell_at(53, 17)] > 0.8 and toast.browning[cell_at(40, 40)] < 0.1
  expect toast.verdict() == :good
  expect toaster.stage == :ready and toaster.slice.verdict() == :raw
}

test "bread doesn't brown while the lever is up" {
  var toaster = Toaster()
  run(edit toaster, :heart, 120)
  expect toaster.slice.browning.all(spot => spot == 0)
  expect toaster.reload() is none
}

test "a short timer gives a faint print, and a long one burns it" {
  (timer, verdict) = each((3, bread.Verdict.faint), (20, bread.Verdict.scorched))
  var toaster = Toaster()
  toaster.timer = timer
  toaster.push_down()
  run(edit toaster, :heart, timer * 60)
  expect toaster.slice.verdict() == verdict
}

test "the trickle can't melt even the thinnest neck" {
  var element = Element()
  for row in 0..80 {
    if row != 40 { element.foil.cut(cell_at(4, row)) }
  }

  for _ in 0..300 { element.step(trickle_watts) }
  expect element.melted_count() == 0 and element.amps > 1
}

test "toast that's left in gets no darker over cold foil" {
  var toaster = Toaster()
  toaster.push_down()
  run(edit toaster, :heart, 240)
  toaster.pop()
  print = copy toaster.slice.browning
  toaster.leave_in()
  toaster.push_down()
  for _ in 0..60 { toaster.step(Element()) }
  expect toaster.stage == :toasting and toaster.slice.browning == print
}

import ./bread { darken, judged_afresh }
import ./designs { Design }
import ./grid { cell_at }
import ./playing { element_for }

fn step_facing(edit toaster: Toaster, design: Design, steps: Int) {
  var element = element_for(design)
  for _ in 0..steps {
    element.step(toaster.power())
    toaster.step(element)
  }
}

test "toast pops when the timer runs out, with the heart printed on it" {
  var toaster = Toaster()
  toaster.push_down()
  step_facing(edit toaster, :heart, 595)
  expect toaster.stage == :toasting and toaster.lift < 0.01
  step_facing(edit toaster, :heart, 120)
  expect toaster.stage == :popped and toaster.lift == 1

  toast = toaster.reload() else panic("there should be toast")
  expect toast.browning[cell_at(53, 17)] > 0.8 and toast.browning[cell_at(40, 40)] < 0.1
  expect toast.verdict() == :good
  expect toaster.stage == :ready and toaster.slice.verdict() == :raw
}

test "bread doesn't brown while the lever is up" {
  var toaster = Toaster()
  step_facing(edit toaster, :heart, 120)
  expect toaster.slice.browning.all(spot => spot == 0)
  expect toaster.reload() is none
}

test "a short timer gives a faint print, and a long one burns it" {
  (timer, verdict) = each((3, bread.Verdict.faint), (20, bread.Verdict.scorched))
  var toaster = Toaster()
  toaster.timer = timer
  toaster.push_down()
  step_facing(edit toaster, :heart, timer * 60)
  expect toaster.slice.verdict() == verdict
}

test "the trickle can't melt even the thinnest neck" {
  var element = Element()
  for row in 0..80 {
    if row != 40 { element.foil.cut(cell_at(4, row)) }
  }

  for _ in 0..300 { element.step(trickle_watts) }
  expect element.melted_count() == 0 and element.amps > 1
}

test "toast that's left in gets no darker over cold foil" {
  var toaster = Toaster()
  toaster.push_down()
  step_facing(edit toaster, :heart, 240)
  toaster.pop()
  print = copy toaster.slice.browning
  toaster.leave_in()
  toaster.push_down()
  for _ in 0..60 { toaster.step(Element()) }
  expect toaster.stage == :toasting and toaster.slice.browning == print
}

// A layer is some patches of browning, which are small enough to burn or large enough to outweigh
// a burn.
type Patch = burn | small_print | large_print
type Ending = by_hand | by_timer
data Layer { patches: List<Patch>, ending: Ending, is_left_in: Bool }

test "a slice that has popped up scorched stays so, and any other is judged by its browning alone" (
  layers: List<Layer>,
) {
  var toaster = Toaster(), has_scorched = false
  for layer in layers {
    toaster.push_down()
    for patch in layer.patches {
      match patch {
        :burn => darken(edit toaster.slice, 100, 2)
        :small_print => darken(edit toaster.slice, 200, 0.2)
        :large_print => darken(edit toaster.slice, 1000, 0.6)
      }

      toaster.step(Element())
      expect toaster.slice.verdict()
        == if has_scorched { :scorched } else { judged_afresh(toaster.slice) }
    }

    if layer.ending == :by_hand {
      toaster.pop()
    } else {
      toaster.seconds_in_stage = F32(toaster.timer)
    }

    toaster.step(Element())
    expect toaster.stage == :popped
    has_scorched = has_scorched or judged_afresh(toaster.slice) == :scorched
    if layer.is_left_in {
      toaster.leave_in()
    } else {
      _ = toaster.reload()
      has_scorched = false
    }
  }
}

// Turning the design upside down.
import shading { vec2 }
import ./drawings { ann, line_along }
import ./grid { cell_at }
import ./models { percent_printed, upside_down }
import ./playing {
  cutting_out, element_for, finish_run, make_stroke, planning_second_sheet, prints, step_times,
  step_until_popped, toasts_within,
}
import ./readings { caption }
import ./strokes { Line, through }
import ./toaster { Watts }
import ./world { Command, World }

fn blank_but_for(slots: [(F32, F32, F32)]) -> World {
  var world = World(1)
  world.obey(:begin(:blank))
  for (row, from, to) in slots { make_stroke(edit world, [vec2(from, row), vec2(to, row)]) }
  world
}

fn has_same_cuts(a: World, b: World) -> Bool {
  a.element.foil.materials == b.element.foil.materials
}

fn spots_on_both_hearts(world: World) -> List<F32> {
  [17, 62].map(row => world.toaster.slice.browning[cell_at(53, row)])
}

test "a flip takes a slot from row 10 to row 70, and another brings it back" {
  var world = blank_but_for([(10, 20, 30)])
  world.obey(:flip)
  expect has_same_cuts(world, blank_but_for([(70, 20, 30)]))
  expect [cell_at(25, 10), cell_at(55, 70), cell_at(25, 70)].map(
    cell => world.element.foil.is_metal(cell)
  ) == [true, true, false]
  world.obey(:flip)
  expect has_same_cuts(world, blank_but_for([(10, 20, 30)]))
}

test "one Undo takes a flip back, in its turn among the strokes" {
  var world = blank_but_for([(10, 20, 30)])
  world.obey(:flip)
  make_stroke(edit world, [vec2(50, 20), vec2(60, 20)])
  world.obey(:undo)
  expect has_same_cuts(world, blank_but_for([(70, 20, 30)]))
  world.obey(:undo)
  expect has_same_cuts(world, blank_but_for([(10, 20, 30)]))
  world.obey(:undo)
  expect has_same_cuts(world, blank_but_for([])) and not world.can_undo()
}

test "a flip lifts the tool, and its twin in the mirror" {
  var world = blank_but_for([])
  world.obey(:press(:punch, vec2(20, 10), true))
  world.obey(:flip)
  flipped = copy world
  world.obey(:drag(vec2(20, 30)))
  expect has_same_cuts(world, flipped)
}

test "a flip only makes a sheet the player's if it changes something" {
  var world = blank_but_for([])
  world.obey(:flip)
  expect world.players_cuts() is none
  world.obey(:begin(:zipper))
  world.obey(:flip)
  expect world.players_cuts()?.pattern == world.element.foil.pattern
  world.obey(:flip)
  expect world.players_cuts() is none
}

test "a slice gets both hearts, dark from a toasting each, or paler from a flip halfway" {
  set_time_limit(120s)
  var twice = World(1)
  step_until_popped(edit twice)
  twice.obey(:set_same_slice(true))
  twice.obey(:flip)
  twice.obey(:pull_lever)
  step_until_popped(edit twice)
  dark = spots_on_both_hearts(twice)
  expect dark.all(spot => spot >= 1)
  expect prints(twice).is_empty() and twice.toaster.watts == 700

  var halved = World(1)
  step_times(edit halved, 300)
  halved.obey(:flip)
  expect not halved.is_touring
  step_times(edit halved, 299)
  expect halved.toaster.stage == :toasting
  step_times(edit halved, 2)
  expect halved.toaster.stage == :popped and halved.element.melted_count() == 0
  for k, spot in spots_on_both_hearts(halved) { expect 0.3 <= spot < dark[k] }
}

test "a star that's flipped while she cuts is finished, toasted and kept upside down" {
  set_time_limit(120s)
  star = element_for(:star).foil
  var world = World(1)
  world.obey(:begin(:star))
  step_times(edit world, 30)
  expect world.inventor.is_busy()
  world.obey(:flip)
  expect world.element.foil.pattern == upside_down(star.pattern)
  step_until_popped(edit world)
  expect caption(world) == "A fine print."
  expect [16, 63].map(row => world.toaster.slice.browning[cell_at(40, row)] > 0.3) == [false, true]
  world.obey(:renew_foil)
  expect world.element.foil.pattern == upside_down(star.pattern)
  world.obey(:begin(:smile))
  world.obey(:begin(:kept))
  expect world.element.foil.pattern == upside_down(star.pattern)
}

test "a flip while she cuts doesn't hang up old toast, or print on it unless Same slice is on" {
  set_time_limit(120s)
  var world = World(1)
  world.obey(:set_timer(4))
  step_until_popped(edit world)
  world.obey(:set_same_slice(true))
  world.obey(:begin(:star))
  is_same_slice = each(true, false)
  world.obey(:set_same_slice(is_same_slice))
  heart = copy world.toaster.slice
  world.obey(:flip)
  expect not world.inventor.is_busy() and world.toaster.slice == heart
  expect toasts_within(edit world, 1) == is_same_slice and prints(world).is_empty()
  if is_same_slice { return }
  world.obey(:pull_lever)
  expect prints(world) == [heart] and world.toaster.stage == :toasting
}

test "a flip ends her run, and the sheet toasts on until the timer pops it" {
  set_time_limit(180s)
  var world = cutting_out(ann())
  expect toasts_within(edit world, 10)
  step_times(edit world, 300)
  world.obey(:flip)
  step_times(edit world, 295)
  expect world.toaster.stage == :toasting and not world.is_running()
  step_until_popped(edit world)
  expect not toasts_within(edit world, 10) and world.run?.wires.size == 1
  expect not caption(world).contains("%")
}

test "a flip while she cuts a later sheet has that toasted on the same slice" {
  set_time_limit(180s)
  var world = planning_second_sheet()
  while not world.inventor.is_busy() { world.step() }
  first = copy world.toaster.slice.browning
  world.obey(:flip)
  expect world.toaster.stage == :toasting and not world.is_running()
  expect world.toaster.slice.browning == first and prints(world).is_empty()
}

test "a flip does nothing under the paper, and leaves her run and her tour going" {
  set_time_limit(180s)
  var drawing = World(1), touring = World(1)
  drawing.obey(:begin(:drawing))
  drawing.obey(:press(:knife, vec2(20, 25), false))
  touring.obey(:begin(:teacup))
  touring.obey(:set_touring(true))
  for before in [drawing, touring, cutting_out(ann()), planning_second_sheet()] {
    var world = copy before
    world.obey(:flip)
    expect not before.can_flip() and world == before
  }
}

fn printed_along_25_and_55(world: World) -> List<F32> {
  [25, 55].map(row => percent_printed(line_along(F32(row)), world.toaster.slice))
}

const whole_line = "A fine print. 100% printed with 1 sheet."

test "a flipped drawing toasts upside down with no share, and Print again has it upright" {
  set_time_limit(180s)
  var world = cutting_out(line_along(25))
  hers = finish_run(edit world)[0].0
  world.obey(:flip)
  world.obey(:pull_lever)
  step_until_popped(edit world)
  expect printed_along_25_and_55(world) == [0, 100] and caption(world) == "A fine print."
  world.obey(:print_again)
  _ = finish_run(edit world)
  expect printed_along_25_and_55(world) == [100, 0] and caption(world) == whole_line
  world.obey(:begin(:kept))
  expect world.element.foil.pattern == upside_down(hers)
}

test "the share is back whenever her sheet is upright, however it got there" {
  set_time_limit(180s)
  var world = cutting_out(line_along(25))
  _ = finish_run(edit world)
  for (command, is_upright) in [
    (Command.flip, false),
    (Command.press(:punch, vec2(10, 70), false), false),
    (Command.flip, true),
    (Command.undo, false),
    (Command.undo, false),
    (Command.undo, true),
    (Command.undo, true),
    (Command.flip, false),
  ] {
    world.obey(command)
    expect caption(world) == if is_upright { whole_line } else { "A fine print." }
  }

  // The slice stays in through Fresh foil, and is judged again when it next pops.
  for command in [Command.set_same_slice(true), :renew_foil, :pull_lever, :pull_lever] {
    world.obey(command)
  }

  expect caption(world) == "A fine print."
  world.obey(:undo)
  expect caption(world) == whole_line
}

fn eight_lines() -> List<Line> {
  List.filled_by(8, k => through([(12, F32(12 + 7 * k)), (68, F32(12 + 7 * k))]))
}

test "eight long lines don't melt when they're flipped, in mid-toast or just after it" {
  set_time_limit(240s)
  var popped = cutting_out(eight_lines(), seed: u32(each(1..=20)))
  expect toasts_within(edit popped, 10)
  upright = copy popped.element.foil.pattern
  step_times(edit popped, 300)

  var toasting = copy popped
  toasting.obey(:flip)
  step_times(edit toasting, 295)
  expect toasting.toaster.stage == :toasting
  step_times(edit toasting, 10)
  expect toasting.toaster.stage == :popped and toasting.element.melted_count() == 0

  step_times(edit popped, 240)
  popped.obey(:pull_lever)
  step_times(edit popped, 30)
  popped.obey(:flip)
  step_times(edit popped, 300)
  expect popped.element.foil.pattern == upside_down(upright) and popped.element.melted_count() == 0
}

type Along = Int where 0 <= it <= 80
type Slots = List<(Along, Along, Along)> where it.size <= 12
type Turn = flip | undo | lever
type Pause = Int where 1 <= it <= 25
type Turns = List<(Turn, Pause)> where it.size <= 4

// Which way up a sheet is makes no difference to how hot it gets, so neither should changing that.
test "a sheet that's flipped, or flipped back by Undo, is as hot as one that's left alone" (
  slots: Slots,
  watts: Watts,
  turns: Turns,
) {
  set_time_limit(120s)
  var alone = blank_but_for(slots.map(((row, from, to)) => (F32(row), F32(from), F32(to))))
  alone.obey(:set_watts(watts))
  alone.obey(:pull_lever)
  step_times(edit alone, 15)
  var flipped = copy alone, flips = 0
  for (turn, pause) in turns {
    if turn == :lever {
      alone.obey(:pull_lever)
      flipped.obey(:pull_lever)
    } else {
      is_undone = turn == :undo and flips > 0
      flipped.obey(if is_undone { :undo } else { :flip })
      flips += if is_undone { -1 } else { 1 }
    }

    for _ in 0..pause {
      alone.step()
      flipped.step()
      expect flipped.element.hottest().is_near(alone.element.hottest(), 0.1)
      if alone.element.melted_count() > 0 { return }
      expect flipped.element.melted_count() == 0
    }
  }
}

test "a flip lifts a tool that's still on the wall, and the lever doesn't" {
  var world = blank_but_for([])
  world.obey(:press(:knife, vec2(-5, 10), false))
  command = each(Command.flip, Command.pull_lever)
  world.obey(command)
  world.obey(:drag(vec2(20, 10)))
  expect has_same_cuts(world, blank_but_for([])) == (command is :flip)
}

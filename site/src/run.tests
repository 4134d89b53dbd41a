import shading { vec2 }
import ./designs { Design }
import ./drawings { ann, line_along, star }
import ./grid { cell_at, cell_count }
import ./models { closely_traced, percent_printed }
import ./playing {
  cutting_out, draw_and_cut_out, finish_run, make_stroke, planning_second_sheet, prints, step_times,
  step_until_popped, toasts_within,
}
import ./strokes { through }
import ./world { Command, World }

test "a straight line takes one sheet" {
  set_time_limit(120s)
  var world = cutting_out(line_along(40))
  expect finish_run(edit world).size == 1
  expect percent_printed(line_along(40), world.toaster.slice) == 100
}

test "ANN is printed whole, on one slice, with no stray marks" {
  set_time_limit(300s)
  var world = cutting_out(ann(), seed: each(1, 2, 3))
  expect 2 <= finish_run(edit world).size <= 4
  slice = copy world.toaster.slice
  expect percent_printed(ann(), slice) >= 95 and percent_printed([ann()[1]], slice) == 100
  expect world.element.melted_count() == 0 and slice.verdict() == :good
  points = ann().flat_map(closely_traced)
  for spot in 0..cell_count {
    if slice.browning[spot] < 0.3 { continue }
    expect points.any(point => (point - grid.center_of(spot)).length() <= 5)
  }

  expect prints(world).is_empty()
  world.obey(:begin(:blank))
  expect prints(world) == [slice]
}

test "she stops after a sheet that printed nothing, or scorched the slice" {
  set_time_limit(180s)
  (timer, verdict) = each((2, bread.Verdict.raw), (30, bread.Verdict.scorched))
  var world = cutting_out(ann(), timer: timer)
  expect finish_run(edit world).size == 1 and world.toaster.slice.verdict() == verdict
  expect not toasts_within(edit world, 10)
}

test "she stops at four sheets, however much is missing" {
  dots = List.filled_by(6, k => through([(20 + F32(k) * 5, 20)]))
  var run = Run(Pencil(dots)), spots = List<grid.Cell>()
  for sheet in 1..=4 {
    run.add([], bread.marked(spots, 1))
    expect not run.wants_another_sheet(bread.marked(spots, 1))
    spots.push(cell_at(15 + sheet * 5, 20))
    expect run.wants_another_sheet(bread.marked(spots, 1)) == (sheet < 4)
  }
}

test "a stroke on the second sheet ends her run, and loses nothing" {
  set_time_limit(180s)
  var world = planning_second_sheet()
  expect toasts_within(edit world, 10)
  hers = copy world.element.foil.pattern
  make_stroke(edit world, [vec2(3, 75), vec2(6, 75)])
  expect world.toaster.stage == :toasting and not world.is_running()
  step_times(edit world, 590)
  expect world.toaster.stage == :toasting
  step_until_popped(edit world)
  expect not toasts_within(edit world, 10) and world.element.foil.pattern != hers
  world.obey(:undo)
  expect world.element.foil.pattern == hers
  world.obey(:begin(:drawing))
  world.obey(:undo)
  expect world.sketch.lines() == cutting_out(ann()).sketch.lines()
}

test "while she plans a later sheet, a command ends her run and acts on the sheet in the clamps" {
  set_time_limit(240s)
  planning = planning_second_sheet()
  (sheet, slice) = (planning.element.foil.pattern, planning.toaster.slice)
  expect planning.can_pull_lever() and planning.toaster.stage == :popped

  // The knife is pressed on a clamp, where it cuts nothing.
  for (command, is_hung) in [
    (Command.press(:knife, vec2(1.5, 40), false), false),
    (Command.set_touring(true), false),
    (Command.pull_lever, true),
    (Command.renew_foil, true),
  ] {
    var world = copy planning
    world.obey(command)
    expect not world.is_running() and world.paper is :absent and world.element.foil.pattern == sheet
    expect prints(world) == if is_hung { [slice].list() } else { [] }
    expect toasts_within(edit world, 2) == (command is :pull_lever) and world.paper is :absent
  }

  on_wall = Command.press(:knife, vec2(-9, -9), false)
  for command in [
    on_wall,
    :undo,
    :set_watts(300),
    :set_timer(12),
    :set_same_slice(true),
    :release,
  ] {
    var world = copy planning
    world.obey(command)
    expect world.is_planning_later_sheet()
  }
}

test "if her run is ended before she has cut a sheet, that sheet is still toasted" {
  set_time_limit(180s)
  is_first = each(true, false)
  var world = if is_first { cutting_out(ann()) } else { planning_second_sheet() }
  while not is_first and not world.inventor.is_busy() { world.step() }
  world.obey(if is_first { :renew_foil } else { :pull_lever })
  step_until_popped(edit world)
  expect world.run?.sheets == (if is_first { 1 } else { 2 }) and prints(world).is_empty()
  expect not toasts_within(edit world, 10)
}

test "with Same slice on, she cuts only for what the slice doesn't have" {
  set_time_limit(180s)
  var world = cutting_out(line_along(40))
  _ = finish_run(edit world)
  before = world.toaster.slice.browning[cell_at(40, 40)]
  world.obey(:set_same_slice(true))
  drawing = line_along(40) + line_along(60)
  draw_and_cut_out(edit world, drawing)
  expect finish_run(edit world).size == 1 and prints(world).is_empty()
  expect percent_printed(drawing, world.toaster.slice) == 100
  expect world.toaster.slice.browning[cell_at(40, 40)] < before + 0.1
}

test "her own doodles get one sheet" {
  set_time_limit(120s)
  var world = World(1)
  world.obey(:begin(Design.sailboat))
  step_until_popped(edit world)
  expect not toasts_within(edit world, 10)
}

test "Print again hangs up the star, and repeats its sheets on a new slice with no planning" {
  set_time_limit(300s)
  var world = cutting_out(star())
  sheets = finish_run(edit world)
  first = copy world.toaster.slice
  expect percent_printed(star(), first) >= 92
  world.obey(:set_watts(2500))
  world.obey(:print_again)
  expect prints(world) == [first] and world.toaster.slice == Slice()
  expect world.inventor.is_busy() and not world.can_print_again()
  var impatient = copy world
  step_until_popped(edit impatient)
  impatient.step()
  expect impatient.inventor.is_busy() and impatient.paper is :absent

  expect finish_run(edit world) == sheets
  expect percent_printed(star(), world.toaster.slice).is_near(percent_printed(star(), first), 2)

  // One that stops early still leaves every sheet for the next.
  world.obey(:set_timer(2))
  world.obey(:print_again)
  expect finish_run(edit world) == sheets[..1]
  expect world.can_print_again() and world.run?.wires.size == sheets.size
}

test "Print again has only the sheets that she cut, though part is still missing" {
  set_time_limit(180s)
  var world = planning_second_sheet()
  world.obey(:print_again)
  expect world.is_planning_later_sheet()
  world.obey(:renew_foil)
  world.obey(:print_again)
  expect finish_run(edit world).size == 1
}

test "Print again keeps the player's cuts, and is offered until something else is begun" {
  set_time_limit(120s)
  var world = cutting_out(line_along(40), timer: 4)
  expect not world.can_print_again()
  hers = finish_run(edit world)[0].0
  world.obey(:press(:punch, vec2(10, 70), false))
  world.obey(:renew_foil)
  world.obey(:pull_lever)
  cuts = copy world.element.foil.pattern
  world.obey(:print_again)
  expect not world.can_undo() and world.players_cuts()?.pattern == cuts
  expect finish_run(edit world)[0].0 == hers and world.can_print_again()
  world.obey(:begin(each(:drawing, :kept)))
  expect not world.can_print_again()
}

test "with Same slice on, Print again leaves the slice in" {
  set_time_limit(120s)
  var world = cutting_out(line_along(40), timer: 4)
  _ = finish_run(edit world)
  first = copy world.toaster.slice
  world.obey(:set_same_slice(true))
  world.obey(:print_again)
  expect world.toaster.slice.browning == first.browning
  expect finish_run(edit world).size == 1 and prints(world).is_empty()
}

test "a knife that comes in from the wall ends her run when it gets to the foil" {
  set_time_limit(180s)
  var world = cutting_out(ann())
  expect toasts_within(edit world, 10)
  slot = [75, 76, 77].map(column => cell_at(column, 32))
  expect slot.all(cell => world.element.foil.is_metal(cell))
  world.obey(:press(:knife, vec2(91, 32), false))
  world.obey(:drag(vec2(81, 32)))
  expect world.is_running() and not world.can_undo()
  world.obey(:drag(vec2(75, 32)))
  expect not world.is_running() and not slot.any(cell => world.element.foil.is_metal(cell))
  world.obey(:release)
  step_until_popped(edit world)
  expect not toasts_within(edit world, 10)
}

import shading { vec2 }
import ./drawings { ann, line_along }
import ./models { percent_printed }
import ./playing {
  cutting_out, draw_and_cut_out, finish_run, make_stroke, percent_in, step_for, step_until_popped,
  toasts_within,
}
import ./tools
import ./world { Command }

test "the meters agree with the dial, and a steady amp adds a coulomb in each second" {
  var world = World(1)
  step_for(edit world, 4)
  before = of(world.element)
  step_for(edit world, 1)
  now = of(world.element)
  expect (now.volts * now.amps).is_near(700, 2) and 1000 < now.degrees < 1100
  expect F32(now.ledger.left - before.ledger.left).is_near(now.amps * 10, 2)
  expect now.ledger.stored > 10
  expect (now.ledger.left - tenths(world.element.foil.left)).abs() <= 1
}

test "a blank sheet has under 2 ohms, and gets less than the dial says" {
  var world = World(1)
  world.obey(:begin(:blank))
  world.obey(:pull_lever)
  step_for(edit world, 5)
  meters = of(world.element)
  expect (world.toaster.watts, meters.volts.to_fixed(0), meters.amps.to_fixed(1))
    == (700, "32", "18.7")
  expect world.element.melted_count() == 0
}

test "charge that went missing would show on the meters" {
  coulomb = 120_000_000
  expect ledger_of(9 * coulomb, 2 * coulomb, 3 * coulomb)
    == Ledger { entered: 90, left: 20, stored: 30 }
}

test "the charge in metal that's punched out moves from Stored to Out" {
  var world = World(1)
  step_for(edit world, 2)
  before = of(world.element).ledger
  world.obey(:press(:punch, vec2(6, 0), false))
  world.obey(:drag(vec2(6, 80)))
  after = of(world.element).ledger

  // That's 6 columns of 78 cells, at nearly 99 volts, and each holds a coulomb at 72,000 volts.
  expect after.entered == before.entered
  expect (after.left - before.left, after.stored - before.stored) == (6, -6)
}

test "the caption tells a cut from a melt, and knows when tape has mended it" {
  var world = World(1)
  world.obey(:press(:knife, vec2(8, -1), false))
  world.obey(:drag(vec2(8, 81)))
  expect caption(world) == "No metal joins the clamps. Lay tape from one to the other."
  world.obey(:press(:tape, vec2(8, 40), false))
  expect caption(world).starts_with("Heart. Two ribbons")
  world.obey(:set_watts(2500))
  step_for(edit world, 3)
  expect caption(world).starts_with("It melted right through.")
}

test "a sheet that the knife has parted isn't said to have melted through" {
  var world = World(1)
  world.obey(:begin(:zipper))
  while world.element.melted_count() < 2 { world.step() }
  world.obey(:press(:knife, vec2(8, -1), false))
  world.obey(:drag(vec2(8, 81)))
  expect caption(world) == "No metal joins the clamps. Lay tape from one to the other."
}

type Column = Int where 0 <= it <= 80

test "the caption offers fresh foil just when that would mend the circuit" (
  is_overheated: Bool,
  strokes: List<(tools.Tool, Column, Column)>,
) {
  set_time_limit(120s)
  var world = World(1)
  world.obey(:set_watts(if is_overheated { 2500 } else { 700 }))
  step_for(edit world, 1)
  expect (world.element.melted_count() > 0) == is_overheated
  for (tool, top, bottom) in strokes {
    world.obey(:press(tool, vec2(F32(top), 0), false))
    world.obey(:drag(vec2(F32(bottom), 80)))
    var renewed = copy world
    renewed.obey(:renew_foil)
    (is_whole, would_be) =
      (dimmer.joins_clamps(world.element.foil), dimmer.joins_clamps(renewed.element.foil))
    expect caption(world).contains("fresh foil") == (would_be and not is_whole)
  }
}

test "blank paper says when Undo has a drawing to bring back" {
  var world = World(1)
  world.obey(:begin(:drawing))
  expect caption(world) == "Draw a few bold lines, and the inventor will work out the slots."
  world.obey(:press(:knife, vec2(30, 30), false))
  world.obey(:renew_foil)
  expect caption(world) == "Draw a few bold lines, or press Undo to get your last drawing back."
}

test "the pencil wears out at the 150th mirrored dot, and Undo takes that back" {
  var world = World(1)
  world.obey(:begin(:drawing))
  dots = List.filled_by(151, k => vec2(F32(12 + k % 25), F32(12 + k / 25 * 5)))
  for dot in dots[..149] { make_stroke(edit world, [dot], is_mirrored: true) }
  first = caption(world)
  expect first.starts_with("Draw a few bold lines")
  for dot in dots[149..] {
    make_stroke(edit world, [dot], is_mirrored: true)
    expect caption(world) == "The pencil is worn out. That's plenty to cut."
    expect world.sketch.lines().size == 300
  }

  world.obey(:undo)
  expect world.sketch.lines().size == 298 and caption(world) == first
}

test "a bare board waits for tape, and then for the lever" {
  set_time_limit(120s)
  var world = World(1)
  world.obey(:begin(:bare_board))
  while world.inventor.is_busy() { world.step() }
  expect not toasts_within(edit world, 1) and world.toaster.watts == 400
  expect caption(world) == "No metal joins the clamps. Lay tape from one to the other."
  make_stroke(edit world, [vec2(0, 40), vec2(80, 40)], tool: :tape)
  expect caption(world) == "Bare board. Draw a line of tape from one clamp to the other."
  world.obey(:pull_lever)
  step_until_popped(edit world)
  expect caption(world) == "A fine print."
}

test "the caption counts the melted cells while the zipper holds" {
  var world = World(1)
  world.obey(:begin(:zipper))
  while world.element.melted_count() < 2 { world.step() }
  expect caption(world) == "2 cells have melted."
}

fn gives_true_share(world: World) -> Bool {
  F32(percent_in(caption(world))).is_near(percent_printed(ann(), world.toaster.slice), 2)
}

test "a straight line is a fine print, and all there" {
  set_time_limit(120s)
  var world = cutting_out(line_along(40))
  _ = finish_run(edit world)
  expect caption(world) == "A fine print. 100% printed with 1 sheet."
}

test "the caption follows her run, and then whatever slice is in the toaster" {
  set_time_limit(240s)
  var world = cutting_out(ann())
  while not world.inventor.is_busy() { world.step() }
  expect caption(world) == "Your drawing. Sheet 1. 0% has printed so far."
  while not world.is_planning_later_sheet() { world.step() }
  first = percent_in(caption(world))
  expect caption(world) == "Sheet 2. {first}% has printed, and she's planning the pink parts."
  expect gives_true_share(world)
  expect toasts_within(edit world, 10)
  expect caption(world) == "Your drawing. Sheet 2. {first}% has printed so far."
  sheets = 1 + finish_run(edit world).size
  expect caption(world)
    == "A fine print. {percent_in(caption(world))}% printed with {sheets} sheets."
  expect gives_true_share(world)

  // Toast has only the last sheet to print with.
  world.obey(:pull_lever)
  step_until_popped(edit world)
  expect caption(world).ends_with("% printed with 1 sheet, so part is missing.")
  expect gives_true_share(world) and percent_in(caption(world)) < 60
}

test "a drawing that's popped up early has part missing, and gets no second sheet" {
  set_time_limit(120s)
  var world = cutting_out(ann())
  expect toasts_within(edit world, 10)
  step_for(edit world, 9)
  world.obey(:pull_lever)
  expect not toasts_within(edit world, 10)
  percent = percent_in(caption(world))
  expect caption(world) == "Only {percent}% printed with 1 sheet, so part is missing."
  expect percent < 90 and gives_true_share(world)
}

test "a drawing that's raw, scorched or melted is captioned as that, with no share" {
  set_time_limit(240s)
  (timer, watts, words): (Int, Int?, Str) = each(
    (2, none, "It's still bread."),
    (30, none, "Scorched. Try less power, or less time."),
    (4, some(2500), "It melted right through. Tape round the break, or take fresh foil."),
  )
  var world = cutting_out(ann(), timer: timer)
  expect toasts_within(edit world, 10)
  if watts is some(more) { world.obey(:set_watts(more)) }
  expect finish_run(edit world).size == 1 and caption(world) == words
}

test outcome {
  :good, 90, 3  => "A fine print. 90% printed with 3 sheets."
  :good, 89, 4  => "Only 89% printed with 4 sheets, so part is missing."
  :faint, 95, 1 => "A faint print. Try narrower metal, or more power. 95% printed with 1 sheet."
  :faint, 7, 2  => "A faint print. Only 7% printed with 2 sheets, so part is missing."
}

test "two seconds leave ANN still bread, even if the rush to charge it has left a tinge" {
  set_time_limit(120s)
  var world = cutting_out(ann(), timer: 2, seed: 3)
  expect finish_run(edit world).size == 1 and caption(world) == "It's still bread."
  expect world.toaster.slice.verdict() == :faint
}

const scorched = "Scorched. Try less power, or less time."

// The line has scorched, and its slice is staying in.
fn with_a_scorched_line() -> World {
  var world = cutting_out(line_along(40), timer: 30)
  _ = finish_run(edit world)
  expect caption(world) == scorched
  world.obey(:set_same_slice(true))
  world.obey(:set_timer(10))
  world
}

test "a scorched line is still scorched under a star, and the next slice is judged afresh" {
  set_time_limit(240s)
  var world = with_a_scorched_line()
  world.obey(:begin(:star))
  step_until_popped(edit world)
  expect caption(world) == scorched
  world.obey(:set_same_slice(false))
  world.obey(:pull_lever)
  step_until_popped(edit world)
  expect caption(world) == "A fine print."
}

test "her run stops after one sheet on a slice that was scorched before it began" {
  set_time_limit(240s)
  var world = with_a_scorched_line()
  draw_and_cut_out(edit world, ann())
  expect finish_run(edit world).size == 1 and caption(world) == scorched
}

test "the heart and its flip on one slice are a fine print" {
  set_time_limit(120s)
  var world = World(1)
  step_until_popped(edit world)
  for command in [Command.set_same_slice(true), :flip, :pull_lever] { world.obey(command) }
  step_until_popped(edit world)
  expect caption(world) == "A fine print."
}

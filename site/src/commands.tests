// When a stroke begins and ends. These use the helpers in world.tests.
import shading { vec2 }
import ./playing { make_stroke }

// ## Strokes that start on the wall

// What she may be busy with when the player makes a stroke.
type Task = toasting_heart | cutting_star | planning_teacup | planning_drawing | cutting_drawing

// She's on her tour, or in a run.
fn busy_with(task: Task) -> World {
  var world = if task is :planning_drawing | :cutting_drawing { with_a_drawing() } else { World(1) }
  match task {
    :toasting_heart => {}
    :cutting_star => world.begin(:star)
    :planning_teacup => world.begin(:teacup)
    :planning_drawing | :cutting_drawing => world.obey(:pull_lever)
  }

  while task == :cutting_drawing and not world.inventor.is_busy() { world.let_inventor_work() }
  expect world.is_touring or world.is_running()
  world
}

type Edge = left | right | top | bottom

// Even the punch is clear of the foil, this far out.
type Clearance = Int where 2 <= it <= 14
type WallPath = List<(Clearance, Place)> where 1 <= it.size <= 4

fn beyond(edge: Edge, path: WallPath) -> List<Vec2> {
  path.map(((clearance, along)) => {
    out = F32(if edge is :left | :top { -clearance } else { 80 + clearance })
    if edge is :left | :right { vec2(out, F32(along)) } else { vec2(F32(along), out) }
  })
}

test "a stroke that stays on the wall does nothing at all, and nor does one during her first plan" (
  task: Task,
  tool: Tool,
  is_mirrored: Bool,
  edge: Edge,
  wall: WallPath,
  anywhere: List<(Place, Place)>,
) {
  set_time_limit(120s)
  before = busy_with(task)
  var world = copy before, path = beyond(edge, wall)
  make_stroke(edit world, path, tool: tool, is_mirrored: is_mirrored)
  expect world == before
  if before.paper is :absent { return }
  path = anywhere.map(((x, y)) => vec2(F32(x), F32(y))) + path + [vec2(40, 40)]
  make_stroke(edit world, path, tool: tool, is_mirrored: is_mirrored)
  expect world == before
}

test "a stroke from the wall counts when it gets to the foil, and cuts all along its way" (
  task: Task,
  tool: Tool,
  edge: Edge,
  wall: WallPath,
) {
  set_time_limit(120s)
  var world = busy_with(task)
  path = beyond(edge, wall)
  world.obey(:press(tool, path[0], false))
  for point in path[1..] { world.obey(:drag(point)) }
  while world.paper is :plan(_) { world.let_inventor_work() }
  expect (world.is_touring or world.is_running()) and not world.can_undo()

  var patient = copy world
  while patient.inventor.is_busy() { patient.let_inventor_work() }
  var expected = copy patient.element.foil
  var hand = tools.Hand.press(edit expected, tool, path[0])
  for point in path[1..] + [vec2(40, 40)] { hand.drag(edit expected, point) }

  world.obey(:drag(vec2(40, 40)))
  expect not world.is_touring and not world.is_running()
  expect world.element.foil.pattern == expected.pattern
  world.obey(:undo)
  expect world.element.foil.pattern == patient.element.foil.pattern and not world.can_undo()
}

// ## What lifts the tool

type Surface = wall | foil | paper

// The tool is down on this surface, and there's an earlier stroke to undo.
fn pressing_on(surface: Surface) -> World {
  var world = World(1)
  world.obey(:begin(if surface == :paper { :drawing } else { :blank }))
  make_stroke(edit world, [vec2(60, 60)])
  world.obey(:press(:knife, vec2(if surface == :wall { -5 } else { 20 }, 20), false))
  world
}

fn drag_leaves_a_mark(take world: World) -> Bool {
  before = copy world
  world.obey(:drag(vec2(30, 20)))
  world.element.foil.pattern != before.element.foil.pattern
    or world.sketch.lines() != before.sketch.lines()
}

test "a tool stays down through the dials and the switches, but not a change to the sheet" {
  surface = each(Surface.wall, Surface.foil, Surface.paper)
  for (command, stays_down) in [
    (Command.set_watts(500), true),
    (Command.set_timer(5), true),
    (Command.set_touring(true), true),
    (Command.set_same_slice(true), true),
    (Command.release, false),
    (Command.undo, false),
    (Command.renew_foil, false),
    (Command.begin(:blank), false),
    (Command.begin(:drawing), false),
    // The lever hands the paper over to her.
    (Command.pull_lever, surface != :paper),
    // A disabled command does nothing. Print again is disabled here, and Flip is under the paper.
    (Command.print_again, true),
    (Command.flip, surface == :paper),
  ] {
    var world = pressing_on(surface)
    world.obey(command)
    expect (command, drag_leaves_a_mark(world)) == (command, stays_down)
  }
}

test "the tour's next design lifts a tool, unless that's still on the wall" {
  surface = each(Surface.wall, Surface.foil, Surface.paper)
  var world = pressing_on(surface)
  world.obey(:set_touring(true))
  while world.design != :heart { world.step() }
  expect drag_leaves_a_mark(world) == (surface == :wall)
}

test "a pencil that's pressed far from the paper draws nothing, wherever it's dragged" {
  var world = with_a_drawing()
  make_stroke(edit world, [each(vec2(2, 2), vec2(-5, 30)), vec2(30, 30), vec2(40, 30)])
  expect pencil_lines(world) == pencil_lines(with_a_drawing())
}

import shading { vec2 }
import ./drawings { ann }
import ./foil { Foil }
import ./grid { Cell }
import ./models { upside_down }
import ./playing {
  cutting_out, element_for, make_stroke, step_for, step_until_popped, toasts_within,
}
import ./strokes

test "left alone, the inventor prints one design after another" {
  set_time_limit(120s)
  var world = World(1)
  step_for(edit world, 20)
  expect world.element.foil.materials == element_for(:smile).foil.materials
  expect world.toaster.stage == :toasting and world.toaster.watts == Design.smile.watts
  step_for(edit world, 13)
  expect world.design == :zipper
  expect world.gallery.hanging.map(print => print.slice.verdict()) == [:good, :good]
}

test "her tour comes round again, and leaves out the sheets that are for drawing on" {
  var design = Design.heart, seen = List<Design>()
  while not seen.has(design) {
    seen.push(design)
    design = design.next()
  }

  expect design == :heart and seen == Design.all.filter(other => other.is_picture())
}

test "once the player cuts, she leaves the sheet alone" {
  var world = World(1)
  world.obey(:press(:knife, vec2(10, 70), false))
  step_for(edit world, 16)
  expect world.design == :heart and world.toaster.stage == :popped
  world.obey(:set_touring(true))
  step_for(edit world, 1)
  expect world.design == :smile
}

test "a blank sheet waits for the lever, and untoasted bread isn't hung up" {
  var world = World(1)
  world.obey(:begin(:blank))
  step_for(edit world, 2)
  expect world.element.foil.materials == Foil().materials
  expect world.toaster.stage == :ready and world.gallery.hanging.is_empty()
  world.obey(:set_touring(true))
  step_for(edit world, 3)
  expect world.design == :heart
}

test "too much power melts the heart, and fresh foil has its cuts without the damage" {
  var world = World(1)
  whole = copy world.element.foil.materials
  world.obey(:set_watts(2500))
  step_for(edit world, 5)
  expect world.element.melted_count() > 0
  world.obey(:renew_foil)
  expect world.element.foil.materials == whole
  expect world.element.hottest() == 0 and world.toaster.stage == :ready
}

test "a slot that's cut through melted foil is unbroken on fresh foil" {
  var world = World(1)
  world.obey(:set_watts(2500))
  while world.element.melted_count() == 0 { world.step() }
  slag = melted_cells(world)[0]
  x = grid.center_of(slag).x
  world.obey(:press(:knife, vec2(x, 0), false))
  world.obey(:drag(vec2(x, 80)))
  world.obey(:renew_foil)
  expect not world.element.foil.is_metal(slag)
}

test "a drawing doesn't cut the foil until the lever is pulled, and is then wired up and toasted" {
  set_time_limit(120s)
  var world = World(1)
  world.obey(:begin(:drawing))
  world.obey(:pull_lever)
  expect world.paper is :sketch
  make_stroke(edit world, [vec2(30.5, 20), vec2(30.5, 60)], is_mirrored: true)
  world.obey(:pull_lever)
  step_for(edit world, 1)
  expect world.element.foil.materials == Foil().materials and world.toaster.stage == :ready
  step_for(edit world, 16)
  expect world.toaster.stage == :popped and world.toaster.slice.verdict() == :good
  marks = [20, 30, 40, 49, 60].map(x => world.toaster.slice.browning[grid.cell_at(x, 40)] > 0.3)
  expect marks == [false, true, false, true, false]
}

fn with_a_drawing() -> World {
  var world = World(1)
  world.obey(:begin(:drawing))
  make_stroke(edit world, [vec2(30, 20), vec2(30, 60)])
  world
}

fn pencil_lines(world: World) -> List<strokes.Line> {
  if world.paper is :sketch { world.sketch.lines() } else { [] }
}

test "a drawing that's wiped, cut out or left for the tour comes back with Draw and Undo" {
  var world = with_a_drawing()
  drawing = pencil_lines(world)
  world.obey(each(Command.renew_foil, Command.pull_lever, Command.set_touring(true)))
  step_for(edit world, 4)
  world.obey(:begin(:drawing))
  expect pencil_lines(world).is_empty()
  world.obey(:undo)
  expect pencil_lines(world) == drawing
}

test "undo takes back one stroke at a time, but not the melting that followed" {
  var world = World(1)
  heart = copy world.element.foil.materials
  world.obey(:press(:tape, vec2(40, 5), false))
  taped = copy world.element.foil.materials
  world.obey(:press(:punch, vec2(10, 70), true))
  world.obey(:undo)
  expect world.element.foil.materials == taped
  world.obey(:undo)
  expect world.element.foil.materials == heart and not world.can_undo()

  // With its top ribbon cut, the heart's bottom one takes all the power.
  world.obey(:press(:punch, vec2(53, 17.5), false))
  world.obey(:set_watts(1500))
  step_for(edit world, 3)
  melted = world.element.melted_count()
  world.obey(:undo)
  expect world.element.foil.is_metal(grid.cell_at(53, 17))
  expect melted > 0 and world.element.melted_count() == melted
}

test "Undo goes back 100 strokes, and what's left is the player's sheet" {
  var world = World(1)
  world.obey(:begin(:blank))
  cells = List.filled_by(101, k => grid.cell_at(10 + k % 50, 10 + k / 50))
  for cell in cells { make_stroke(edit world, [grid.center_of(cell)]) }
  for _ in 0..100 {
    expect world.can_undo()
    world.obey(:undo)
  }

  var first_cut = Foil()
  first_cut.cut(cells[0])
  expect not world.can_undo() and world.element.foil.pattern == first_cut.pattern
  expect world.players_cuts()?.pattern == first_cut.pattern
}

test "the spiral doesn't melt if the lever is pulled while she's still cutting it" {
  set_time_limit(120s)
  var world = World(1)
  world.obey(:begin(:spiral))
  step_for(edit world, 1)
  expect world.inventor.is_busy()
  world.obey(:pull_lever)
  step_for(edit world, 11)
  expect world.element.melted_count() == 0 and world.toaster.slice.verdict() == :good
}

test "tape that's laid while she clears the board is kept, and can be undone" {
  var world = World(1)
  world.obey(:begin(:bare_board))
  step_for(edit world, 1)
  expect world.inventor.is_busy()
  make_stroke(edit world, [vec2(0, 40), vec2(80, 40)], tool: :tape)
  step_for(edit world, 4)
  expect world.element.amps > 0.5 and world.toaster.stage == :ready
  world.obey(:undo)
  expect not world.element.foil.is_metal(grid.cell_at(40, 40))
}

test "she wires up each of her doodles, and it prints without melting" {
  set_time_limit(180s)
  (design, column, row) =
    each((Design.teacup, 34, 62), (Design.sailboat, 36, 30), (Design.fish, 67, 40))
  var world = World(7)
  world.obey(:begin(design))
  step_for(edit world, 17)
  expect world.toaster.stage == :popped and world.element.melted_count() == 0
  expect world.toaster.slice.verdict() == :good
  expect world.toaster.slice.browning[grid.cell_at(column, row)] > 0.4
}

fn melted_cells(world: World) -> List<Cell> {
  List
    .filled_by(grid.cell_count, cell => Cell(cell))
    .filter(cell => world.element.foil.materials[cell] == :melted)
}

test "a heart that has melted right through stays dead, however it's toasted again" {
  set_time_limit(120s)
  var world = World(1)
  world.obey(:set_watts(2500))
  step_for(edit world, 5)
  melted = melted_cells(world)
  expect not melted.is_empty()
  for command in [Command.pull_lever, :pull_lever, :set_watts(700), :undo, :pull_lever] {
    world.obey(command)
    step_for(edit world, 1)
    expect melted_cells(world) == melted and world.element.amps.abs() < 0.001
  }
}

type Place = Int where -20 <= it <= 100
type Pause = Int where 0 <= it <= 10

type Deed =
  | press(Tool, Place, Place, Bool)
  | drag(Place, Place)
  | release
  | flip
  | undo
  | pull_lever
  | set_watts(Watts)
  | set_timer(Seconds)
  | begin(Design)
  | renew_foil
  | set_touring(Bool)
  | set_same_slice(Bool)
  | print_again

fn command_for(deed: Deed) -> Command {
  match deed {
    :press(tool, x, y, is_mirrored) => :press(tool, vec2(F32(x), F32(y)), is_mirrored)
    :drag(x, y) => :drag(vec2(F32(x), F32(y)))
    :release => :release
    :flip => :flip
    :undo => :undo
    :pull_lever => :pull_lever
    :set_watts(watts) => :set_watts(watts)
    :set_timer(seconds) => :set_timer(seconds)
    :begin(design) => :begin(design)
    :renew_foil => :renew_foil
    :set_touring(is_on) => :set_touring(is_on)
    :set_same_slice(is_on) => :set_same_slice(is_on)
    :print_again => :print_again
  }
}

test "whatever the player does, the charge balances, the heat stays in range and slag stays dead" (
  deeds: List<(Deed, Pause)>,
) {
  set_time_limit(240s)
  var world = World(1)
  for (deed, pause) in deeds {
    // Few runs are long enough to melt anything, so each sheet is given a head start.
    if world.element.melted_count() == 0 {
      for row in 0..grid.side by 3 { world.element.foil.melt(grid.cell_at(10, row)) }
    }

    (melted, design) = (melted_cells(world), world.design)
    is_reprint = deed == :print_again and world.can_print_again()
    world.obey(command_for(deed))
    for _ in 0..=pause { world.step() }
    sheet = world.element
    expect sheet.foil.entered == sheet.foil.left + sheet.foil.stored()
    expect sheet.temperatures.all(degrees => 0 <= degrees <= 1400)
    if deed is :begin(_) | :renew_foil or is_reprint { continue }
    if world.is_touring and world.design != design { continue }
    expect melted.all(
      cell => sheet.foil.materials[cell] == :melted and sheet.foil.heating(cell) == 0
    )
  }
}

type Mishap = stroke(Tool, Place, Place) | flip | undo | melt_row(Place)

test "fresh foil is the sheet that the same strokes make if nothing melts" (mishaps: List<Mishap>) {
  set_time_limit(120s)
  var lucky = World(1), unlucky = World(1)
  for mishap in mishaps {
    commands: List<Command> = match mishap {
      :stroke(tool, x, y) => [:press(tool, vec2(F32(x), 0), false), :drag(vec2(F32(y), 80))]
      :flip => [:flip]
      :undo => [:undo]
      :melt_row(row) => {
        for column in 0..grid.side {
          unlucky.element.foil.melt(grid.cell_at(column, row.floor_mod(grid.side)))
        }

        []
      }
    }

    for command in commands {
      lucky.obey(command)
      unlucky.obey(command)
    }
  }

  unlucky.obey(:renew_foil)
  expect unlucky.element.foil.materials == lucky.element.foil.materials
}

type Steps = Int where 0 <= it <= 230

test "a stroke does the same to her design, and is undone the same, however early it's made" (
  design: Design,
  steps: Steps,
  tool: Tool,
  from: (Place, Place),
  to: (Place, Place),
) {
  set_time_limit(240s)
  var world = World(1)
  world.obey(:begin(if design == :drawing { :blank } else { design }))

  // This leaves out the physics, which is slow, and can't change a pattern.
  while world.paper is :plan(_) { world.let_inventor_work() }
  var patient = copy world
  while patient.inventor.is_busy() { patient.let_inventor_work() }
  hers = copy patient.element.foil.pattern
  for _ in 0..steps { world.let_inventor_work() }
  for deed in [Deed.press(tool, from.0, from.1, false), :drag(to.0, to.1), :release] {
    world.obey(command_for(deed))
    patient.obey(command_for(deed))
  }

  while world.inventor.is_busy() { world.let_inventor_work() }
  expect world.element.foil.pattern == patient.element.foil.pattern
  world.obey(:undo)
  expect world.element.foil.pattern == hers
}

test "after any deeds, a flip turns over all that she'd cut, and Undo or another puts it back" (
  deeds: List<(Deed, Pause)>,
  is_undone: Bool,
) {
  set_time_limit(240s)
  var world = World(1)
  for (deed, pause) in deeds {
    world.obey(command_for(deed))
    for _ in 0..pause { world.let_inventor_work() }
  }

  if not world.can_flip() { world.obey(:begin(:cat)) }
  for row in 0..30 { world.element.foil.melt(grid.cell_at(40, row)) }
  var patient = copy world
  while patient.inventor.is_busy() { patient.let_inventor_work() }
  upright = patient.element.foil
  world.obey(:flip)
  expect world.element.foil.pattern == upside_down(upright.pattern)
  expect melted_cells(world) == melted_cells(patient)
  world.obey(if is_undone { :undo } else { :flip })
  expect world.element.foil.pattern == upright.pattern
  expect world.element.foil.materials == upright.materials
  expect world.is_flipped() == patient.is_flipped()
}

test "only Undo can lose a drawing" (deeds: List<(Deed, Pause)>) {
  set_time_limit(240s)
  var world = with_a_drawing()
  drawing = pencil_lines(world)
  for (deed, pause) in deeds {
    if deed != :undo { world.obey(command_for(deed)) }
    for _ in 0..pause { world.let_inventor_work() }
  }

  world.obey(:begin(:drawing))
  while pencil_lines(world) != drawing and world.can_undo() { world.obey(:undo) }
  expect pencil_lines(world) == drawing
}

test "the last sheet that the player cut can be got back, whatever else is done" (
  deeds: List<(Deed, Pause)>,
) {
  set_time_limit(240s)
  var world = World(1)
  make_stroke(edit world, [vec2(10, 70)], tool: :punch)
  cuts = copy world.element.foil.pattern
  for (deed, pause) in deeds {
    if deed is not :press(_, _, _, _) | :flip | :undo { world.obey(command_for(deed)) }
    for _ in 0..pause { world.let_inventor_work() }

    // A click that misses the foil doesn't make a sheet the player's.
    make_stroke(edit world, [vec2(-9, -9)])
  }

  expect Design.all.any(design => {
    var chosen = copy world
    chosen.obey(:begin(design))
    chosen.element.foil.pattern == cuts
  })
}

test "she leaves a sheet that melts, whether that's under the toast or under her next plan" {
  set_time_limit(180s)
  var world = cutting_out(ann())
  is_under_plan = each(false, true)
  while world.toaster.stage != :toasting { world.step() }
  if is_under_plan {
    while not world.is_planning_later_sheet() { world.step() }
  }

  world.element.foil.melt(grid.cell_at(2, 2))
  if not is_under_plan { step_until_popped(edit world) }
  expect not toasts_within(edit world, 10)
  expect world.element.melted_count() == 1 and world.paper is :absent and not world.is_running()
}

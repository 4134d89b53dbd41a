// What the page's controls are set to, and what they've asked of the world since the last frame.
import shading { Vec2, vec2 }
import ./grid
import ./layout { Layout }
import ./toaster { Seconds, Stage, Watts }
import ./toaster_art
import ./tools { Tool }
import ./world { Command, World }

// The part of the world that the controls show.
pub data Dials {
  watts: Watts = 700,
  timer: Seconds = 10,
  stage: Stage = :toasting,
  is_touring: Bool = true,
  is_same_slice: Bool = false,
  is_sketching: Bool = false,
  can_pull_lever: Bool = true,
  can_flip: Bool = true,
  can_undo: Bool = false,
  can_print_again: Bool = false,
  has_cuts: Bool = false,
}

pub var dials = Dials {}
pub var tool = Tool.knife
pub var is_mirrored = false

// Where the tool is on the bench, while it's over the board.
pub var cursor: Vec2? = none
pub var is_over_toaster = false

// What's pressing the tool down. Only one thing can, or a second finger would slash across to the
// first.
type Holder = pointer(id: Int) | space_bar

var holder: Holder? = none
var commands: List<Command> = []

pub fn send(command: Command) { @commands.push(command) }

pub fn pass_commands(edit world: World) {
  for command in replace(edit @commands, []) { world.obey(command) }
}

// This comes after a frame's steps, so that the next commands meet the world that the buttons show.
pub fn read_dials(world: World) {
  toaster = world.toaster
  latest = Dials {
    watts: toaster.watts,
    timer: toaster.timer,
    stage: toaster.stage,
    is_touring: world.is_touring,
    is_same_slice: world.is_same_slice,
    is_sketching: world.paper is :sketch,
    can_pull_lever: world.can_pull_lever(),
    can_flip: world.can_flip(),
    can_undo: world.can_undo(),
    can_print_again: world.can_print_again(),
    has_cuts: world.players_cuts() is not none,
  }

  if latest != @dials { @dials = latest }
}

pub fn choose(chosen: Tool) {
  if not @dials.is_sketching { @tool = chosen }
}

pub fn toggle_mirror() { @is_mirrored = not @is_mirrored }

pub fn set_watts(watts: Watts) {
  @dials.watts = watts
  send(:set_watts(watts))
}

pub fn set_timer(seconds: Seconds) {
  @dials.timer = seconds
  send(:set_timer(seconds))
}

pub fn set_same_slice(is_on: Bool) {
  @dials.is_same_slice = is_on
  send(:set_same_slice(is_on))
}

fn hold(by: Holder, at: Vec2) {
  @holder = by
  send(:press(@tool, at, @is_mirrored))
}

fn let_go(by: Holder) {
  if @holder != by { return }
  @holder = none
  send(:release)
}

// ## The keys

// The arrows move the tool from cell to cell, and it's pressed down for as long as Space is.
pub fn steer(event: KeyEvent) {
  if event.ctrl or event.alt or event.meta or @holder is some(:pointer(_)) { return }
  heading: Vec2 = match event.key {
    "ArrowLeft" => vec2(-1, 0)
    "ArrowRight" => vec2(1, 0)
    "ArrowUp" => vec2(0, -1)
    "ArrowDown" => vec2(0, 1)
    " " => Vec2.zero()
    else => return
  }

  event.prevent_default()
  moved = (@cursor else vec2(40, 40)) + heading * (if event.shift { 5 } else { 1 })
  at = grid.center_of(grid.cell_near(moved))
  @cursor = at
  if @holder == :space_bar { send(:drag(at)) } else if event.key == " " { hold(:space_bar, at) }
}

pub fn release_space() { let_go(:space_bar) }

// ## The pointer

pub fn press(event: PointerEvent) {
  if event.button != 0 or @holder is not none { return }
  at = follow(event)
  if @is_over_toaster { return send(:pull_lever) }

  // A stroke may start a little off the board, so that it's easy to cut in from an edge.
  if distance_outside_foil(at) > 14 { return }
  hold(:pointer(event.id), at)
}

pub fn move(event: PointerEvent) {
  if @holder == :space_bar { return }
  at = follow(event)
  if @holder == :pointer(event.id) { send(:drag(at)) }
}

pub fn release(event: PointerEvent) { let_go(:pointer(event.id)) }

pub fn leave() {
  if @holder != :space_bar { @cursor = none }
}

// Notes what the pointer is over, and returns its place on the bench.
fn follow(event: PointerEvent) -> Vec2 {
  size = vec2(F32(max(event.width, 1.0)), F32(max(event.height, 1.0)))
  (layout, uv) = (Layout(size.x / size.y), vec2(F32(event.x), F32(event.y)) / size)
  at = layout.point_in(layout.bench, uv)
  @cursor = if distance_outside_foil(at) < 4 { at } else { none }
  @is_over_toaster = toaster_art.is_touched(layout.point_in(layout.toaster, uv))
  at
}

fn distance_outside_foil(at: Vec2) -> F32 { (at - 40).max_abs_component() - 40 }

// The inventor puzzling out how to wire up a drawing. She makes one try every few steps, so that
// the picture keeps moving and you can watch her think.
import ./aim { Aim }
import ./chains { Chain }
import ./dice { Dice }
import ./sketch
import ./stencil
import ./strokes { Line }
import ./wire { Link }
import ./wiring

// The missing parts of a drawing are many and close together, so she tries longer for those.
const whole_tries = 30
const missing_tries = 60
const steps_per_try = 4

// She shows her choice for this many steps before she cuts it.
const steps_to_show = 40

// `shown` is her latest try, and at the end, her best. Only the player's drawings have an `aim`.
pub type Plan {
  pub readonly drawing: List<Line>,
  pub readonly shown: List<Link> = [],
  lines: List<Chain>,
  aim: Aim?,
  best: List<Link> = [],
  best_merit: Int = Int.min_value(),
  steps: Int = 0,
}

pub fn Plan.new(take drawing: List<Line>, take aim: Aim? = none) -> Plan {
  Plan { lines: drawing.map(sketch.tidied), drawing, aim }
}

// The parts of the drawing that the sheet is for, unless it's for all of it.
pub fn Plan.missing(self) -> List<Line> { @aim?.missing else [] }

fn Plan.is_for_missing(self) -> Bool { @aim is some(aim) and not aim.missing.is_empty() }

// There are two measures, which choose different wires. The player's drawing is built up on a slice
// over several sheets, so its aim estimates which points a wire would add to that slice. A doodle
// gets one sheet and is never compared with its toast, so it only matters how much of it the wire
// follows.
fn Plan.merit_of(self, wire: [Link]) -> Int {
  if @aim is some(aim) { aim.merit(wire) } else { stencil.doodle_merit(wire) }
}

// Returns the wire to cut, once she has decided.
pub fn Plan.step(edit self, edit dice: Dice) -> List<Link>? {
  tries = if @is_for_missing() { missing_tries } else { whole_tries }
  if @steps >= tries * steps_per_try {
    @shown = @best
  } else if @steps % steps_per_try == 0 {
    if @aim is some(aim) and @is_for_missing() { @lines = aim.lines_to_try(edit dice) }
    @shown = wiring.attempt(@lines, edit dice)
    merit = @merit_of(@shown)
    if merit > @best_merit { (@best, @best_merit) = (@shown, merit) }
  }

  @steps += 1
  if @steps < tries * steps_per_try + steps_to_show { none } else { @best }
}

// The inventor puzzling out how to wire up a drawing. She makes one try every few steps, so that
// the picture keeps moving and you can watch her think.
import ./chains { Chain }
import ./dice { Dice }
import ./sketch
import ./stencil
import ./strokes { Line }
import ./wire { Link }
import ./wiring

const tries = 30
const steps_per_try = 4

// She shows her choice for this many steps before she cuts it.
const steps_to_show = 40

// `shown` is her latest try, and at the end, her best.
pub type Plan {
  pub readonly drawing: List<Line>,
  pub readonly shown: List<Link> = [],
  lines: List<Chain>,
  best: List<Link> = [],
  best_merit: Int = Int.min_value(),
  steps: Int = 0,
}

pub fn Plan.new(take drawing: List<Line>) -> Plan {
  Plan { lines: drawing.map(sketch.tidied), drawing }
}

// Returns the wire to cut, once she has decided.
pub fn Plan.step(edit self, edit dice: Dice) -> List<Link>? {
  if @steps >= tries * steps_per_try {
    @shown = @best
  } else if @steps % steps_per_try == 0 {
    @shown = wiring.attempt(@lines, edit dice)
    merit = stencil.merit(@shown)
    if merit > @best_merit { (@best, @best_merit) = (@shown, merit) }
  }

  @steps += 1
  if @steps < tries * steps_per_try + steps_to_show { none } else { @best }
}

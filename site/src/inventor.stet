// The inventor, who cuts a design a little at a time so that you can watch.
import shading { Vec2 }
import ./foil { Foil, is_same_sheet }
import ./strokes { Stroke }
import ./tools { Hand, Tool }

// She hurries through a long design, so that none takes many more steps than this.
const most_steps = 220

type Move = press(tool: Tool, at: Vec2) | drag(Vec2)

// `moves` has what she has yet to do, last move first.
pub type Inventor { moves: List<Move>, moves_per_step: Int, pub readonly hand: Hand? = none }

pub fn Inventor.new(plan: [Stroke]) -> Inventor {
  claim if plan.is_empty() { not result.is_busy() }

  var moves = List<Move>()
  for stroke in plan {
    for k, point in stroke.waypoints() {
      moves.push(if k == 0 { :press(stroke.tool, point) } else { :drag(point) })
    }
  }

  Inventor { moves_per_step: moves.size.ceil_div(most_steps), moves: moves.reversed() }
}

pub fn Inventor.is_busy(self) -> Bool { not @moves.is_empty() }

pub fn Inventor.step(edit self, edit foil: Foil) {
  claim is_same_sheet(old foil, foil)

  for _ in 0..@moves_per_step {
    move = @moves.pop() else break
    match move {
      :press(tool, at) => @hand = Hand.press(edit foil, tool, at)
      :drag(to) => if edit @hand is some(hand) { hand.drag(edit foil, to) }
    }
  }

  if not @is_busy() { @hand = none }
}

pub fn Inventor.finish(edit self, edit foil: Foil) {
  claim is_same_sheet(old foil, foil)

  while @is_busy() { @step(edit foil) }
}

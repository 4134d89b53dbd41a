// Works out the slots that make current follow a wire. Its drawn sections are left as narrow
// ribbons, and its leads share out the rest of the sheet, so that they're too wide to get hot.
import ./grid { Cell, cell_count, side }
import ./strokes { Stroke }
import ./toaster { Watts }
import ./wire { Link }

type Use = spare | slot | section(Int)

pub fn slots_for(wire: [Link]) -> List<Bool> {
  var uses = List.filled(cell_count, Use.spare), frontier = Deque<Link>()
  for link in cores_of(wire) {
    uses[link.cell] = :section(link.section)
    frontier.push_back(link)
  }

  // All the sections spread at the same pace, and a slot is left wherever one has to stop.
  while frontier.pop_front() is some(link) {
    for cell in grid.around(link.cell, 1) {
      if uses[cell] != :spare or not grid.is_on_sheet(cell) { continue }
      meets_another =
        grid.around(cell, 1).any(other => uses[other] is :section(k) and k != link.section)
      if link.is_drawn() or meets_another {
        uses[cell] = :slot
      } else {
        uses[cell] = :section(link.section)
        frontier.push_back(Link { ..link, cell })
      }
    }
  }

  uses.map(use => use == :slot)
}

// The cells that mustn't be cut: those under the clamps, and those on or beside the wire.
fn cores_of(wire: [Link]) -> List<Link> {
  var cores = List<Link>()
  for cell in 0..cell_count {
    if not grid.is_clamped(cell) { continue }
    section = if cell % side == grid.live_column { 0 } else { wire[wire.size - 1].section }
    cores.push(Link { cell, section })
  }

  cores + wire.flat_map(link => grid.around(link.cell, 1).map(cell => Link { ..link, cell }))
}

// Chains the slots into strokes. None goes diagonally, where the knife would nick its neighbors.
pub fn strokes_for(take slots: List<Bool>) -> List<Stroke> {
  var cuts = List<Stroke>()
  for start in 0..cell_count {
    var points = strokes.Line(), next: Cell? = if slots[start] { start } else { none }
    while next is some(cell) {
      slots[cell] = false
      points.push(grid.center_of(cell))
      next = [cell + 1, cell + side, cell - 1, cell - side].first_where(other => slots[other])
    }

    if not points.is_empty() { cuts.push(Stroke { points }) }
  }

  cuts
}

// The notch on the dial that sends about three amps down the wire, which is a good heat for its
// ribbons.
pub fn watts_for(links: [Link]) -> Watts {
  tenths = wire.without_hairpins(links).sum(link => if link.is_drawn() { 35 } else { 9 })
  ((tenths + 250) / 500 * 50).clamp(100, 2500)
}

// A good wire for one of her doodles follows most of it, and has short leads. A lead that's
// squeezed between slots counts heavily against it, since that would show on the toast. The
// player's drawings go by `Aim.merit`, and `Plan.merit_of` says why.
pub fn doodle_merit(wire: [Link]) -> Int {
  slots = slots_for(wire)
  wire.sum(link => {
    if link.is_drawn() { return 12 }
    squeeze = grid.around(link.cell, 3).count(cell => slots[cell])
    -1 - squeeze * squeeze / 20
  })
}

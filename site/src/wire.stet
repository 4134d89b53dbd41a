// A wire that's being laid across the sheet, which keeps clear of itself and of the clamps.
import ./chains { Chain }
import ./grid { Cell, cell_at, cell_count, side }
import ./routes
import ./strokes

// A wire's sections are numbered in order. The even ones are leads, and the odd ones are lines of
// the drawing.
pub data Link { cell: Cell, section: Int }

pub fn Link.is_drawn(self) -> Bool { @section % 2 == 1 }

// The wire is three cells wide, so it keeps more than this many moves from itself, to leave a slot.
const room = 3

// It may come closer than that to its last few links, or it couldn't turn a corner.
const turning_links = 12

const entrance = cell_at(grid.live_column + room + 1, side / 2)
const exit = cell_at(grid.earth_column - room - 1, side / 2)

// For each cell, `first_near` has the first link that came within `room` of it, and `crowding`
// says how close the wire or the sheet's edge is.
pub type Wire { links: List<Link>, first_near: List<Int>, crowding: List<Int> }

pub fn Wire.new() -> Wire {
  var wire = Wire {
    links: [],
    first_near: List.filled_by(cell_count, cell => if is_out_of_bounds(cell) {
      -1000
    } else {
      Int.max_value()
    }),
    crowding: List.filled_by(cell_count, cell => crowding_at((moves_to_edge(cell) + 2).pow(2))),
  }

  crowd_round(edit wire.crowding, exit)
  for cell in entrance - room..=entrance { wire.add(cell, is_drawn: false) }
  wire
}

fn moves_to_edge(cell: Cell) -> Int {
  min(min(cell % side, side - 1 - cell % side), min(cell / side, side - 1 - cell / side))
}

fn is_out_of_bounds(cell: Cell) -> Bool {
  if moves_to_edge(cell) > room + 1 { return false }
  moves_to_edge(cell) < 2 or grid.around(cell, room).any(grid.is_clamped)
}

fn crowding_at(squared_distance: Int) -> Int { 400 / (squared_distance + 2) }

fn crowd_round(edit crowding: List<Int>, cell: Cell) {
  for other in grid.around(cell, 9) {
    (across, down) = (other % side - cell % side, other / side - cell / side)
    crowding[other] = max(crowding[other], crowding_at(across * across + down * down))
  }
}

pub fn Wire.head(self) -> Link { @links.last() else Link { cell: entrance, section: 0 } }

pub fn Wire.is_free(self, cell: Cell) -> Bool { @first_near[cell] >= @links.size - turning_links }

pub fn Wire.add(edit self, cell: Cell, is_drawn: Bool = true) {
  for other in grid.around(cell, room) { @first_near[other] = min(@first_near[other], @links.size) }
  crowd_round(edit @crowding, cell)
  section = @head().section + (if is_drawn == @head().is_drawn() { 0 } else { 1 })
  @links.push(Link { cell, section })
}

// A lead keeps to open metal, where it can spread out and stay cool, and off the `lines` that are
// still to be laid.
pub fn Wire.lead_to(self, goals: [Cell], lines: [Chain]) -> Chain? {
  var crowding = copy @crowding
  for line in lines {
    for cell in line { crowd_round(edit crowding, cell) }
  }

  routes.cheapest(@head().cell, goals, cell => if @is_free(cell) {
    3 + crowding[cell]
  } else {
    none
  })
}

pub fn Wire.has_way_out(self) -> Bool { @lead_to([exit], []) is not none }

// Leads the wire to the right clamp.
pub fn Wire.finish(take self) -> List<Link> {
  lead = @lead_to([exit], []) else panic("a wire is only kept if it has a way out")
  for cell in lead { @add(cell, is_drawn: false) }
  for cell in exit + 1..=exit + room { @add(cell, is_drawn: false) }
  @links
}

// The links that the current goes through. Where the wire doubles back on its last few links,
// there's no room for a slot between the two sides, so the current cuts across.
pub fn without_hairpins(links: [Link]) -> List<Link> {
  var kept = List<Link>(), at = 0
  while at < links.size {
    ahead = links[at..]
    far = ahead.find_last_where(link => grid.moves_between(link.cell, ahead[0].cell) <= room) else 0

    // Links that are only this far apart are the two sides of a right angle.
    is_hairpin = far > 2 * room
    kept.extend(ahead[..if is_hairpin { room } else { 1 }])
    at += if is_hairpin { far } else { 1 }
  }

  kept
}

test "the current follows a straight line and a right angle, but cuts across a hairpin" {
  (corners, skipped) = each(
    (strokes.through([(10, 10), (40, 10)]), 0),
    (strokes.through([(10, 10), (30, 10), (30, 30)]), 0),
    // It takes 3 moves from (23, 10) to (26, 13), where the wire takes 12.
    (strokes.through([(10, 10), (30, 10), (30, 13), (25, 13), (25, 30)]), 9),
  )
  links = chains.of(corners).map(cell => Link { cell, section: 1 })
  expect links.size - without_hairpins(links).size == skipped
}

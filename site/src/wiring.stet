// Joins the lines of a drawing into one wire that runs from clamp to clamp and never crosses
// itself, so that the same current has to pass through them all. Where lines cross, or leave the
// wire no way out, some of the drawing is given up.
import ./chains { Chain }
import ./dice { Dice }
import ./grid { Cell }
import ./wire { Link, Wire }

// This is one try. Its choices are random, so make several and keep the one with the most merit.
pub fn attempt(lines: [Chain], edit dice: Dice) -> List<Link> {
  var wire = Wire()
  var pieces = if dice.chance(0.5) { chains.parted_at_junctions(lines) } else { lines.list() }
  loop {
    pieces = pieces.flat_map(piece => chains.pieces_of(piece, cell => wire.is_free(cell)))
    ends = ends_to_try(pieces)
    lead = wire.lead_to(half_of(ends, edit dice), pieces) else wire.lead_to(ends, pieces) else break
    var piece = take_piece(edit pieces, lead.last() else wire.head().cell)

    // Stopping short of a long line's end can leave a gate open to the rest of the drawing.
    if piece.size > 30 and dice.chance(0.25) { piece.truncate(piece.size - 6) }
    if follow(edit wire, lead, piece) is some(rest) { pieces.push(rest) }
  }

  wire.finish()
}

// A line that surrounds another has to wait for it, or it would shut the wire out.
fn ends_to_try(pieces: [Chain]) -> List<Cell> {
  boxes = pieces.map(chains.bounds_of)
  var ends = List<Cell>()
  for k, piece in pieces {
    if not boxes.any(other => boxes[k].surrounds(other)) { ends.extend(chains.ends_of(piece)) }
  }

  ends
}

fn half_of(ends: [Cell], edit dice: Dice) -> List<Cell> { ends.filter(_ => dice.chance(0.5)) }

fn take_piece(edit pieces: List<Chain>, end: Cell) -> Chain {
  k = pieces.find_where(piece => chains.ends_of(piece).has(end))
    else panic("a lead only stops at the end of a piece")
  chains.starting_at(pieces.remove(k), end)
}

// Lays a lead, and then as much of a piece as still leaves a way out. It returns the rest of the
// piece, or none if it had to give it all up.
fn follow(edit wire: Wire, lead: Chain, piece: Chain) -> Chain? {
  // A hop from one line to another that's close by is drawn as if it were part of them.
  is_hop = wire.head().is_drawn() and lead.size <= chains.shortest
  var most = piece.size
  while most >= chains.shortest {
    var longer = copy wire, laid = 1
    for cell in lead { longer.add(cell, is_drawn: is_hop) }
    while laid < most and longer.is_free(piece[laid]) {
      longer.add(piece[laid])
      laid += 1
    }

    if laid >= chains.shortest and longer.has_way_out() {
      wire = longer
      return piece[laid..].list()
    }

    // It backs off farther each time, so that a long line doesn't take many tries.
    most = laid - 2 - (piece.size - most) / 4
  }

  none
}

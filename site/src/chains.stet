// A line of a drawing, as the cells that it passes through.
import ./grid { Cell, cell_count, side }
import ./strokes { Line, Stroke }

// Each cell touches the one before it, at a side or a corner.
pub type Chain = List<Cell>

// A piece of a line that's shorter than this wouldn't show on toast.
pub const shortest = 4

pub fn of(line: Line) -> Chain {
  var chain = Chain()
  for point in (Stroke { points: line }).waypoints() {
    cell = grid.cell_near(point)

    // Waypoints that are a whole cell apart can round to cells that don't touch.
    if chain.last() is some(last) and grid.moves_between(last, cell) > 1 {
      add(edit chain, grid.cell_near(grid.center_of(last).mix(grid.center_of(cell), 0.5)))
    }

    add(edit chain, cell)
  }

  chain
}

// It drops a cell that this one makes needless, which would only make the line lumpy.
fn add(edit chain: Chain, cell: Cell) {
  if chain.size >= 2 and grid.moves_between(chain[chain.size - 2], cell) == 1 { _ = chain.pop() }
  if chain.last() != cell { chain.push(cell) }
}

pub fn is_ring(chain: Chain) -> Bool { grid.moves_between(chain[0], chain[chain.size - 1]) <= 1 }

// Where a wire could join a chain and run along all of it.
pub fn ends_of(chain: Chain) -> List<Cell> {
  if is_ring(chain) {
    chain.chunks(8).map(part => part[0])
  } else {
    [chain[0], chain[chain.size - 1]]
  }
}

// The same chain, turned to start at one of its ends.
pub fn starting_at(chain: Chain, end: Cell) -> Chain {
  if is_ring(chain) and chain.find(end) is some(k) { return chain[k..].list() + chain[..k].list() }
  if chain[0] == end { chain } else { chain.reversed() }
}

// The pieces that are left when only some cells are kept.
pub fn pieces_of(chain: Chain, is_kept: fn(Cell) -> Bool) -> List<Chain> {
  var pieces: List<Chain> = [[]]
  for cell in chain {
    if is_kept(cell) { pieces[pieces.size - 1].push(cell) } else { pieces.push([]) }
  }

  // A ring that's broken in one place is still one piece.
  if pieces.size > 1 and is_ring(chain) {
    first = pieces.remove(0)
    pieces[pieces.size - 1].append(first)
  }

  pieces.filter(piece => piece.size >= shortest)
}

// Breaks lines apart wherever they meet or cross.
pub fn parted_at_junctions(lines: [Chain]) -> List<Chain> {
  var visits = List.filled(cell_count, 0)
  for line in lines {
    for cell in line { visits[cell] += 1 }
  }

  // A line by itself visits three of the nine cells round each of its own.
  lines.flat_map(
    line => pieces_of(line, cell => grid.around(cell, 1).sum(near => visits[near]) <= 4)
  )
}

pub data Bounds { left: Int = side, top: Int = side, right: Int = 0, bottom: Int = 0 }

pub fn bounds_of(chain: Chain) -> Bounds {
  var box = Bounds {}
  for cell in chain {
    (box.left, box.right) = (min(box.left, cell % side), max(box.right, cell % side))
    (box.top, box.bottom) = (min(box.top, cell / side), max(box.bottom, cell / side))
  }

  box
}

pub fn Bounds.surrounds(self, other: Bounds) -> Bool {
  @left < other.left and @top < other.top and @right > other.right and @bottom > other.bottom
}

test "a cross parts into four arms, and a ring that's broken once is one piece" {
  cross = [strokes.through([(10, 20), (30, 20)]), strokes.through([(20, 10), (20, 30)])].map(of)
  expect parted_at_junctions(cross).map(arm => arm.size) == [9, 9, 9, 9]
  ring = of(strokes.through([(10, 10), (20, 10), (20, 20), (10, 20), (10, 10)]))
  expect pieces_of(ring, cell => cell != grid.cell_at(15, 20)).map(piece => piece.size)
    == [ring.size - 1]
}

test "a line that's retraced is kept" {
  expect of(strokes.through([(10, 20), (30, 20), (10, 20)])).size == 41
}

test "a line along the edges of cells skips none of them" {
  expect of(strokes.through([(45, 2), (0, 2)])) == List.filled_by(46, k => grid.cell_at(45 - k, 2))
}

// The square of cells that the foil, its heat and the bread all share. Cells are numbered in rows
// from the top left, so a cell's neighbors are 1 and `side` away from it.
import shading { Vec2, vec2 }

pub const side = 80
pub const cell_count = side * side

pub type Cell = Int where 0 <= it < cell_count

// The clamps grip these rows, at the left and right edges of the sheet.
pub const clamp_top = 32
pub const clamp_rows = 16
pub const live_column = 1
pub const earth_column = side - 2

pub fn cell_at(column: Int, row: Int) -> Cell { row * side + column }

// The outermost cells are a margin with no metal, so the end of a row never touches the next row.
pub fn is_on_sheet(cell: Int) -> Bool {
  side <= cell < cell_count - side and 0 < cell % side < side - 1
}

pub fn is_clamped(cell: Int) -> Bool {
  clamp_top <= cell / side < clamp_top + clamp_rows
    and (cell % side == live_column or cell % side == earth_column)
}

// A point is measured in cells from the grid's top left corner.
pub fn center_of(cell: Cell) -> Vec2 { vec2(F32(cell % side) + 0.5, F32(cell / side) + 0.5) }

// The cell that a point is in, or the nearest one if the point is outside the grid.
pub fn cell_near(point: Vec2) -> Cell {
  cell_at(point.x.to_int_clamped(0, side - 1), point.y.to_int_clamped(0, side - 1))
}

expect cell_near(center_of(cell_at(3, 70))) == cell_at(3, 70)
expect cell_near(vec2(-5, 900)) == cell_at(0, 79)

// The cell in the same column that's as far from the bottom as this one is from the top.
pub fn flipped(cell: Cell) -> Cell { cell_at(cell % side, side - 1 - cell / side) }

expect center_of(flipped(cell_near(vec2(3.5, 10.5)))) == vec2(3.5, 69.5)

// Gives each cell the value that its flipped cell had.
pub fn flip<T: Copy>(edit values: List<T>) {
  require values.size == cell_count
  claim is_permutation(values, old values)
  claim every cell in 0..cell_count { identical(values[cell], (old values)[flipped(cell)]) }

  for cell in 0..cell_count / 2 {
    invariant every other in 0..cell_count {
      is_done = other < cell or flipped(other) < cell
      identical(values[other], (old values)[if is_done { flipped(other) } else { other }])
    }

    values.swap(cell, flipped(cell))
  }
}

// How many moves a king would take to go between two cells.
pub fn moves_between(a: Cell, b: Cell) -> Int {
  max((a % side - b % side).abs(), (a / side - b / side).abs())
}

// The square of cells within this many moves of one, as far as the grid goes.
pub fn around(cell: Cell, moves: Int) -> List<Cell> {
  var cells = List<Cell>()
  for row in max(cell / side - moves, 0)..=min(cell / side + moves, side - 1) {
    for column in max(cell % side - moves, 0)..=min(cell % side + moves, side - 1) {
      cells.push(cell_at(column, row))
    }
  }

  cells
}

expect around(cell_at(0, 79), 1) == [cell_at(0, 78), cell_at(1, 78), cell_at(0, 79), cell_at(1, 79)]

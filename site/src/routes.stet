// Finds the cheapest way across the grid, by Dijkstra's method.
import ./chains { Chain }
import ./grid { Cell, cell_count, side }

data Visit { cost: Int, cell: Cell, from: Cell }

// The chain that leads on from `start` to the nearest goal. A cell with no toll can't be entered.
pub fn cheapest(start: Cell, goals: [Cell], toll: fn(Cell) -> Int?) -> Chain? {
  var came_from: List<Cell?> = List.filled(cell_count, none)
  var best = List.filled(cell_count, Int.max_value()), frontier = Heap<Visit>()
  frontier.push(Visit { cost: 0, cell: start, from: start }, is_cheaper)
  while frontier.pop(is_cheaper) is some(visit) {
    if came_from[visit.cell] is not none { continue }
    came_from[visit.cell] = visit.from
    if goals.has(visit.cell) { return retrace(came_from, start, visit.cell) }
    for next in grid.around(visit.cell, 1) {
      is_straight = next % side == visit.cell % side or next / side == visit.cell / side
      cost = visit.cost + (toll(next) else continue) * (if is_straight { 10 } else { 14 })
      if cost >= best[next] { continue }
      best[next] = cost
      frontier.push(Visit { cost, cell: next, from: visit.cell }, is_cheaper)
    }
  }

  none
}

fn is_cheaper(a: Visit, b: Visit) -> Bool { a.cost < b.cost }

fn retrace(came_from: [Cell?], start: Cell, goal: Cell) -> Chain {
  var chain = Chain(), cell = goal
  while cell != start {
    chain.push(cell)
    cell = came_from[cell] else panic("every cell on the way has been visited")
  }

  chain.reversed()
}

test "a route goes through the gap in a wall, unless that costs more than the far gap" {
  (start, goal) = (grid.cell_at(10, 10), grid.cell_at(30, 10))
  (near, far) = (grid.cell_at(20, 12), grid.cell_at(20, 40))
  (near_toll, gap) = each((1, near), (500, far))
  route = cheapest(start, [goal], cell => {
    if cell == near { return near_toll }
    if cell % side == 20 and cell != far { none } else { 1 }
  }) else panic("there's a way through")

  expect route.has(gap) and route.last() == goal
  expect route.size == if gap == near { 20 } else { 60 }
  expect cheapest(start, [goal], cell => if cell % side == 20 { none } else { 1 }) is none
}

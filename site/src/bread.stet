// A slice of bread, which has a spot facing each cell of the foil.
import ./element { Element, step_seconds }
import ./grid { Cell, cell_count, side }

// A spot's browning is 0 when it's fresh, about 0.3 when golden, and 1 when it's dark brown.
pub const golden: F32 = 0.3
pub const burnt: F32 = 1.7

// The seconds that a spot takes to turn dark brown, over foil at a good heat.
const seconds_to_brown: F32 = 8

// Bread only dries out until it's this warm, on the scale of `Element.shine`.
const least_warmth: F32 = 0.04

pub type Slice { warmth: List<F32>, pub readonly browning: List<F32>, has_scorched: Bool = false }
  claim every method { only_darkens(old self, self) }

pub fn Slice.new() -> Slice {
  zeros = List.filled(cell_count, F32(0))
  Slice { warmth: zeros, browning: zeros }
}

// No spot has faded. That leaves out one whose browning is no longer a number.
pub spec fn only_darkens(before: Slice, after: Slice) -> Bool {
  after.browning.size == before.browning.size and every spot, was in before.browning {
    after.browning[spot] >= was or after.browning[spot].is_nan()
  }
}

// A spot is warmed by the cell that it faces, by its neighbors, and a little by the whole element.
pub fn Slice.toast(edit self, element: Element) {
  oven = element.radiance() * 0.6
  @warmth = List.filled_by(cell_count, cell => @next_warmth(cell, element.shine(cell) + oven))
  for cell, warmth in @warmth {
    @browning[cell] += max(warmth - least_warmth, 0) * step_seconds / seconds_to_brown
  }
}

pub fn Slice.cool(edit self) { @warmth.fill(0) }

fn Slice.next_warmth(self, cell: Cell, shine: F32) -> F32 {
  if not grid.is_on_sheet(cell) { return 0 }
  now = @warmth[cell]
  around = (@warmth[cell - 1] + @warmth[cell + 1] + @warmth[cell - side] + @warmth[cell + side]) / 4
  now + ((shine - now) * 1.5 + (around - now) * 4) * step_seconds
}

pub table Verdict | words: Str {
  raw             | "It's still bread."
  faint           | "A faint print. Try narrower metal, or more power."
  good            | "A fine print."
  scorched        | "Scorched. Try less power, or less time."
}

pub fn Slice.marked_spots(self) -> Int { @browning.count(spot => spot > 0.15) }

// Later layers would mark more spots, and so make the burnt ones seem few.
pub fn Slice.remember_scorching(edit self) { @has_scorched = @verdict() == :scorched }

// A small print hasn't hundreds of spots, so a third of those that it has is enough to decide.
pub fn Slice.verdict(self) -> Verdict {
  if @has_scorched { return :scorched }
  marked = @marked_spots()
  if @browning.count(spot => spot > burnt) > min(250, marked / 3) { return :scorched }
  if @browning.count(spot => spot > 0.5) > min(100, marked / 3) { return :good }
  if marked > 0 { :faint } else { :raw }
}

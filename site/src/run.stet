// The sheets that the inventor cuts for one of the player's drawings, and when she has cut enough.
import ./bread { Slice }
import ./pencil { Pencil }
import ./wire { Link }

pub const most_sheets = 4

// She's `repeating` when she cuts the same sheets again, with no planning.
type Mode = planning | repeating | over

// `wires` has one for each sheet that she has planned. `sheets` counts those that she has cut for
// the slice in the toaster, and `printed_before` is what that had before the last of them.
pub type Run {
  pub readonly drawing: Pencil,
  pub readonly wires: List<List<Link>> = [],
  pub readonly sheets: Int = 0,
  mode: Mode = :planning,
  printed_before: Int = 0,
}

pub fn Run.new(take drawing: Pencil) -> Run { Run { drawing } }

pub fn Run.is_going(self) -> Bool { @mode != :over }

pub fn Run.end(edit self) { @mode = :over }

pub fn Run.repeat(edit self) { (@mode, @sheets) = (:repeating, 0) }

// The wire for her next sheet, unless she has yet to plan it.
pub fn Run.next_wire(self) -> List<Link>? { @wires.get(@sheets) }

pub fn Run.add(edit self, wire: [Link], slice: Slice) {
  if @mode != :repeating { @wires.push(wire.list()) }
  @sheets += 1
  @printed_before = @drawing.printed_on(slice)
}

// The next slice gets only the sheet that's in the clamps.
pub fn Run.forget_slice(edit self) { @sheets = min(@sheets, 1) }

pub fn Run.wants_another_sheet(self, slice: Slice) -> Bool {
  @sheets < (if @mode == :repeating { @wires.size } else { most_sheets })
    and slice.verdict() != :scorched
    and @drawing.printed_on(slice) > @printed_before
    and @drawing.needs_a_sheet(slice)
}

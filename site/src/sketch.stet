// A pencil drawing, on tracing paper that lies over the foil.
import shading { Vec2, vec2 }
import ./chains { Chain }
import ./grid
import ./pile { Work }
import ./strokes { Line, Stroke }
import ./tools

// The paper leaves a border of foil, where leads can get round the drawing.
pub const paper_middle = vec2(40, 40)
pub const paper_reach: F32 = 30

// The pencil wears out after this many cells, which is more than the sheet has room to wire up.
const pencil_length = 1500

// She cuts a dot as a dash of this many cells, so that's the least that a line can use.
const dash_length = 5

// A mark that was found saved has no `drawn_at`.
data Mark { line: Line, is_mirrored: Bool, drawn_at: Moment? = none }

// `wiped` has the earlier drawings, oldest first.
pub type Sketch { marks: List<Mark> = [], wiped: List<List<Mark>> = [] }

pub fn Sketch.new() -> Sketch { Sketch {} }

// Blank paper, from which this drawing has been wiped. It may have been saved by anyone.
pub fn Sketch.after(drawing: [Line]) -> Sketch {
  lines = drawing.filter(line => not line.is_empty())
  var sketch = Sketch {
    marks: lines.map(line => Mark { line: line.map(on_paper), is_mirrored: false }),
  }

  sketch.wipe()
  sketch
}

pub fn Sketch.is_empty(self) -> Bool { @marks.is_empty() }

pub fn Sketch.is_full(self) -> Bool {
  @marks.sum(mark => max(mark.line.size, dash_length) * (if mark.is_mirrored { 2 } else { 1 }))
    >= pencil_length
}

// Begins a line. It returns false if the pencil is worn out, or is too far from the paper.
pub fn Sketch.press(edit self, at: Vec2, is_mirrored: Bool, now: Moment) -> ignorable Bool {
  can_draw = not @is_full() and (at - on_paper(at)).length() < 4
  if can_draw {
    @marks.push(Mark { line: [on_paper(at)], is_mirrored, drawn_at: now })
  }

  can_draw
}

// Carries the last line on to a point.
pub fn Sketch.drag(edit self, to: Vec2) {
  require not @is_empty()

  if @is_full() { return }
  edit line = @marks[@marks.size - 1].line
  from = line[line.size - 1]

  // Ignoring the smallest moves steadies a shaky hand.
  if (on_paper(to) - from).length() < 0.8 { return }
  line.extend((Stroke { points: [from, on_paper(to)] }).waypoints()[1..])
}

pub fn Sketch.wipe(edit self) {
  if not @is_empty() { @wiped.push(replace(edit @marks, [])) }
}

pub fn Sketch.can_undo(self) -> Bool { not @is_empty() or not @wiped.is_empty() }

// Takes back the last line, or on blank paper, the last wipe.
pub fn Sketch.undo(edit self) {
  if @marks.pop() is none { @marks = @wiped.pop() else [] }
}

fn on_paper(at: Vec2) -> Vec2 {
  at.max(paper_middle - paper_reach).min(paper_middle + paper_reach)
}

pub fn Sketch.lines(self) -> List<Line> { lines_of(@marks) }

// What's on the paper, or if that's blank, what Undo would bring back.
pub fn Sketch.last_drawing(self) -> Work<List<Line>> {
  marks = if @is_empty() and @wiped.last() is some(earlier) { earlier } else { @marks }
  Work { value: lines_of(marks), stroked_at: marks.last()?.drawn_at }
}

fn lines_of(marks: [Mark]) -> List<Line> {
  twins = marks.filter(mark => mark.is_mirrored).map(mark => mark.line.map(tools.mirrored))
  marks.map(mark => mark.line) + twins
}

// What a line was probably meant to be: a dot if it's tiny, or a ring if it nearly closes.
pub fn tidied(line: Line) -> Chain {
  chain = chains.of(line)
  box = chains.bounds_of(chain)
  if box.right - box.left <= 5 and box.bottom - box.top <= 5 {
    middle = grid.cell_at((box.left + box.right) / 2, (box.top + box.bottom) / 2)
    return List.filled_by(dash_length, k => middle + (k - dash_length / 2) * grid.side)
  }

  is_nearly_closed = chain.size > 16 and (line[0] - line[line.size - 1]).length() < 5
  if is_nearly_closed { chains.of(line + [line[0]]) } else { chain }
}

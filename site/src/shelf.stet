// Keeps the player's last drawing and last cuts in the browser, so that a reload doesn't lose them.
import json { Json }
import storage
import ./pile { Pile, Tab, Work, time_after, topped_with }
import ./sketch { Sketch }
import ./strokes
import ./world { Cuts, World }

// These two are only the slots' formats, which have to go on fitting what's in people's browsers.
data SavedDrawing is Json { lines: List<List<(F32, F32)>> = [] }
data SavedCuts is Json { cuts: Cuts? = none }

live saved_drawing = storage.slot("drawing", SavedDrawing {})
live drawing_pile = storage.slot("drawing-pile", Pile<SavedDrawing>())
live drawing_saver = saver(@saved_drawing, @drawing_pile)

live saved_cuts = storage.slot("cuts", SavedCuts {})
live cuts_pile = storage.slot("cuts-pile", Pile<SavedCuts>())
live cuts_saver = saver(@saved_cuts, @cuts_pile)

// Keeps the newest work of any tab in `top`.
helper saver<T: Json + Copy + Equal + Owned>(top: storage.slot<T>, pile: storage.slot<Pile<T>>) {
  var tab = Tab(pile.value, top.value)

  pub fn save(work: Work<T>) {
    if @tab.has_saved(work) { return }

    // A tab that was frozen has missed the others' saves.
    top.read_again()
    pile.read_again()
    var newer = topped_with(pile.value, top.value)
    newest = @tab.save(edit newer, work)
    top.set(newest)
    pile.set(newer)
  }
}

pub fn open_world(seed: u32) -> World {
  lines = @saved_drawing.value.lines.map(points => strokes.through(points))
  World(seed, sketch: Sketch.after(lines), kept: @saved_cuts.value.cuts)
}

// A new stroke is newer than all that's saved, even if the clock has been set back.
pub fn time_for_strokes() -> Moment {
  max(Clock.now(), max(time_after(@drawing_pile.value), time_after(@cuts_pile.value)))
}

pub fn save(world: World) {
  (drawing, sheet) = (world.sketch.last_drawing(), world.players_sheet())
  lines = drawing.value.map(line => line.map(point => (point.x, point.y)))
  @drawing_saver.save(Work { value: SavedDrawing { lines }, stroked_at: drawing.stroked_at })
  @cuts_saver.save(Work { value: SavedCuts { cuts: sheet.value }, stroked_at: sheet.stroked_at })
}

// Keeps the player's last drawing and last cuts in the browser, so that a reload doesn't lose them.
import json { Json }
import storage
import ./sketch { Sketch }
import ./strokes
import ./world { Cuts, World }

data SavedDrawing is Json { lines: List<List<(F32, F32)>> = [] }
data SavedCuts is Json { cuts: Cuts? = none }

live saved_drawing = storage.slot("drawing", SavedDrawing {})
live saved_cuts = storage.slot("cuts", SavedCuts {})

// Each is saved only when this tab changes it, so an idle tab doesn't overwrite a busy one's work.
var last_drawing = SavedDrawing {}
var last_cuts = SavedCuts {}

pub fn open_world(seed: u32) -> World {
  lines = @saved_drawing.value.lines.map(points => strokes.through(points))
  world = World(seed, sketch: Sketch.after(lines), kept: @saved_cuts.value.cuts)
  (@last_drawing, @last_cuts) = work_in(world)
  world
}

pub fn save(world: World) {
  (drawing, cuts) = work_in(world)
  if drawing != @last_drawing { @saved_drawing.set(drawing) }
  if cuts != @last_cuts { @saved_cuts.set(cuts) }
  (@last_drawing, @last_cuts) = (drawing, cuts)
}

fn work_in(world: World) -> (SavedDrawing, SavedCuts) {
  lines = world.sketch.last_drawing().map(line => line.map(point => (point.x, point.y)))
  (SavedDrawing { lines }, SavedCuts { cuts: world.players_cuts() })
}

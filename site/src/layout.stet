// Where things stand in the kitchen. Each is drawn in units of its own, by a camera of its own.
import shading { Camera2d, Vec2, vec2 }

// Where a thing's own origin is in the room, and how large its own units are there.
pub data Place { origin: Vec2, scale: F32 = 1 }

pub fn Place.to_room(self, point: Vec2) -> Vec2 { @origin + point * @scale }

// The bench's origin is the foil's top left corner, and its unit is a cell. The toaster's origin is
// on the counter, under its middle. The gallery's is the middle of its string.
pub data Layout { view: Camera2d, bench: Place, toaster: Place, gallery: Place }

// `aspect` is the picture's width over its height.
pub fn Layout.new(aspect: F32) -> Layout {
  if aspect >= 1.05 {
    Layout {
      view: framing(vec2(184, 104), aspect),
      bench: Place { origin: vec2(13, 8) },
      toaster: Place { origin: vec2(143, 98) },
      gallery: Place { origin: vec2(143, 3) },
    }
  } else {
    Layout {
      view: framing(vec2(104, 152), aspect),
      bench: Place { origin: vec2(12, 7) },
      toaster: Place { origin: vec2(77, 147), scale: 0.68 },
      gallery: Place { origin: vec2(30, 106), scale: 0.66 },
    }
  }
}

// The smallest view of this aspect that shows all of a room of this size.
fn framing(room: Vec2, aspect: F32) -> Camera2d {
  height = max(room.y, room.x / aspect)
  size = vec2(height * aspect, height)
  Camera2d { top_left: (room - size) / 2, size }
}

pub fn Layout.camera_for(self, place: Place) -> Camera2d {
  Camera2d {
    top_left: (@view.top_left - place.origin) / place.scale,
    size: @view.size / place.scale,
  }
}

// A point of the picture, from (0, 0) to (1, 1), in a thing's own units.
pub fn Layout.point_in(self, place: Place, uv: Vec2) -> Vec2 {
  camera = @camera_for(place)
  camera.top_left + camera.size * uv
}

test "the whole foil is in view at any aspect" (percent: u8) {
  layout = Layout(0.3 + F32(percent) / 100)
  (first, last) =
    (layout.point_in(layout.bench, vec2(0, 0)), layout.point_in(layout.bench, vec2(1, 1)))
  expect first.x < 0 and first.y < 0 and last.x > 80 and last.y > 80
}

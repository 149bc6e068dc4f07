// Fits the sky to the window. A wide window shows more to the sides, and a tall one more above.
import ./drawing { Drawing, Spot, sky_bottom, sky_half_width, sky_top }
import ./vector { Vector }

// Every window shows at least this much of the sky.
pub const core_half_width = 390
const core_top = 800

// These are in pixels. Nothing can be drawn under the top bar, or right at the window's edge.
const top_margin = 68.0
const side_margin = 12.0
const message_margin = 10.0

// `ceiling` is how far down the window the sky that can be drawn on starts, and `shore` is where
// the water does. `scale` is in pixels for each unit.
pub data Camera { width: F64, height: F64, ceiling: F64, shore: F64, scale: F64 }

// It steps back far enough to show all of the pictures, even if they were made in another window.
// `covered` is the height of any controls that are under the top bar.
pub fn Camera.new(
  window_width: Int,
  window_height: Int,
  pictures: [Drawing],
  covered: F64 = 0.0,
) -> Camera {
  (width, height) = (F64(max(window_width, 100)), F64(max(window_height, 200)))
  (ceiling, shore) = (top_margin + covered, height - water_depth(width, height))
  room = room_for(pictures)
  scale = min((width / 2.0 - side_margin) / room.half_width, (shore - ceiling) / room.top)
  Camera { width, height, ceiling, shore, scale }
}

// Keeps the last of its pictures clear of a message that starts this far down the window. The
// harbor rises as far as it must, and the sky shrinks only once it has reached the window's top.
pub fn Camera.above_message(self, message_top: F64, pictures: [Drawing]) -> Camera {
  last = pictures.last_where(drawing => not drawing.is_empty()) else return self
  lowest = F64(spots_of(last).map(spot => Int(spot.y)).min() else panic("a line has a spot"))

  // Even a message that fills the window leaves a little sky.
  floor = max(message_top - message_margin, top_margin)
  if @shore - lowest * @scale <= floor { return self }

  // A show has no top bar, so the sky can start nearer the window's edge.
  scale = min(@scale, (floor - side_margin) / max(room_for(pictures).top - lowest, 1.0))
  Camera { ..self, ceiling: side_margin, shore: (floor + lowest * scale).floor(), scale }
}

fn spots_of(drawing: Drawing) -> List<Spot> { drawing.strokes.flat_map(stroke => stroke.spots) }

// The part of the sky that has to be in view.
pub fn room_for(pictures: [Drawing]) -> Frame {
  spots = pictures.flat_map(spots_of)
  half_width = max(core_half_width, spots.map(spot => Int(spot.x).abs()).max() else 0)
  top = max(core_top, spots.map(spot => Int(spot.y)).max() else 0)
  Frame { half_width: F64(half_width), bottom: F64(sky_bottom), top: F64(top) }
}

// The controls float on the water, and take more rows in a narrow window.
fn water_depth(width: F64, height: F64) -> F64 {
  (height * (if width <= 820.0 { 0.21 } else { 0.16 })).clamp(64.0, 180.0).round()
}

pub fn Camera.to_screen(self, point: Vector) -> Vector {
  Vector { x: @width / 2.0 + point.x * @scale, y: @shore - point.y * @scale }
}

pub fn Camera.to_sky(self, pixel: Vector) -> Vector {
  Vector { x: (pixel.x - @width / 2.0) / @scale, y: (@shore - pixel.y) / @scale }
}

// The part of the sky that can be drawn on in this window.
pub data Frame { half_width: F64, bottom: F64, top: F64 }

// Whatever is drawn inside the frame is already in view, so the camera never jumps under the pen.
pub fn Camera.frame(self) -> Frame {
  corner = @to_sky(Vector { x: @width - side_margin, y: @ceiling })
  Frame {
    half_width: min((corner.x + 1e-9).floor(), F64(sky_half_width)),
    bottom: F64(sky_bottom),
    top: min((corner.y + 1e-9).floor(), F64(sky_top)),
  }
}

pub fn Frame.nearest_spot(self, point: Vector) -> Spot {
  Spot.nearest(Vector { x: point.x.clamp(-@half_width, @half_width), y: min(point.y, @top) })
}

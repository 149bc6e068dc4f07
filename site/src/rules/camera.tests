import ./drawing { Stroke }
import ./sketches { drawing_of }

type Pixels = Int where 280 <= it <= 4000

test "a pixel and a point of the sky convert both ways" {
  // The water is 165 deep, which leaves 800 pixels below the top bar.
  camera = Camera(1400, 1033, [Drawing()])
  expect camera.scale == 1.0
  expect camera.to_screen(Vector { x: -100.0, y: 300.0 }) == Vector { x: 600.0, y: 568.0 }
  expect camera.to_sky(Vector { x: 600.0, y: 568.0 }) == Vector { x: -100.0, y: 300.0 }
}

test "all of a drawing is in view" (strokes: List<Stroke>, width: Pixels, height: Pixels) {
  camera = Camera(width, height, [drawing_of(strokes)])
  for spot in strokes.flat_map(stroke => stroke.spots) {
    pixel = camera.to_screen(spot.point())
    expect 11.9 < pixel.x < F64(width) - 11.9 and 67.9 < pixel.y < camera.shore
  }
}

test "drawing never moves the camera" (x: i16, y: i16, width: Pixels, height: Pixels) {
  camera = Camera(width, height, [Drawing()])
  spot = camera.frame().nearest_spot(camera.to_sky(Vector { x: F64(x), y: F64(y) }))
  after = Camera(width, height, [drawing_of([Stroke { ink: :red, spots: [spot] }])])
  expect after.scale.is_near(camera.scale, 1e-9)
}

test "a window with no room still has a camera" { expect Camera(0, 0, [Drawing()]).scale > 0.0 }

import ./drawing { Stroke }
import ./sketches { drawing_of, line }

type Pixels = Int where 280 <= it <= 4000

test "a pixel and a point of the sky convert both ways" {
  // The water is 165 deep, which leaves 800 pixels below the top bar.
  camera = Camera(1400, 1033, [Drawing()])
  expect camera.scale == 1.0
  expect camera.to_screen(Vector { x: -100.0, y: 300.0 }) == Vector { x: 600.0, y: 568.0 }
  expect camera.to_sky(Vector { x: 600.0, y: 568.0 }) == Vector { x: -100.0, y: 300.0 }
}

test "all of a drawing is in view" (strokes: List<Stroke>, width: Pixels, height: Pixels) {
  camera = Camera(width, height, [drawing_of(strokes)])
  for spot in strokes.flat_map(stroke => stroke.spots) {
    pixel = camera.to_screen(spot.point())
    expect 11.9 < pixel.x < F64(width) - 11.9 and 67.9 < pixel.y < camera.shore
  }
}

test "drawing never moves the camera" (x: i16, y: i16, width: Pixels, height: Pixels) {
  camera = Camera(width, height, [Drawing()])
  spot = camera.frame().nearest_spot(camera.to_sky(Vector { x: F64(x), y: F64(y) }))
  after = Camera(width, height, [drawing_of([Stroke { ink: :red, spots: [spot] }])])
  expect after.scale.is_near(camera.scale, 1e-9)
}

test "a window with no room still has a camera" { expect Camera(0, 0, [Drawing()]).scale > 0.0 }

type Share = Int where 25 <= it <= 100

test "a message leaves every picture in view, and the last above it" (
  first: List<Stroke>,
  last: List<Stroke>,
  width: Pixels,
  height: Pixels,
  percent: Share,
) {
  (pictures, message_top) = ([drawing_of(first), drawing_of(last)], F64(height * percent) / 100.0)
  usual = Camera(width, height, pictures)
  camera = usual.above_message(message_top, pictures)
  expect 0.0 < camera.scale <= usual.scale and camera.shore <= usual.shore
  for spot in pictures.flat_map(spots_of) {
    pixel = camera.to_screen(spot.point())
    expect 10.9 < pixel.x < F64(width) - 10.9 and 10.9 < pixel.y < camera.shore
  }

  for spot in spots_of(pictures[1]) { expect camera.to_screen(spot.point()).y < message_top }
}

test "the harbor rises only as far as a message needs, and the sky shrinks only if it must" {
  // At a scale of 1, the line is at pixel 568, and the top of the sky at 68.
  pictures = [drawing_of([line(:red, [(0, 130)])]), drawing_of([line(:red, [(0, 300)])])]
  (message_top, shore, scale) = each((578.0, 868.0, 1.0), (538.0, 828.0, 1.0), (272.0, 412.0, 0.5))
  camera = Camera(1400, 1033, pictures).above_message(message_top, pictures)
  expect (camera.shore, camera.scale) == (shore, scale)
}

import ./sketches { drawing_of, line }

test "the pen adds a line without its jitter, and keeps its corners" {
  var gesture = Gesture.pen(:blue, Spot { x: 0, y: 200 })
  for spot in line(:blue, [
    (20, 201), (40, 199), (60, 200), (60, 200), (61, 230), (60, 260),
  ]).spots {
    gesture = gesture.moved_to(spot)
  }

  before = line(:red, [(9, 500)])
  expect gesture.outcome(drawing_of([before]))
    == [before, line(:blue, [(0, 200), (60, 200), (60, 260)])]
}

test "the pen's line has the same ends as the hand's, and stays close to it" (stroke: Stroke) {
  smooth = Stroke { ink: stroke.ink, spots: simplify(stroke.spots, jitter) }
  expect smooth.spots.first() == stroke.spots.first() and smooth.spots.last() == stroke.spots.last()
  expect stroke.spots.all(spot => smooth.distance_to(spot.point()) <= 1.5)
}

test "the eraser takes each line that it touches or jumps across, and no others" {
  posts = [0, 100, 200, 215].map(x => line(:red, [(x, 200), (x, 400)]))
  drawing = drawing_of(posts)
  pressed = Gesture.eraser(drawing, Spot { x: 14, y: 300 })
  expect pressed.outcome(drawing) == posts[1..]
  expect pressed.moved_to(Spot { x: 200, y: 300 }).outcome(drawing) == posts[3..]
}

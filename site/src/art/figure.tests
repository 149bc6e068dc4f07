import ../rules/sketches { line }

const frame = Frame { half_width: 400.0, bottom: 130.0, top: 800.0 }

fn box(width: Int, height: Int) -> Figure {
  Figure.traced(:red, "0 0, {width} 0, {width} {height}")
}

test "a path's curves, bends and arcs go where it says" {
  curves = Figure.traced(:red, "0 0, 10 20 20 0; 5 5 10 20 0 90").curves
  expect curves[0].points[5] == Vector { x: 10.0, y: 10.0 }
  expect curves[0].points.last() == Vector { x: 20.0, y: 0.0 }
  expect curves[1].points[0] == Vector { x: 15.0, y: 5.0 }
  expect curves[1].points[15].distance_to(Vector { x: 5.0, y: 25.0 }) < 1e-9
}

test "a figure is centered where it's put" {
  expect box(100, 60).placed(Vector { x: 10.0, y: 300.0 }, frame)
    == [line(:red, [(-40, 270), (60, 270), (60, 330)])]
}

test "a figure at the edge is moved in, and keeps its shape" {
  expect box(100, 60).placed(Vector { x: 400.0, y: 130.0 }, frame)
    == [line(:red, [(300, 130), (400, 130), (400, 190)])]
  expect box(100, 60).placed(Vector { x: -400.0, y: 800.0 }, frame)
    == [line(:red, [(-400, 740), (-300, 740), (-300, 800)])]
}

test "a figure that's too wide is shrunk" {
  expect box(1600, 60).placed(Vector { x: 99.0, y: 300.0 }, frame)
    == [line(:red, [(-400, 285), (400, 285), (400, 315)])]
}

expect Figure {}.placed(Vector {}, frame).is_empty()

fn from_origin(x: Int, y: Int) -> Segment {
  Segment { from: Spot { x: 0, y: 600 }, to: Spot { x, y: 600 + y } }
}

expect from_origin(0, 0).length() == 0
expect from_origin(-300, 400).length() == 500 * unit
expect from_origin(1, -1).length() == 1_414_214
expect from_origin(-300, 400).spot_at(7 * unit) == Spot { x: -4, y: 606 }

// Pictures for people who would rather not draw. Each is a few hundred units across.
import ../rules/drawing { Ink }
import ../rules/vector { Vector }
import ./figure { Curve, Figure, on_ellipse }

pub table Stamp | label: Str {
  cake          | "Cake"
  durian        | "Durian"
  heart         | "Heart"
  star          | "Star"
  balloon       | "Balloon"
}

// The cake and the durian have colors of their own.
pub fn Stamp.figure(self, ink: Ink) -> Figure {
  match self {
    :cake => cake()
    :durian => durian()
    :heart => Figure.traced(ink, "0 -130, -68 52 68 72 220 0, 68 52 68 72 180 -40, 0 -130")
    :star => spiked(ink, Vector { x: 110.0, y: 110.0 }, spikes: 5, depth: 0.58)
    :balloon => Figure.traced(ink, balloon_path)
  }
}

const balloon_path = """
  0 -20, 0 80 72 78 220 -40, 0 -20, 12 -38, -12 -38, 0 -20;
  0 -38, -26 -76 0 -108, 24 -138 -4 -176;
  0 80 48 54 165 110
  """

fn cake() -> Figure {
  candle = Figure.joined([
    Figure.traced(:blue, "-8 0, -8 66, 8 66, 8 0"),
    Figure.traced(:gold, "0 128, 0 94 14 15 20 -200, 0 128"),
  ])

  Figure.joined([
    Figure.traced(:silver, "0 40 250 44 138 402"),
    Figure.traced(:pink, "-195 150, 0 48 195 26 180 360, 195 150; 0 150 195 26 131 409"),
    icing(:gold, radius: 195.0, top: 116.0, scallops: 6),
    Figure.traced(:violet, "-128 258, 0 168 128 18 180 360, 128 258; 0 258 128 20 135 405"),
    icing(:silver, radius: 128.0, top: 232.0, scallops: 5),
    candle.transformed(x: -66.0, y: 258.0),
    candle.transformed(y: 266.0),
    candle.transformed(x: 66.0, y: 258.0),
  ])
}

// A row of scallops, which dips in the middle as it goes round the front of a tier.
fn icing(ink: Ink, radius: F64, top: F64, scallops: Int) -> Figure {
  steps = scallops * 8
  points = List.filled_by(steps + 1, i => {
    across = 2.0 * F64(i) / F64(steps) - 1.0
    dip = (1.0 - across * across) * 0.11 + (22.5 * F64(i)).to_radians().sin().abs() * 0.12
    Vector { x: across * radius, y: top - dip * radius }
  })

  Figure { curves: [Curve { ink, points }] }
}

fn durian() -> Figure {
  Figure.joined([
    spiked(:green, Vector { x: 190.0, y: 215.0 }, spikes: 27, depth: 0.18),
    Figure.traced(:gold, "-18 190, -18 252 22 286, 46 262, 16 240 18 190"),
    Figure { curves: List.filled_by(34, i => thorn(i)) },
  ])
}

// Thorns spiral out from the middle as a sunflower's seeds do, and each points outward.
fn thorn(number: Int) -> Curve {
  degrees = 137.5 * F64(number)
  root = on_ellipse(Vector { x: 124.0, y: 146.0 }, degrees) * ((F64(number) + 0.6) / 34.0).sqrt()
  size = Vector { x: 13.0, y: 13.0 }
  Curve {
    ink: :green,
    points: [-125.0, 0.0, 125.0].map(offset => root + on_ellipse(size, degrees + offset)),
  }
}

// The tips lie on an ellipse, and the notches are `depth` of the way in toward its middle.
fn spiked(ink: Ink, radii: Vector, spikes: Int, depth: F64) -> Figure {
  points = List.filled_by(2 * spikes + 1, i => {
    on_ellipse(radii, 90.0 + 180.0 * F64(i) / F64(spikes)) * (1.0 - depth * F64(i % 2))
  })

  Figure { curves: [Curve { ink, points }] }
}

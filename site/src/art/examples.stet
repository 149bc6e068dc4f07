// Finished pictures to start from. Each fits the part of the sky that every window shows.
import ../rules/drawing { Drawing, Ink }
import ./figure { Figure }
import ./lettering
import ./stamps { Stamp }

pub table Example | label: Str {
  birthday        | "Birthday cake"
  durian          | "Spiky durian"
  love            | "With love"
  new_year        | "New year"
}

pub fn Example.drawing(self) -> Drawing {
  Drawing.of(Figure.joined(@parts()).strokes()) else panic("an example is too large")
}

fn Example.parts(self) -> List<Figure> {
  match self {
    :birthday => [
      caption("Happy", :gold, height: 78.0, y: 712.0),
      caption("birthday", :red, height: 78.0, y: 604.0),
      Stamp.cake.figure(:gold).transformed(y: 170.0),
      Stamp.star.figure(:green).transformed(scale: 0.42, x: -290.0, y: 470.0),
      Stamp.star.figure(:green).transformed(scale: 0.34, x: 286.0, y: 500.0),
    ]
    :durian => [
      caption("Stay sharp", :pink, height: 76.0, y: 712.0),
      Stamp.durian.figure(:green).transformed(y: 385.0),
    ]
    :love => [
      Stamp.heart.figure(:red).transformed(scale: 2.4, y: 480.0),
      caption("Love", :silver, height: 84.0, y: 530.0),
      caption("you", :pink, height: 84.0, y: 410.0),
      Stamp.heart.figure(:pink).transformed(scale: 0.4, x: -290.0, y: 280.0),
      Stamp.heart.figure(:violet).transformed(scale: 0.4, x: 290.0, y: 280.0),
    ]
    :new_year => [
      caption("Happy", :silver, height: 110.0, y: 670.0),
      caption("new", :gold, height: 170.0, y: 440.0),
      caption("year", :blue, height: 170.0, y: 210.0),
      Stamp.star.figure(:pink).transformed(scale: 0.5, x: -330.0, y: 590.0),
      Stamp.star.figure(:violet).transformed(scale: 0.5, x: 330.0, y: 590.0),
    ]
  }
}

fn caption(text: Str, ink: Ink, height: F64, y: F64) -> Figure {
  words = lettering.write(text, ink, height)
  words.transformed(x: -words.corners().1.x / 2.0, y: y)
}

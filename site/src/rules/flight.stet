// Free flight under gravity and drag, which is how both rockets and sparks move. Times are in
// seconds, and the countdown ends at time 0.
import ./exponential { exponential }
import ./vector { Vector }

pub const gravity = 56.0

// The share of its velocity that the air takes from a body, per second.
pub type Drag = F64 where 0.4 <= it <= 4.0

// A flight is settled when it starts. It doesn't know where it was aimed, so nothing can steer it.
pub data Flight { origin: Vector, velocity: Vector, drag: Drag, start: F64 }

// This is the exact solution of: acceleration = gravity - drag × velocity.
pub fn Flight.position(self, time: F64) -> Vector {
  elapsed = time - @start
  carried = glide(@drag, elapsed)
  Vector {
    x: @origin.x + @velocity.x * carried,
    y: @origin.y + @velocity.y * carried - fall(@drag, elapsed),
  }
}

// How far each unit of starting velocity has carried a body by now.
fn glide(drag: Drag, elapsed: F64) -> F64 { (1.0 - 1.0 / exponential(drag * elapsed)) / drag }

// How far a body that started at rest has fallen by now.
fn fall(drag: Drag, elapsed: F64) -> F64 { gravity * (elapsed - glide(drag, elapsed)) / drag }

pub fn is_in_reach(point: Vector) -> Bool { point.x.abs() <= 2000.0 and point.y.abs() <= 2000.0 }

// A millionth of a unit is about a millionth of a pixel.
pub fn coincide(a: Vector, b: Vector) -> Bool {
  (a.x - b.x).abs() <= 1e-6 and (a.y - b.y).abs() <= 1e-6
}

// Works backward from where a body has to be at `arrival`, to the velocity that it must start with.
pub fn aim(origin: Vector, target: Vector, drag: Drag, start: F64, arrival: F64) -> Flight {
  require is_in_reach(origin), is_in_reach(target), 0.5 <= arrival - start <= 10.0
  claim identical(result.origin, origin) and identical(result.start, start)
  claim coincide(result.position(arrival), target)
  claim never panics

  elapsed = arrival - start
  carried = glide(drag, elapsed)

  // So the divisions below can't magnify a rounding by much.
  prove 0.04 <= carried <= 3.0
  velocity = Vector {
    x: (target.x - origin.x) / carried,
    y: (target.y - origin.y + fall(drag, elapsed)) / carried,
  }

  Flight { origin, velocity, drag, start }
}

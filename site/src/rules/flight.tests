// A slow model that knows only the forces, and takes many small steps by the midpoint method.
fn simulate_steps(flight: Flight, seconds: F64) -> Vector {
  steps = 4000
  step = seconds / F64(steps)
  weight = Vector { y: -56.0 }
  var position = flight.origin, velocity = flight.velocity
  for _ in 0..steps {
    halfway = velocity + (weight - velocity * flight.drag) * (step / 2.0)
    position += halfway * step
    velocity += (weight - halfway * flight.drag) * step
  }

  position
}

fn tenths(n: Int) -> F64 { F64(n) / 10.0 }

type DragTenths = Int where 4 <= it <= 40
type TimeTenths = Int where 5 <= it <= 100

test "gravity and drag alone carry a body to its target, and on past it" (
  x: i8,
  y: i8,
  drag: DragTenths,
  time: TimeTenths,
) {
  (origin, target) = (Vector { x: 30.0, y: 400.0 }, Vector { x: F64(x) * 9.0, y: F64(y) * 9.0 })
  flight = aim(origin, target, tenths(drag), -tenths(time), 0.0)
  expect simulate_steps(flight, tenths(time)).distance_to(target) < 0.02
  for elapsed in [0.0, 0.3, tenths(time) + 4.0] {
    expect simulate_steps(flight, elapsed).distance_to(flight.position(flight.start + elapsed))
      < 0.1
  }
}

test "a body that's dropped settles to the speed at which drag balances gravity" {
  flight = Flight { origin: Vector {}, velocity: Vector {}, drag: 2.0, start: 0.0 }
  expect (flight.position(20.0).y - flight.position(21.0).y).is_near(28.0, 1e-9)
}

test "aiming works at the ends of its ranges" {
  target = Vector { x: 2000.0, y: -2000.0 }
  flight = aim(-target, target, each(0.4, 4.0), each(-0.5, -10.0), 0.0)
  expect flight.position(0.0).distance_to(target) < 1e-6
}

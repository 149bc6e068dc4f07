// A position or a velocity in the sky. x runs right from the middle, and y runs up from the water.
pub data Vector { x: F64 = 0.0, y: F64 = 0.0 }
pub Vector is vector

pub fn Vector.dot(self, other: Vector) -> F64 { @x * other.x + @y * other.y }
pub fn Vector.length(self) -> F64 { @dot(self).sqrt() }
pub fn Vector.distance_to(self, other: Vector) -> F64 { (other - self).length() }

// The point that lies this share of the way to `other`.
pub fn Vector.toward(self, other: Vector, share: F64) -> Vector { self + (other - self) * share }

pub fn Vector.distance_to_segment(self, start: Vector, end: Vector) -> F64 {
  along = end - start
  if along == Vector {} { return @distance_to(start) }
  share = (self - start).dot(along) / along.dot(along)
  @distance_to(start.toward(end, share.clamp(0.0, 1.0)))
}

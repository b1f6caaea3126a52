// The geometry of the wheel. An angle is in turns, clockwise from the top, where the join is.

pub const size = 400.0
pub const center = size / 2.0
pub const outer_radius = 176.0
pub const inner_radius = 64.0

const radians_per_turn = 6.283185307179586

pub fn point(turns: F64, radius: F64) -> (F64, F64) {
  angle = turns * radians_per_turn
  ((center + radius * angle.sin()).round_to(2), (center - radius * angle.cos()).round_to(2))
}

// The angle and the radius of a point.
pub fn polar(x: F64, y: F64) -> (F64, F64) {
  (right, up) = (x - center, center - y)
  (right.atan2(up) / radians_per_turn, (right * right + up * up).sqrt())
}

// An SVG path. It's drawn in two halves, since one arc can't make a whole circle.
pub fn arc(from: F64, to: F64, radius: F64) -> Text {
  (start, middle, end) = (point(from, radius), point((from + to) / 2.0, radius), point(to, radius))
  curve = "A{radius} {radius} 0 0 1"
  "M{start.0} {start.1} {curve} {middle.0} {middle.1} {curve} {end.0} {end.1}"
}

pub fn ring_width(crews: Int) -> F64 { (outer_radius - inner_radius) / F64(crews) }

// The first crew has the outermost ring.
pub fn ring_radius(crew: Int, crews: Int) -> F64 {
  outer_radius - (F64(crew) + 0.5) * ring_width(crews)
}

pub fn ring_at(radius: F64, crews: Int) -> Int? {
  if radius < inner_radius or radius > outer_radius { return none }
  ((outer_radius - radius) / ring_width(crews)).floor().to_int_clamped(0, crews - 1)
}

expect point(0.25, 100.0) == (300.0, 200.0) and polar(300.0, 200.0) == (0.25, 100.0)
expect [60.0, 70.0, 147.0, 149.0, 180.0].map(radius => ring_at(radius, 4)) == [none, 3, 1, 0, none]

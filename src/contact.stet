// A contact patch is a bed of springs that can only push. Its pressure at a point equals how far
// it's squeezed there, or is zero where the cartons have parted. All springs are equally stiff, so
// how stiff they are makes no difference to the loads.
import vectors { Vec2, Vec3, vec2, vec3 }
import ./geometry { Rectangle }

pub type Point = Vec2<F64>

// A flat surface around some origin: its slopes along x and y, and in z its value at the origin.
pub type Plane = Vec3<F64>

// Pressure summed around some origin: its moments along x and y, and in z the total force.
pub type Push = Vec3<F64>

// Where a patch has its springs. Loads come from an even bed. Springs at just the corners give the
// wrong loads, but hold up the same stacks, and also those that are exactly on an edge. They're far
// easier to solve near an edge, since no contact thins to a sliver.
pub type Bed = even | corners

pub fn center(area: Rectangle) -> Point {
  vec2(F64(area.left + area.right), F64(area.front + area.back)).scale(0.5)
}

pub fn value_at(plane: Plane, point: Point) -> F64 { plane.z + plane.xy().dot(point) }

// The same plane, described from an origin that's further along by `offset`.
pub fn plane_from(plane: Plane, offset: Point) -> Plane {
  Vec3.of(plane.xy(), value_at(plane, offset))
}

// The same push, described from an origin that's further back by `offset`.
pub fn push_from(push: Push, offset: Point) -> Push {
  Vec3.of(push.xy() + offset.scale(push.z), push.z)
}

// In order around the patch, relative to its center.
fn corners(patch: Rectangle) -> [Point; 4] {
  x = F64(patch.right - patch.left) / 2.0
  y = F64(patch.back - patch.front) / 2.0
  [vec2(-x, -y), vec2(x, -y), vec2(x, y), vec2(-x, y)]
}

// `squeeze` is around the patch's center, here and below.
pub fn peak_pressure(patch: Rectangle, squeeze: Plane) -> F64 {
  var peak = 0.0
  for corner in corners(patch) { peak = max(peak, value_at(squeeze, corner)) }
  peak
}

// The push that a region of springs gives for one unit of each part of a Plane.
pub type Springs { per_x: Push, per_y: Push, per_z: Push }

fn Springs.empty() -> Springs {
  Springs { per_x: Vec3.zero(), per_y: Vec3.zero(), per_z: Vec3.zero() }
}

pub fn Springs.whole(patch: Rectangle) -> Springs {
  area = F64(patch.area())
  Springs {
    per_x: vec3(area * F64(patch.right - patch.left).powi(2) / 12.0, 0.0, 0.0),
    per_y: vec3(0.0, area * F64(patch.back - patch.front).powi(2) / 12.0, 0.0),
    per_z: vec3(0.0, 0.0, area),
  }
}

// The springs in the part of the patch that's still touching.
pub fn Springs.touching(patch: Rectangle, squeeze: Plane, bed: Bed = :even) -> Springs {
  if bed is :corners { return Springs.at_corners(patch, squeeze) }

  points = corners(patch)
  if points.all(point => value_at(squeeze, point) >= 0.0) { return Springs.whole(patch) }

  var outline = List<Point>()
  for at, point in points {
    next = points[(at + 1) % 4]
    (here, there) = (value_at(squeeze, point), value_at(squeeze, next))
    if here >= 0.0 { outline.push(point) }
    if (here >= 0.0) != (there >= 0.0) {
      outline.push(point + (next - point).scale(here / (here - there)))
    }
  }

  var springs = Springs.empty()
  for at in 2..outline.size {
    springs.add_triangle(outline[0], outline[at - 1], outline[at])
  }

  springs
}

fn Springs.at_corners(patch: Rectangle, squeeze: Plane) -> Springs {
  var springs = Springs.empty()
  for corner in corners(patch) {
    if value_at(squeeze, corner) >= 0.0 { springs.add(corner, F64(patch.area()) / 4.0) }
  }

  springs
}

// Three springs at the middles of its sides act exactly as a whole triangle of them does.
fn Springs.add_triangle(edit self, a: Point, b: Point, c: Point) {
  third_of_area = (b - a).cross(c - a) / 6.0
  for doubled in [a + b, b + c, c + a] { @add(doubled.scale(0.5), third_of_area) }
}

// Adds one spring that's as stiff as that area of an even bed.
fn Springs.add(edit self, point: Point, area: F64) {
  push = Vec3.of(point, 1.0).scale(area)
  @per_x += push.scale(point.x)
  @per_y += push.scale(point.y)
  @per_z += push
}

pub fn Springs.push(self, squeeze: Plane) -> Push {
  @per_x.scale(squeeze.x) + @per_y.scale(squeeze.y) + @per_z.scale(squeeze.z)
}

pub fn push(patch: Rectangle, squeeze: Plane, bed: Bed = :even) -> Push {
  Springs.touching(patch, squeeze, bed).push(squeeze)
}

// The bones of an invented meat-eating dinosaur, as the distance from any point to the nearest one.
// A distance is negative inside a bone.
//
// The snout points along x, y is across the skull and z is up. The skull is about 2 long, and its
// upper teeth hang from z = 0.
import random { Rng }
import vectors { vec2, vec3 }

pub type Point = vectors.Vec3<F64>

// A rod with round ends, which may taper. Teeth, horns, ribs and vertebrae are made of these.
data Rod { from: Point, to: Point, from_radius: F64, to_radius: F64 }

pub type Skeleton {
  height: F64,            // of the skull, behind the eyes
  gape: F64,              // how far the jaw hangs open, in radians
  wall: F64,              // half the thickness of the skull's walls
  skull_rods: List<Rod>,  // These and the jaw's are mirrored on the other side.
  jaw_rods: List<Rod>,
  loose_rods: List<Rod>,
}

const hinge = vec3(-0.78, 0.0, -0.13)

pub fn between(edit rng: Rng, low: F64, high: F64) -> F64 { low + (high - low) * rng.float() }

// `cell` is the size of a cell, since a wall that's thinner than that would be full of holes.
pub fn Skeleton.new(edit rng: Rng, cell: F64) -> Skeleton {
  height = between(edit rng, 0.58, 0.7)
  horn = between(edit rng, 0.05, 0.2)
  var skull_rods = teeth(edit rng, root_z: 0.05, length: -0.2, inset: 0)
  skull_rods.push(
    rod(vec3(-0.27, 0.17, height - 0.12), vec3(-0.3, 0.24, height + horn - 0.04), 0.075, 0.015)
  )
  Skeleton {
    height,
    gape: between(edit rng, 0.2, 0.3),
    wall: max(0.028, cell),
    skull_rods,
    jaw_rods: teeth(edit rng, root_z: -0.15, length: 0.15, inset: 0.03),
    loose_rods: neck(edit rng) + ribs(edit rng),
  }
}

fn rod(from: Point, to: Point, from_radius: F64, to_radius: F64) -> Rod {
  Rod { from, to, from_radius, to_radius }
}

// Half the width of the skull, which narrows toward the snout.
fn half_width(x: F64) -> F64 { 0.24 - 0.12 * x }

fn teeth(edit rng: Rng, root_z: F64, length: F64, inset: F64) -> List<Rod> {
  count = rng.between(7, 9)
  List.filled_by(count, i => {
    along = F64(i) / F64(count - 1)
    x = 0.82 - 0.9 * along
    root = vec3(x, half_width(x) - inset, root_z)
    tip = root + vec3(-0.03, 0.0, length * between(edit rng, 0.85, 1.25) * (1 - 0.3 * along))
    rod(root, tip, 0.042, 0.01)
  })
}

// Vertebrae that have drifted a little apart, each with a spine and two wings.
fn neck(edit rng: Rng) -> List<Rod> {
  var rods = List<Rod>()
  for center in [vec3(-1.13, 0.0, 0.26), vec3(-1.36, 0.0, 0.08), vec3(-1.47, 0.0, -0.22)] {
    at = center + vec3(0.0, between(edit rng, -0.1, 0.1), 0.0)
    up = (center - vec3(-0.95, 0.0, -0.3)).normalize_or_zero()
    along = vec3(up.z, 0.0, -up.x).scale(0.025)
    wing = vec3(0.0, 0.2, 0.0)
    rods.push(rod(at - along, at + along, 0.078, 0.078))
    for tip in [up.scale(0.24), wing + up.scale(0.06), up.scale(0.06) - wing] {
      rods.push(rod(at, at + tip, 0.048, 0.022))
    }
  }

  rods
}

fn ribs(edit rng: Rng) -> List<Rod> {
  var rods = List<Rod>()
  for side in [-1.0, 1.0] {
    var at = vec3(between(edit rng, -1.25, -1.0), side * 0.52, between(edit rng, -0.3, -0.2))
    var angle = between(edit rng, -0.9, -0.6)
    for i in 0..8 {
      next = at + vec3(angle.cos(), 0.0, angle.sin()).scale(0.1)
      rods.push(rod(at, next, 0.042 - 0.003 * F64(i), 0.039 - 0.003 * F64(i)))
      at = next
      angle += 0.14
    }
  }

  rods
}

pub fn Skeleton.distance(self, point: Point) -> F64 {
  mirrored = vec3(point.x, point.y.abs(), point.z)
  from_hinge = mirrored - hinge
  closed = vec2(from_hinge.x, from_hinge.z).rotate(vec2(@gape.cos(), @gape.sin()))
  in_jaw = hinge + vec3(closed.x, from_hinge.y, closed.y)
  skull = min(@skull_distance(mirrored), nearest(@skull_rods, mirrored))
  jaw = min(@jaw_distance(in_jaw), nearest(@jaw_rods, in_jaw))
  min(min(skull, jaw), nearest(@loose_rods, point))
}

// The skull is a hollow arch, open below, with windows cut through its sides.
fn Skeleton.skull_distance(self, point: Point) -> F64 {
  x = point.x.clamp(-0.62, 0.76)
  height = @height * (0.76 + 0.24 * ((x + 0.45) * 2.4).cos())
  radii = vec3(0.22, half_width(x), height)
  scaled = vec3(point.x - x, point.y, point.z).over(radii)

  // Cubes make the arch squarer than an ellipse. Dividing by the slope turns it into a distance.
  squares = scaled.times(scaled)
  size = max(squares.dot(scaled.abs()).cbrt(), 1e-6)
  slope = max(squares.over(radii).length() / (size * size), 1e-6)
  var distance = max(((size - 1) / slope).abs() - @wall, -point.z)

  nostril = (0.74, 0.3, 0.11, 0.09)
  sinus = (0.19, 0.34, 0.23, 0.18)
  eye = (-0.26, 0.56, 0.115, 0.24)
  temple = (-0.58, 0.44, 0.085, 0.29)
  for (center_x, center_z, radius_x, radius_z) in [nostril, sinus, eye, temple] {
    window = vec2((point.x - center_x) / radius_x, (point.z / @height - center_z) / radius_z)
    distance = max(distance, (1 - window.length()) * min(radius_x, radius_z * @height))
  }

  distance
}

// The jaw is a blade on each side, deepest near the hinge. The two meet at the chin.
fn Skeleton.jaw_distance(self, point: Point) -> F64 {
  x = point.x.clamp(-0.74, 0.84)
  depth = 0.075 + 0.13 * (-((x + 0.35) / 0.42).powi(2)).exp()
  side = half_width(x) - 0.03
  y = if point.x > 0.82 { min(point.y, side) } else { side }
  on_blade = vec3(x, y, point.z.clamp(-0.08 - depth, -0.14))
  window = vec2((point.x + 0.36) / 2.6, point.z + 0.22).length() - 0.042
  max((point - on_blade).length() - @wall * 1.3, -window)
}

fn nearest(rods: [Rod], point: Point) -> F64 {
  var distance = F64.infinity()
  for each in rods {
    axis = each.to - each.from
    along = ((point - each.from).dot(axis) / axis.length_squared()).clamp(0, 1)
    radius = each.from_radius + (each.to_radius - each.from_radius) * along
    distance = min(distance, (point - each.from - axis.scale(along)).length() - radius)
  }

  distance
}

// Casts rays through translucent stone, and lights the bone that they hit.
import parallel
import shading { Rgb, rgb, srgb }
import vectors { vec2, vec3 }
import ./camera { Camera, Pixel, Ray, Vector }
import ./picture { Color, Picture }
import ./survey { Survey }
import ./volume { Volume, cell_of, surface_level }

// The percentage of light that's stopped by stone as thick as the block's middle side.
pub type Opacity = Int where 0 <= it <= 99, "has to be from 0 to 99"

// The largest fragment is the color of bone, and the rest are tinted to tell them apart.
const ivory: u32 = 0xfff0d2

const tints: List<u32> = [
  0xf2bf72, 0x93d3c8, 0xf0a090, 0xa9c1f2, 0xc2dc8c, 0xd9aee6, 0xf5e27d, 0xf2abc9,
]

pub fn color_of(fragment: Int) -> u32 {
  if fragment == 1 { ivory } else { tints[(fragment - 2) % tints.size] }
}

const soft_stone = srgb(0x54504e)
const dense_stone = srgb(0xd2ab7c)
const edge_color = srgb(0xb59b78)

// In cells. A fine step can't jump over a lone cell of bone, and a coarse one is only taken where
// there's none nearby.
const fine_step = 0.25
const coarse_step = 1.0

// `fragments` has the number of the fragment that shows at each pixel, or 0.
pub data View { picture: Picture, fragments: List<Int> }

data Scene {
  survey: read Survey,
  volume: Volume,
  camera: Camera,
  light: Vector,    // toward the lamp, in real units
  absorption: F64,  // for each cell that a ray travels through average stone
  skin: F64,        // what the block's surface absorbs
}

data Sample { color: Rgb, fragment: Int = 0 }

pub fn render(survey: Survey, readings: [F64], camera: Camera, opacity: Opacity) -> View {
  size = camera.corner.times(camera.cell_size)
  middle_side = [size.x, size.y, size.z].sorted_by(side => side)[1]
  step_length = camera.in_cells(camera.forward).times(camera.cell_size).length()
  optical_depth = -(1 - F64(opacity) / 100).ln()
  scene = Scene {
    survey,
    volume: Volume(survey, readings),
    camera,
    light: (
      camera.right.scale(-0.5) + camera.down.scale(-0.65) - camera.forward.scale(0.75)
    ).normalize_or_zero(),
    absorption: 0.8 * optical_depth * step_length / middle_side,
    skin: 0.2 * optical_depth,
  }

  samples = parallel.filled_by(camera.width * camera.height, i => {
    scene.pixel(vec2(F64(i % camera.width), F64(i / camera.width)))
  })

  pixels = samples.map(sample => to_bytes(sample.color))
  View {
    picture: Picture { width: camera.width, height: camera.height, pixels },
    fragments: samples.map(sample => sample.fragment),
  }
}

fn to_bytes(color: Rgb) -> Color {
  shown = color.to_srgb()
  [to_byte(shown.r), to_byte(shown.g), to_byte(shown.b)]
}

fn to_byte(level: F32) -> u8 { u8((F64(level) * 255).round().to_int_clamped(0, 255)) }

// Averages four rays, to smooth the outlines.
fn Scene.pixel(self, corner: Pixel) -> Sample {
  var total = Sample { color: shading.black }
  for (x, y) in [(0.375, 0.125), (0.875, 0.375), (0.125, 0.625), (0.625, 0.875)] {
    sample = @sample(corner + vec2(x, y))
    total = Sample {
      color: total.color + sample.color * 0.25,
      fragment: max(total.fragment, sample.fragment),
    }
  }

  total
}

fn Scene.sample(self, pixel: Pixel) -> Sample {
  backdrop = srgb(0x232a33).mix(srgb(0x0e1014), F32(pixel.y / F64(@camera.height)))
  ray = @camera.ray_through(pixel) else return Sample { color: backdrop }
  passage = @pass_through_stone(ray)
  var behind = Sample { color: backdrop.mix(edge_color, 0.2 * @edge_share(ray.at(ray.length))) }
  if passage.hit is some(point) {
    fragment = volume.fragment_near(@survey, point)
    behind = Sample { color: srgb(color_of(fragment)).times(@light_on_bone(point)), fragment }
  }

  // Each face catches the lamp differently, which makes the stone look like a solid block.
  face_light = F32(0.4 + 0.6 * max(ray.normal.dot(@light), 0))
  color = passage.glow * face_light + behind.color * passage.transmitted
  Sample { ..behind, color: color.mix(edge_color, 0.7 * @edge_share(ray.start)) }
}

// `glow` is the light from the stone itself, and `transmitted` the share that gets through it.
data Passage { glow: Rgb, transmitted: F32, hit: Vector? }

fn Scene.pass_through_stone(self, ray: Ray) -> Passage {
  var passage = Passage { glow: shading.black, transmitted: 1, hit: none }

  // A point that's exactly on a face may count as outside, which would skip the first cell.
  var distance = min(0.001, ray.length / 2), last_distance = 0.0

  // The first cell counts for more, so that the grain of the surface shows.
  passage.add_stone(@volume.at(cell_of(ray.at(distance))).stone, @skin)
  while distance < ray.length {
    point = ray.at(distance)
    voxel = @volume.at(cell_of(point))
    is_near_bone = voxel.blurred > 0
    if is_near_bone and @volume.bone_level(point) >= surface_level {
      return Passage { ..passage, hit: @surface_between(ray.at(last_distance), point) }
    }

    step = if is_near_bone { fine_step } else { coarse_step }
    passage.add_stone(voxel.stone, @absorption * min(step, ray.length - distance))
    last_distance = distance
    distance += step
  }

  passage
}

// `depth` is how much average stone would absorb over this stretch.
fn Passage.add_stone(edit self, stone: u8, depth: F64) {
  if stone == 0 { return }
  density = F32(stone) / 255
  absorbed = F32(depth) * (0.4 + 1.2 * density)
  stopped = @transmitted * absorbed / (1 + absorbed)
  @glow = @glow + soft_stone.mix(dense_stone, density * density) * stopped
  @transmitted -= stopped
}

// Returns a point that's just inside the bone.
fn Scene.surface_between(self, outside: Vector, inside: Vector) -> Vector {
  var near = outside, far = inside
  for _ in 0..6 {
    middle = near.mix(far, 0.5)
    if @volume.bone_level(middle) >= surface_level { far = middle } else { near = middle }
  }

  far
}

// A warm lamp that casts shadows, and a cool light from the viewer that doesn't reach into hollows.
fn Scene.light_on_bone(self, point: Vector) -> Rgb {
  normal = @volume.outward(point).over(@camera.cell_size).normalize() else -@camera.forward
  outward = @camera.in_cells(normal)
  lamp = max(normal.dot(@light), 0) * @share_lit(point + outward)
  halfway = (@light - @camera.forward).normalize_or_zero()
  shine = lamp * max(normal.dot(halfway), 0).powi(24)
  crowding = [2.0, 3.5, 6.0].sum(distance => @volume.nearby_bone(point + outward.scale(distance)))
  fill = (0.3 + 0.7 * max(-normal.dot(@camera.forward), 0)) / (1 + 1.5 * crowding)
  rgb(1.0, 0.95, 0.86) * F32(0.95 * lamp + 0.25 * shine) + rgb(0.8, 0.88, 1.0) * F32(0.22 * fill)
}

// Only bone casts a shadow. It's the blurred bone, which gives the shadow a soft edge.
fn Scene.share_lit(self, from: Vector) -> F64 {
  toward_lamp = @camera.in_cells(@light)
  var point = from + toward_lamp, lit = 1.0
  while @survey.grid.has(cell_of(point)) and lit > 0.02 {
    if @volume.at(cell_of(point)).blurred > 0 {
      lit *= min(1.15 - 1.15 * @volume.nearby_bone(point), 1)
    }

    point = point + toward_lamp
  }

  lit
}

// Returns 1 for a point on an edge of the block, falling to 0 a little over a pixel away.
fn Scene.edge_share(self, on_face: Vector) -> F32 {
  to_faces = on_face.min(@camera.corner - on_face).times(@camera.cell_size).scale(@camera.zoom)
  (a, b, c) = (to_faces.x, to_faces.y, to_faces.z)
  second_nearest = max(min(a, b), min(max(a, b), c))
  F32((1.4 - second_nearest).clamp(0, 1))
}

// How large each map is on a sheet, and how its spots fall on the sheet's pixels.
import ./depth { DepthMap }
import ./scale { Scale }

// In pixels. A map that's alone on its sheet gets twice this.
const longest_side = 440.0

// In pixels. A browser can drop a spot that's much smaller, even one of a whole pixel.
const smallest_spot = 2.0

// A map as it's drawn. `zoom` is in pixels for each unit of length.
pub data Frame { map: read DepthMap, zoom: F64, across: Edge, down: Edge }

// A map is drawn in tiles. Along each edge, a tile is a spot, or else a pixel, which stands for
// every spot that it overlaps.
pub data Edge {
  real_length: F64,  // in millimeters or cells
  pixels: F64,       // the length of all the tiles
  spot_size: F64,    // in pixels
  is_by_pixel: Bool,
  tiles: List<(Int, Int)>,  // Each shows the spots from the first of its pair up to the second.
}

// All the maps get the same zoom.
pub fn frames_for(maps: [DepthMap], scale: Scale) -> List<Frame> {
  var longest = 0.0
  for map in maps {
    cell = map.face.cell_size(scale)
    longest = max(longest, max(F64(map.width) * cell.across, F64(map.height) * cell.down))
  }

  zoom = longest_side * (if maps.size == 1 { 2.0 } else { 1.0 }) / longest
  var frames = List<Frame>()
  for map in maps {
    cell = map.face.cell_size(scale)
    (across, down) = (Edge(map.width, cell.across, zoom), Edge(map.height, cell.down, zoom))
    frames.push(Frame { map, zoom, across, down })
  }

  frames
}

fn Edge.new(spots: Int, spot_length: F64, zoom: F64) -> Edge {
  (real_length, spot_size) = (F64(spots) * spot_length, spot_length * zoom)
  if spot_size >= smallest_spot {
    tiles = List.filled_by(spots, spot => (spot, spot + 1))
    return Edge { real_length, pixels: real_length * zoom, spot_size, is_by_pixel: false, tiles }
  }

  // The allowance is for floating-point error, which could add a pixel that has no spot.
  pixels = (real_length * zoom * (1 - 1e-14)).ceil().to_int() else panic("a map fits on its sheet")
  tiles = List.filled_by(pixels, pixel => {
    (from, to) = ((F64(pixel) / spot_size).floor(), (F64(pixel + 1) / spot_size).ceil())
    (from.to_int_clamped(0, spots), to.to_int_clamped(0, spots))
  })

  Edge { real_length, pixels: F64(pixels), spot_size, is_by_pixel: true, tiles }
}

pub fn Edge.tile_size(self) -> F64 {
  if @is_by_pixel { 1 } else { @spot_size }
}

pub fn Edge.middle_of(self, spot: Int) -> F64 { (F64(spot) + 0.5) * @spot_size }

// If anything is drawn by the pixel, the sheet's pixels have to line up with the screen's. A
// browser also stretches a sheet whose size isn't whole.
pub fn aligned(frames: [Frame], pixels: F64) -> F64 {
  is_by_pixel = frames.any(frame => frame.across.is_by_pixel or frame.down.is_by_pixel)
  if is_by_pixel { pixels.ceil() } else { pixels }
}

// Draws depth maps on one sheet, all to the same scale and with the same colors.
import markup
import ./depth { Cover, DepthMap }
import ./margin { Zone }
import ./scale { Scale, number_text, rounded_down }
import ./svg { Footnote, faint_ink, ink, label, px }

// From the thinnest rock to the thickest. They get steadily darker, so they also work in gray.
const band_colors: List<Text> = [
  "#fff59b", "#fdd44f", "#fbae35", "#f68a34", "#ea6640", "#d64853",
  "#b8346b", "#962c7e", "#722783", "#4f257b", "#2f2261", "#15183a",
]

const no_bone_color = "#d9d2c5"
const border = 56.0
const heading_height = 140.0
const caption_height = 100.0
const longest_side = 440.0
const longest_legend = 792.0   // This leaves out the words after its last number.
const narrowest_panel = 290.0  // This leaves room for the caption.

// In pixels. A browser can drop a spot that's much smaller, even one of a whole pixel.
const smallest_spot = 2.0

data Style {
  scale: Scale,
  zoom: F64,           // pixels for each unit of length
  band: F64,           // the thickness that one color spans
  skipped_bands: F64,  // how many whole bands of rock cover all the bone
  has_small_spots: Bool,
}

// `color` follows the legend's last number, and `room` is how many pixels it needs.
data Wording { title: Text, color: Text, room: F64, blank: Text, ring: Text }

// A sheet of one fragment mustn't pass for a map of the whole block, or hide that chipping may meet
// another fragment first.
fn wording_for(zone: Zone) -> Wording {
  whole = whole_block_wording(zone)
  fragment = zone.focus?.fragment else return whole
  title = if zone.margin > 0 {
    margin = zone.scale.exact_length_text(zone.margin)
    "Safe depth for fragment {fragment}, with a margin of {margin} from every fragment"
  } else {
    "How deep to chip for fragment {fragment}, stopping at any fragment in the way"
  }

  Wording { ..whole, title, blank: "not over fragment {fragment}" }
}

// A sheet with a margin mustn't pass for a map of the bone itself.
fn whole_block_wording(zone: Zone) -> Wording {
  if zone.margin > 0 {
    Wording {
      title: "Safe depth, with a margin of {zone.scale.exact_length_text(zone.margin)} from the bone",
      color: "{zone.scale.unit()} or more of safe depth",
      room: 164,
      blank: "safe right through",
      ring: "Least safe depth at the ring",
    }
  } else {
    Wording {
      title: "Thickness of the rock over the bone",
      color: "{zone.scale.unit()} or more",
      room: 88,
      blank: "no fragment below",
      ring: "Thinnest at the ring",
    }
  }
}

fn real_size(map: DepthMap, scale: Scale) -> (F64, F64) {
  cell = map.face.cell_size(scale)
  (F64(map.width) * cell.across, F64(map.height) * cell.down)
}

// Thin rock is what matters, so the colors are spent on that, and the thickest fifth of the spots
// may share the last one.
fn style_for(maps: [DepthMap], scale: Scale) -> Style {
  var longest = 0.0, thicknesses = List<F64>()
  for map in maps {
    (width, height) = real_size(map, scale)
    longest = max(longest, max(width, height))
    thicknesses.append(
      map.covers.filter_map(spot => spot.map(cover => map.unrounded_thickness(cover, scale)))
    )
  }

  zoom = longest_side * (if maps.size == 1 { 2.0 } else { 1.0 }) / longest
  finest = min(scale.across, scale.down)
  has_small_spots = maps.any(map => {
    cell = map.face.cell_size(scale)
    min(cell.across, cell.down) * zoom < smallest_spot
  })

  bare = Style { scale, zoom, band: finest, skipped_bands: 0, has_small_spots }
  thicknesses.sort_by(thickness => thickness)
  thinnest = thicknesses.first() else return bare
  span = thicknesses[thicknesses.size * 4 / 5] - thinnest
  band = svg.round_step(max(span / F64(band_colors.size - 1), finest))
  Style { ..bare, band, skipped_bands: (thinnest / band).floor() }
}

// Small spots are drawn by the pixel, so the sheet's pixels have to line up with the screen's. A
// browser also stretches a sheet whose size isn't whole.
fn Style.aligned(self, pixels: F64) -> F64 {
  if @has_small_spots { pixels.ceil() } else { pixels }
}

// Rounds down, so that a color never promises more rock than there is.
fn Style.band_of(self, map: DepthMap, cover: Cover) -> Int {
  bands = (map.unrounded_thickness(cover, @scale) / @band).floor() - @skipped_bands
  bands.to_int_clamped(0, band_colors.size - 1)
}

fn Style.start_of(self, band: Int) -> F64 { rounded_down((@skipped_bands + F64(band)) * @band) }

// Opposite faces come in pairs, and each pair makes a column.
pub fn draw(maps: [DepthMap], zone: Zone, footnote: Footnote) -> Text {
  require not maps.is_empty()

  scale = zone.scale
  style = style_for(maps, scale)
  wording = wording_for(zone)
  var parts: List<Html> = [label(border, 44, wording.title, size: 24), legend(maps, style, wording)]
  tallest = maps.map(map => real_size(map, scale).1).max() else panic("there's a map")
  row_height = tallest * style.zoom + caption_height
  var left = border
  for pair in maps.chunks(2) {
    for row, map in pair {
      parts.push(panel(map, zone, style, left, heading_height + F64(row) * row_height))
    }

    left += max(real_size(pair[0], scale).0 * style.zoom, narrowest_panel) + border
  }

  bottom = heading_height + F64(min(maps.size, 2)) * row_height
  parts.push(svg.footnote(border, bottom - 20, footnote))
  width = style.aligned(max(left, longest_legend + wording.room))
  svg.document(width, style.aligned(bottom + svg.footnote_height(footnote)), wording.title, parts)
}

fn legend(maps: [DepthMap], style: Style, wording: Wording) -> Html {
  bands = maps.flat_map(
    map => map.covers.filter_map(spot => spot.map(cover => style.band_of(map, cover)))
  )
  thickest =
    bands.max() else return label(border, 80, "No fragment was kept, so there's nothing to map.")
  swatch = 46.0
  var parts = List<Html>()
  for band in 0..=thickest {
    x = border + F64(band) * swatch
    parts.push(svg.rectangle(x, 64, swatch, 18, band_colors[band]))
    parts.push(label(x, 98, number_text(style.start_of(band)), size: 12, anchor: :middle))
  }

  end = border + F64(thickest + 1) * swatch - 16
  parts.push(label(end, 98, wording.color, size: 12))
  parts.push(svg.rectangle(end + wording.room, 64, 26, 18, no_bone_color))
  parts.push(label(end + wording.room + 34, 78, wording.blank))
  Html.join(parts)
}

// How a map is drawn along one of its edges. Each tile shows the spots from the first of its pair
// up to the second. `size` is a tile's, and `length` is that of them all, in pixels.
data Tiling { size: F64, length: F64, tiles: List<(Int, Int)> }

// A tile is a spot, or else a pixel, which stands for every spot that it overlaps.
fn Tiling.new(spots: Int, spot_length: F64, zoom: F64) -> Tiling {
  (size, length) = (spot_length * zoom, F64(spots) * spot_length * zoom)
  if size >= smallest_spot {
    return Tiling { size, length, tiles: List.filled_by(spots, spot => (spot, spot + 1)) }
  }

  // The allowance is for floating-point error, which could add a pixel that has no spot.
  pixels = (length * (1 - 1e-14)).ceil().to_int() else panic("a map fits on its sheet")
  tiles = List.filled_by(pixels, pixel => {
    (from, to) = ((F64(pixel) / size).floor(), (F64(pixel + 1) / size).ceil())
    (from.to_int_clamped(0, spots), to.to_int_clamped(0, spots))
  })

  Tiling { size: 1, length: F64(pixels), tiles }
}

fn panel(map: DepthMap, zone: Zone, style: Style, left: F64, top: F64) -> Html {
  (width, height) = real_size(map, style.scale)
  cell = map.face.cell_size(style.scale)
  (cell_width, cell_height) = (cell.across * style.zoom, cell.down * style.zoom)
  (columns, rows) =
    (Tiling(map.width, cell.across, style.zoom), Tiling(map.height, cell.down, style.zoom))
  var parts: List<Html> = [
    label(0, -10, "{map.face.name.upper_ascii()}", size: 15),
    label(
      76,
      -10,
      "{map.face.above.name} edge up, {map.face.beside.name} edge on the left",
      size: 12,
      color: faint_ink,
    ),
    svg.rectangle(0, 0, columns.length, rows.length, no_bone_color),
    """
      <g transform="scale({columns.size} {rows.size})" shape-rendering="crispEdges">{bands(map, style, columns, rows)}</g>

      """,
    rulers(width, height, rows.length, style),
  ]

  if map.thinnest() is some(spot) {
    (x, y) = ((F64(spot.across) + 0.5) * cell_width, (F64(spot.down) + 0.5) * cell_height)
    for (color, stroke) in [("white", 4.5), (ink, 2.0)] {
      parts.push(
        "<circle cx='{px(x)}' cy='{px(y)}' r='7' fill='none' stroke='{color}' stroke-width='{stroke}'/>"
      )
    }

    thickness = style.scale.length_text(map.thickness(spot.cover, style.scale))
    fragment = zone.nearest_fragment(spot.cover.end)
    caption = "{wording_for(zone).ring}: {thickness}, over fragment {fragment}"
    parts.push(label(0, rows.length + 40, caption))
  }

  """
    <g id="{map.face.name}" transform="translate({px(style.aligned(left))} {px(style.aligned(top))})">{Html.join(parts)}</g>

    """
}

// Makes one path for each color, of the runs of tiles that have it. A tile has the color of the
// thinnest rock among its spots.
fn bands(map: DepthMap, style: Style, columns: Tiling, rows: Tiling) -> Html {
  var paths = List.filled<Text>(band_colors.size, "")
  spots = map.covers.map(spot => spot.map(cover => style.band_of(map, cover)))
  for y, (top, bottom) in rows.tiles {
    lines = spots[top * map.width..bottom * map.width].chunks(map.width).list()
    row = columns.tiles.map(((left, right)) => {
      lines.filter_map(line => line[left..right].filter_map(band => band).min()).min()
    })

    var x = 0
    for run in row.chunks_by(band => band) {
      if run[0] is some(band) { paths[band].add("M{x} {y}h{run.size}v1h-{run.size}z") }
      x += run.size
    }
  }

  var parts = List<Html>()
  for band, path in paths {
    if not path.is_empty() {
      parts.push("<path fill='{band_colors[band]}' d='{path}'/>\n")
    }
  }

  Html.join(parts)
}

// Marks distances from the map's left and upper edges. `bottom` is its lower edge, in pixels.
fn rulers(width: F64, height: F64, bottom: F64, style: Style) -> Html {
  step = svg.round_step(45 / style.zoom)
  var parts = List<Html>(), mark = 0
  while F64(mark) * step <= max(width, height) {
    distance = F64(mark) * step
    at = distance * style.zoom
    if distance <= width {
      parts.push(svg.line(at, bottom, at, bottom + 5, faint_ink))
      parts.push(label(at, bottom + 18, number_text(distance), 11, faint_ink, :middle))
    }

    if distance <= height {
      parts.push(svg.line(-5, at, 0, at, faint_ink))
      parts.push(label(-8, at + 4, number_text(distance), 11, faint_ink, :end))
    }

    mark += 1
  }

  Html.join(parts)
}

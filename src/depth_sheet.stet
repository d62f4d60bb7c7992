// Draws depth maps on one sheet, all to the same scale and with the same colors.
import markup
import ./depth { Cover, DepthMap }
import ./frames { Frame, aligned, frames_for }
import ./margin { Zone }
import ./scale { Scale, number_text, rounded_down }
import ./svg { Footnote, faint_ink, ink, label, px }

// From the thinnest rock to the thickest. They get steadily darker, so they also work in gray.
const band_colors: List<Text> = [
  "#fff59b", "#fdd44f", "#fbae35", "#f68a34", "#ea6640", "#d64853",
  "#b8346b", "#962c7e", "#722783", "#4f257b", "#2f2261", "#15183a",
]

// This is for a blank spot, and for one that --fragment leaves out, where there may be bone.
const no_depth_color = "#d9d2c5"

const border = 56.0
const heading_height = 140.0
const caption_height = 100.0
const longest_legend = 792.0   // This leaves out the words after its last number.
const narrowest_panel = 290.0  // This leaves room for the caption.

data Wording {
  title: Text,
  unit: Text,       // what follows the legend's last number
  unit_width: F64,  // how many pixels that needs
  no_depth: Text,   // what a spot with no depth means
  ring: Text,
}

// A sheet of one fragment mustn't pass for a map of the whole block, or hide that chipping may meet
// another fragment first.
fn wording_for(zone: Zone) -> Wording {
  whole = whole_block_wording(zone)
  fragment = zone.focus?.fragment else return whole
  title = if zone.margin > 0 {
    margin = zone.scale.exact_length_text(zone.margin)
    "Safe depth for fragment {fragment}, with a margin of {margin} from every fragment"
  } else {
    "How deep to chip for fragment {fragment}, stopping at any fragment in the way"
  }

  Wording { ..whole, title, no_depth: "not over fragment {fragment}" }
}

// A sheet with a margin mustn't pass for a map of the bone itself.
fn whole_block_wording(zone: Zone) -> Wording {
  if zone.margin > 0 {
    Wording {
      title: "Safe depth, with a margin of {zone.scale.exact_length_text(zone.margin)} from the bone",
      unit: "{zone.scale.unit()} or more of safe depth",
      unit_width: 164,
      no_depth: "safe right through",
      ring: "Least safe depth at the ring",
    }
  } else {
    Wording {
      title: "Thickness of the rock over the bone",
      unit: "{zone.scale.unit()} or more",
      unit_width: 88,
      no_depth: "no fragment below",
      ring: "Thinnest at the ring",
    }
  }
}

// Which thicknesses the colors stand for.
data Shading {
  scale: Scale,
  band: F64,           // the thickness that one color spans
  skipped_bands: F64,  // how many whole bands of rock cover all the bone
}

// Thin rock is what matters, so the colors are spent on that, and the thickest fifth of the spots
// may share the last one.
fn shading_for(maps: [DepthMap], scale: Scale) -> Shading {
  var thicknesses = maps.flat_map(
    map => map.covers.filter_map(spot => spot.map(cover => map.unrounded_thickness(cover, scale)))
  )

  finest = min(scale.across, scale.down)
  thicknesses.sort_by(thickness => thickness)
  thinnest = thicknesses.first() else return Shading { scale, band: finest, skipped_bands: 0 }
  span = thicknesses[thicknesses.size * 4 / 5] - thinnest
  band = svg.round_step(max(span / F64(band_colors.size - 1), finest))
  Shading { scale, band, skipped_bands: (thinnest / band).floor() }
}

// Rounds down, so that a color never promises more rock than there is.
fn Shading.band_of(self, map: DepthMap, cover: Cover) -> Int {
  bands = (map.unrounded_thickness(cover, @scale) / @band).floor() - @skipped_bands
  bands.to_int_clamped(0, band_colors.size - 1)
}

fn Shading.start_of(self, band: Int) -> F64 { rounded_down((@skipped_bands + F64(band)) * @band) }

// Opposite faces come in pairs, and each pair makes a column.
pub fn draw(maps: [DepthMap], zone: Zone, footnote: Footnote) -> Text {
  require not maps.is_empty()

  (frames, shading) = (frames_for(maps, zone.scale), shading_for(maps, zone.scale))
  wording = wording_for(zone)
  var parts: List<Html> = [
    label(border, 44, wording.title, size: 24),
    legend(maps, shading, wording),
  ]
  tallest =
    frames.map(frame => frame.down.real_length * frame.zoom).max() else panic("there's a map")
  row_height = tallest + caption_height
  var left = border
  for pair in frames.chunks(2) {
    for row, frame in pair {
      corner = (aligned(frames, left), aligned(frames, heading_height + F64(row) * row_height))
      parts.push(panel(frame, corner, zone, shading, wording))
    }

    left += max(pair[0].across.real_length * pair[0].zoom, narrowest_panel) + border
  }

  bottom = heading_height + F64(min(maps.size, 2)) * row_height
  parts.push(svg.footnote(border, bottom - 20, footnote))
  width = aligned(frames, max(left, longest_legend + wording.unit_width))
  svg.document(width, aligned(frames, bottom + svg.footnote_height(footnote)), wording.title, parts)
}

fn legend(maps: [DepthMap], shading: Shading, wording: Wording) -> Html {
  bands = maps.flat_map(
    map => map.covers.filter_map(spot => spot.map(cover => shading.band_of(map, cover)))
  )
  thickest =
    bands.max() else return label(border, 80, "No fragment was kept, so there's nothing to map.")
  swatch = 46.0
  var parts = List<Html>()
  for band in 0..=thickest {
    x = border + F64(band) * swatch
    parts.push(svg.rectangle(x, 64, swatch, 18, band_colors[band]))
    parts.push(label(x, 98, number_text(shading.start_of(band)), size: 12, anchor: :middle))
  }

  end = border + F64(thickest + 1) * swatch - 16
  parts.push(label(end, 98, wording.unit, size: 12))
  parts.push(svg.rectangle(end + wording.unit_width, 64, 26, 18, no_depth_color))
  parts.push(label(end + wording.unit_width + 34, 78, wording.no_depth))
  Html.join(parts)
}

fn panel(frame: Frame, corner: (F64, F64), zone: Zone, shading: Shading, wording: Wording) -> Html {
  Frame { map, across, down, .. } = frame
  var parts: List<Html> = [
    label(0, -10, "{map.face.name.upper_ascii()}", size: 15),
    label(
      76,
      -10,
      "{map.face.above.name} edge up, {map.face.beside.name} edge on the left",
      size: 12,
      color: faint_ink,
    ),
    svg.rectangle(0, 0, across.pixels, down.pixels, no_depth_color),
    """
      <g transform="scale({across.tile_size()} {down.tile_size()})" shape-rendering="crispEdges">{bands(frame, shading)}</g>

      """,
    rulers(frame),
  ]

  if map.thinnest() is some(spot) {
    (x, y) = (across.middle_of(spot.across), down.middle_of(spot.down))
    for (color, stroke) in [("white", 4.5), (ink, 2.0)] {
      parts.push(
        "<circle cx='{px(x)}' cy='{px(y)}' r='7' fill='none' stroke='{color}' stroke-width='{stroke}'/>"
      )
    }

    thickness = zone.scale.length_text(map.thickness(spot.cover, zone.scale))
    fragment = zone.nearest_fragment(spot.cover.end)
    parts.push(label(0, down.pixels + 40, "{wording.ring}: {thickness}, over fragment {fragment}"))
  }

  """
    <g id="{map.face.name}" transform="translate({px(corner.0)} {px(corner.1)})">{Html.join(parts)}</g>

    """
}

// Makes one path for each color, of the runs of tiles that have it. A tile has the color of the
// thinnest rock among its spots.
fn bands(frame: Frame, shading: Shading) -> Html {
  map = frame.map
  var paths = List.filled<Text>(band_colors.size, "")
  spots = map.covers.map(spot => spot.map(cover => shading.band_of(map, cover)))
  for y, (top, bottom) in frame.down.tiles {
    lines = spots[top * map.width..bottom * map.width].chunks(map.width).list()
    row = frame.across.tiles.map(((left, right)) => {
      lines.filter_map(line => line[left..right].filter_map(band => band).min()).min()
    })

    var x = 0
    for run in row.chunks_by(band => band) {
      if run[0] is some(band) { paths[band].add("M{x} {y}h{run.size}v1h-{run.size}z") }
      x += run.size
    }
  }

  var parts = List<Html>()
  for band, path in paths {
    if not path.is_empty() {
      parts.push("<path fill='{band_colors[band]}' d='{path}'/>\n")
    }
  }

  Html.join(parts)
}

// Marks distances from the map's left and upper edges.
fn rulers(frame: Frame) -> Html {
  (width, height, bottom) = (frame.across.real_length, frame.down.real_length, frame.down.pixels)
  step = svg.round_step(45 / frame.zoom)
  var parts = List<Html>(), mark = 0
  while F64(mark) * step <= max(width, height) {
    distance = F64(mark) * step
    at = distance * frame.zoom
    if distance <= width {
      parts.push(svg.line(at, bottom, at, bottom + 5, faint_ink))
      parts.push(label(at, bottom + 18, number_text(distance), 11, faint_ink, :middle))
    }

    if distance <= height {
      parts.push(svg.line(-5, at, 0, at, faint_ink))
      parts.push(label(-8, at + 4, number_text(distance), 11, faint_ink, :end))
    }

    mark += 1
  }

  Html.join(parts)
}

// Draws a view with its fragments numbered, its faces named, and a list of volumes beside it.
import codec
import markup
import vectors { vec2, vec3 }
import ./camera { Camera, Pixel, Vector }
import ./depth { Face }
import ./render { View }
import ./scale { Scale }
import ./survey { Fragment, Survey }
import ./svg { Footnote, faint_ink, ink, label, px }

const most_listed = 20
const list_width = 440.0
const row_height = 26.0
const badge_radius = 9
const light_ink = "#e6d9c3"

pub fn draw(view: View, seen_by: Camera, survey: Survey, scale: Scale, footnote: Footnote) -> Text {
  (width, height) = (F64(seen_by.width), F64(seen_by.height))
  address = Url.picture("data:image/png;base64,{codec.base64(view.picture.png())}")
  var parts: List<Html> = ["<image width='{px(width)}' height='{px(height)}' href='{address}'/>\n"]
  for face in Face.all { parts.push(face_name(face, seen_by)) }
  parts.push(scale_bar(seen_by, scale))

  title = "Fossil inside the rock"
  left = width + 28
  parts.push(label(left, 44, title, size: 24))
  fragments = survey.kept_fragments()
  var y = 82.0
  for fragment in fragments.first_items(most_listed) {
    if visible_middle(view, fragment) is some(at)
        and not covers_more_of_others(view, fragment, at) {
      parts.push(badge(fragment, at))
    }

    parts.push(badge(fragment, vec2(left + 10, y - 5)))
    parts.push(label(left + 30, y, scale.volume_text(fragment.size), size: 14))
    y += row_height
  }

  if fragments.size > most_listed {
    parts.push(
      label(left, y, "and {fragments.size - most_listed} more, which `fossil survey` lists")
    )
    y += row_height
  }

  parts.push(svg.footnote(left, y + 10, footnote))
  svg.document(
    width + list_width,
    max(height, y + 20 + svg.footnote_height(footnote)),
    title,
    parts,
  )
}

fn badge(fragment: Fragment, at: Pixel) -> Html {
  color = "#{render.color_of(fragment.number).hex(6)}"
  number = label(at.x, at.y + 4, "{fragment.number}", size: 11, anchor: :middle)
  "<circle cx='{px(at.x)}' cy='{px(at.y)}' r='{badge_radius}' fill='{color}' stroke='{ink}'/>{number}"
}

// A badge there would seem to name another bone. It covers the pixels whose middles are within it.
fn covers_more_of_others(view: View, fragment: Fragment, at: Pixel) -> Bool {
  (width, height) = (view.picture.width, view.picture.height)
  (column, row) = (at.x.to_int_clamped(), at.y.to_int_clamped())
  var own = 0, others = 0
  for y in max(row - badge_radius, 0)..min(row + badge_radius, height) {
    for x in max(column - badge_radius, 0)..min(column + badge_radius, width) {
      shown = view.fragments[y * width + x]
      if shown == 0 or (vec2(F64(x) + 0.5, F64(y) + 0.5) - at).length() > F64(badge_radius) {
        continue
      }

      if shown == fragment.number { own += 1 } else { others += 1 }
    }
  }

  others > own
}

// Of the pixels that show a fragment, returns the one nearest to their middle.
fn visible_middle(view: View, fragment: Fragment) -> Pixel? {
  var pixels = List<Pixel>()
  for i, shown in view.fragments {
    if shown == fragment.number {
      pixels.push(vec2(F64(i % view.picture.width), F64(i / view.picture.width)))
    }
  }

  middle =
    vec2(pixels.sum(pixel => pixel.x), pixels.sum(pixel => pixel.y)).scale(1 / F64(pixels.size))
  pixels.min_by(pixel => (pixel - middle).length_squared())
}

table outward(face: Face) -> Vector {
  :top    => vec3(0.0, 0.0, -1.0)
  :bottom => vec3(0.0, 0.0, 1.0)
  :front  => vec3(0.0, 1.0, 0.0)
  :back   => vec3(0.0, -1.0, 0.0)
  :left   => vec3(-1.0, 0.0, 0.0)
  :right  => vec3(1.0, 0.0, 0.0)
}

// Names a face that's turned toward the viewer. The name goes by its outermost edge, where it's
// least likely to cover bone.
fn face_name(face: Face, seen_by: Camera) -> Html {
  normal = outward(face)
  if normal.dot(seen_by.forward) > -0.2 { return "" }
  half = seen_by.corner.scale(0.5)
  sides = Face.all.map(outward).filter(side => side.dot(normal) == 0)
  spots = sides.map(side => seen_by.project(half + (normal + side.scale(0.74)).times(half)))
  at = spots.max_by(spot => (spot - seen_by.project(half)).length()) else panic("a face has edges")
  label(at.x, at.y + 4, face.name.upper_ascii(), 12, light_ink, :middle)
}

fn scale_bar(seen_by: Camera, scale: Scale) -> Html {
  length = svg.round_step(F64(seen_by.width) / 16 / seen_by.zoom)
  y = F64(seen_by.height) - 14
  end = 16 + length * seen_by.zoom
  Html.join([
    svg.rectangle(16, y - 3, end - 16, 3, light_ink),
    label(end + 8, y + 2, scale.length_text(length), 12, light_ink),
  ])
}

// Reads a depth sheet as the preparator would, from nothing but its SVG. Places are in pixels.

// A color, and the thickness that's written under its left edge.
pub data Swatch { color: Text, thickness: F64 }

// A distance that's written on a ruler, and where its tick is.
pub data Mark { distance: F64, at: F64 }

pub data Panel {
  face: Text,
  corner: (F64, F64),
  bare_color: Text,
  size: (F64, F64),
  cell_size: (F64, F64),
  colors: Map<(Int, Int), Text>,  // by column and row
  rings: List<(F64, F64)>,
  marks_across: List<Mark>,
  marks_down: List<Mark>,
  captions: List<Text>,
}

// The color of the pixel that a place on the map is in, at the sheet's own size, or none if it's
// blank. A browser gives each pixel the color that's at its middle.
pub fn Panel.color_at(self, x: F64, y: F64) -> Text? {
  copy try @colors.get(
    (cell_under(x, @corner.0, @cell_size.0), cell_under(y, @corner.1, @cell_size.1))
  )
}

fn cell_under(place: F64, corner: F64, cell_size: F64) -> Int {
  middle = (corner + place).floor() + 0.5 - corner
  (middle / cell_size).floor().to_int() else panic("it's on the sheet")
}

// `notes` are the words above the panels, and `bare_color` is the last color that's shown there.
pub data Sheet { legend: List<Swatch>, notes: List<Text>, bare_color: Text, panels: List<Panel> }

pub fn read_sheet(svg: Str) -> Sheet {
  parts = svg.replace("'", "\"").split_text("<g id=").map(part => copy part)
  Sheet {
    legend: read_legend(parts[0]),
    notes: anchored(elements(parts[0], "text"), "start").map(text => words_in(text)),
    bare_color: attribute(elements(parts[0], "rect").reversed()[0], "fill"),
    panels: parts[1..].map(part => read_panel(part)),
  }
}

fn read_legend(svg: Str) -> List<Swatch> {
  labels = elements(svg, "text").filter(text => attribute(text, "text-anchor") == "middle")
  elements(svg, "rect").filter_map(swatch => {
    below = try labels.first_where(text => number(text, "x") == number(swatch, "x"))
    Swatch { color: attribute(swatch, "fill"), thickness: parse(words_in(below)) }
  })
}

fn read_panel(svg: Str) -> Panel {
  ground = elements(svg, "rect")[0]
  texts = elements(svg, "text")
  ticks = elements(svg, "line")
  Panel {
    face: between(svg, "\"", "\""),
    corner: transform(svg, "translate"),
    bare_color: attribute(ground, "fill"),
    size: (number(ground, "width"), number(ground, "height")),
    cell_size: transform(svg, "scale"),
    colors: read_colors(svg),
    rings: elements(svg, "circle").map(ring => (number(ring, "cx"), number(ring, "cy"))),
    marks_across: read_ruler(anchored(texts, "middle"), ticks, "x", offset: 0),

    // Text sits 4 pixels below what it's level with.
    marks_down: read_ruler(anchored(texts, "end"), ticks, "y", offset: 4),
    captions: anchored(texts, "start").map(text => words_in(text)),
  }
}

fn read_ruler(labels: [Text], ticks: [Text], axis: Str, offset: F64) -> List<Mark> {
  own = ticks.filter(tick => number(tick, "{axis}1") == number(tick, "{axis}2"))
  places = own.map(tick => number(tick, "{axis}1"))
  expect labels.map(text => (number(text, axis) - offset).round_to(1)) == places
  List.filled_by(labels.size, i => Mark { distance: parse(words_in(labels[i])), at: places[i] })
}

fn transform(svg: Str, kind: Str) -> (F64, F64) {
  amounts = between(svg, "{kind}(", ")").words().map(word => parse(word))
  (amounts[0], amounts[1])
}

fn read_colors(svg: Str) -> Map<(Int, Int), Text> {
  var colors = Map<(Int, Int), Text>()
  for path in elements(svg, "path") {
    for run in attribute(path, "d").split('M').list()[1..] {
      [x, y, length, ..] = run.split_in(ascii_set(" hv")).filter_map(word => word.to_int())
        else panic("{run} isn't a run of cells")
      expect run == "{x} {y}h{length}v1h-{length}z"
      for column in x..x + length {
        expect not colors.has((column, y))
        colors[(column, y)] = attribute(path, "fill")
      }
    }
  }

  colors
}

// Each element's text, from its attributes up to the next tag.
pub fn elements(svg: Str, tag: Str) -> List<Text> {
  svg.split('<').filter(element => element.starts_with("{tag} ")).map(element => copy element)
}

fn anchored(texts: [Text], anchor: Str) -> List<Text> {
  texts.filter(text => attribute(text, "text-anchor") == anchor)
}

fn between(text: Str, start: Str, end: Str) -> Text {
  rest = text.cut_text(start).1 else panic("there's no {start} in {text}")
  copy rest.cut_text(end).0
}

pub fn attribute(element: Str, name: Str) -> Text { between(element, " {name}=\"", "\"") }
pub fn words_in(element: Str) -> Text { between(element, ">", "<") }
fn parse(word: Str) -> F64 { word.to_float() else panic("{word} isn't a number") }
pub fn number(element: Str, name: Str) -> F64 { parse(attribute(element, name)) }

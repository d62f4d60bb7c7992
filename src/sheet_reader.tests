// Reads a depth sheet as the preparator would, from nothing but its SVG. Places are in pixels.

// A color, and the thickness that's written under its left edge.
pub data Swatch { color: Text, thickness: F64 }

// A distance that's written on a ruler, and where.
pub data Mark { distance: F64, at: F64 }

pub data Panel {
  face: Text,
  size: (F64, F64),
  cell_size: (F64, F64),
  colors: Map<(Int, Int), Text>,  // by column and row
  rings: List<(F64, F64)>,
  marks_across: List<Mark>,
  marks_down: List<Mark>,
  captions: List<Text>,
}

pub data Sheet { legend: List<Swatch>, panels: List<Panel> }

pub fn read_sheet(svg: Str) -> Sheet {
  parts = svg.replace("'", "\"").split_text("<g id=").map(part => copy part)
  Sheet { legend: read_legend(parts[0]), panels: parts[1..].map(part => read_panel(part)) }
}

fn read_legend(svg: Str) -> List<Swatch> {
  labels = elements(svg, "text").filter(text => attribute(text, "text-anchor") == "middle")
  elements(svg, "rect").filter_map(swatch => {
    below = try labels.first_where(text => number(text, "x") == number(swatch, "x"))
    Swatch { color: attribute(swatch, "fill"), thickness: parse(words_in(below)) }
  })
}

fn read_panel(svg: Str) -> Panel {
  ground = elements(svg, "rect")[0]
  stretch = between(svg, "scale(", ")").words().map(word => parse(word))
  texts = elements(svg, "text")
  Panel {
    face: between(svg, "\"", "\""),
    size: (number(ground, "width"), number(ground, "height")),
    cell_size: (stretch[0], stretch[1]),
    colors: read_colors(svg),
    rings: elements(svg, "circle").map(ring => (number(ring, "cx"), number(ring, "cy"))),
    marks_across: anchored(texts, "middle").map(text => mark(text, number(text, "x"))),

    // Text sits 4 pixels below what it's level with.
    marks_down: anchored(texts, "end").map(text => mark(text, (number(text, "y") - 4).round_to(1))),
    captions: anchored(texts, "start").map(text => words_in(text)),
  }
}

fn read_colors(svg: Str) -> Map<(Int, Int), Text> {
  var colors = Map<(Int, Int), Text>()
  for path in elements(svg, "path") {
    for run in attribute(path, "d").split('M').list()[1..] {
      [x, y, length, ..] = run.split_in(ascii_set(" hv")).filter_map(word => word.to_int())
        else panic("{run} isn't a run of cells")
      expect run == "{x} {y}h{length}v1h-{length}z"
      for column in x..x + length {
        expect not colors.has((column, y))
        colors[(column, y)] = attribute(path, "fill")
      }
    }
  }

  colors
}

// Each element's text, from its attributes up to the next tag.
fn elements(svg: Str, tag: Str) -> List<Text> {
  svg.split('<').filter(element => element.starts_with("{tag} ")).map(element => copy element)
}

fn anchored(texts: [Text], anchor: Str) -> List<Text> {
  texts.filter(text => attribute(text, "text-anchor") == anchor)
}

fn between(text: Str, start: Str, end: Str) -> Text {
  rest = text.cut_text(start).1 else panic("there's no {start} in {text}")
  copy rest.cut_text(end).0
}

fn attribute(element: Str, name: Str) -> Text { between(element, " {name}=\"", "\"") }
fn words_in(element: Str) -> Text { between(element, ">", "<") }
fn parse(word: Str) -> F64 { word.to_float() else panic("{word} isn't a number") }
fn number(element: Str, name: Str) -> F64 { parse(attribute(element, name)) }
fn mark(text: Str, at: F64) -> Mark { Mark { distance: parse(words_in(text)), at } }

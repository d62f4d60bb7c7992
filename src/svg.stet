// The parts that the SVG sheets share.
import markup

pub const paper = "#faf6ee"
pub const ink = "#2d2620"
pub const faint_ink = "#75695c"
const red_ink = "#c01818"

// Rounds a coordinate, to keep the file small.
pub fn px(value: F64) -> Text { value.to_fixed(1).without_trailing_zeros() }

pub type Anchor = start | middle | end

pub fn label(
  x: F64,
  y: F64,
  words: Str,
  size: Int = 13,
  color: Str = ink,
  anchor: Anchor = :start,
) -> Html {
  """
    <text x="{px(x)}" y="{px(y)}" font-size="{size}" fill="{color}" text-anchor="{anchor.name}">{words}</text>

    """
}

const line_height = 17.0

// Each part may have any number of lines.
pub data Footnote { warning: Text = "", summary: Text = "" }

pub fn footnote(x: F64, y: F64, note: Footnote) -> Html {
  var lines = List<Html>()
  for (text, color) in [(note.warning, red_ink), (note.summary, faint_ink)] {
    for words in text.lines() {
      lines.push(label(x, y + F64(lines.size) * line_height, words, 12, color))
    }
  }

  Html.join(lines)
}

pub fn footnote_height(note: Footnote) -> F64 {
  F64(note.warning.lines().size + note.summary.lines().size) * line_height
}

pub fn rectangle(x: F64, y: F64, width: F64, height: F64, color: Str) -> Html {
  """
    <rect x="{px(x)}" y="{px(y)}" width="{px(width)}" height="{px(height)}" fill="{color}"/>

    """
}

pub fn line(x1: F64, y1: F64, x2: F64, y2: F64, color: Str) -> Html {
  """
    <line x1="{px(x1)}" y1="{px(y1)}" x2="{px(x2)}" y2="{px(y2)}" stroke="{color}"/>

    """
}

pub fn document(width: F64, height: F64, title: Str, parts: [Html]) -> Text {
  page: Html = """
    <svg xmlns="http://www.w3.org/2000/svg" width="{px(width)}" height="{px(height)}" viewBox="0 0 {px(width)} {px(height)}" font-family="Helvetica, Arial, sans-serif">
    <title>{title}</title>
    {rectangle(0, 0, width, height, paper)}{Html.join(parts)}</svg>

    """
  page.xml()
}

// Returns the least of 1, 2 or 5 times a power of ten that's at least `least`.
pub fn round_step(least: F64) -> F64 {
  require least > 0

  power = F64(10).pow(least.log10().floor())
  ([1.0, 2.0, 5.0].first_where(factor => factor * power >= least) else 10.0) * power
}

expect [0.3, 1.0, 1.1, 7.0, 120.0].map(round_step) == [0.5, 1, 2, 10, 200]

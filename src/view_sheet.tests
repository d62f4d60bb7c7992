import random
import ./camera { Viewpoint }
import ./sheet_reader { attribute, elements, number, words_in }
import ./sketches { block_of, survey_of }

fn sheet(sketch: Str, turn: F64 = 0, tilt: F64 = 0) -> Text {
  (block, survey) = (block_of(sketch), survey_of(sketch))
  seen_by = Camera(block.grid, Scale {}, Viewpoint { turn, tilt }, 64)
  draw(render.render(survey, block.readings, seen_by, 50), seen_by, survey, Scale {}, Footnote {})
}

test "only the faces that are turned toward the viewer are named" {
  drawn = sheet("#. ..", turn: 135, tilt: -30)
  named = Face.all.filter(face => drawn.contains(">{face.name.upper_ascii()}<"))
  expect named == [:bottom, :back, :right]
}

test "a hidden fragment is listed, but has no number on the picture" {
  expect sheet("# . # #").count("<circle") == 3
  expect sheet("# . # #", turn: 90).count("<circle") == 4
}

test "a fragment that only peeps through a hole in another is listed, but has no badge" {
  wall = "..... ..... #####"
  drawn = sheet("{wall} | {wall} | ..#.. ..... ##.## | {wall} | {wall}")
  expect drawn.count(">1</text>") == 2 and drawn.count(">2</text>") == 1
}

// Seen from the front, this block's 8 columns fill nine tenths of the picture's 64 pixels.
const wide_block = "#....### | ........"
const cell_pixels = 7.2

test "each fragment's number is drawn over it" {
  numbers = elements(sheet(wide_block), "text")
    .filter(text => attribute(text, "font-size") == "11" and number(text, "x") < 64)
  expect numbers.map(text => words_in(text)) == ["1", "2"]
  for i, column in [6.5, 0.5] {
    expect (number(numbers[i], "x") - (32 + (column - 4) * cell_pixels)).abs() < cell_pixels / 2
    expect 24 - cell_pixels < number(numbers[i], "y") - 4 < 24
  }
}

// The fragments that show in a circle, once for each pixel.
fn shown_within(view: View, x: F64, y: F64, radius: F64) -> List<Int> {
  var shown = List<Int>()
  for i, fragment in view.fragments {
    (across, down) = (F64(i % view.picture.width) + 0.5, F64(i / view.picture.width) + 0.5)
    if fragment != 0 and (across - x).hypot(down - y) <= radius { shown.push(fragment) }
  }

  shown
}

test "a badge is on the picture just if it covers as much of its own fragment as of the others" {
  var rng = random.new(each(0..40))
  rows = List.filled_by(
    36,
    _ => List.filled_by(6, _ => if rng.chance(0.07) { "#" } else { "." }).join(""),
  )
  sketch = rows.chunks(6).map(slice => slice.join(" ")).join("|")
  (block, survey) = (block_of(sketch), survey_of(sketch))
  viewpoint = Viewpoint { turn: 360 * rng.float(), tilt: 180 * rng.float() - 90 }
  seen_by = Camera(block.grid, Scale {}, viewpoint, 80)
  view = render.render(survey, block.readings, seen_by, 50)
  circles =
    elements(draw(view, seen_by, survey, Scale {}, Footnote {}).replace("'", "\""), "circle")
  (badges, listed) = (
    circles.filter(circle => number(circle, "cx") < 80),
    circles.filter(circle => number(circle, "cx") > 80),
  )
  expect listed.size == survey.sizes.size
  expect badges.map(circle => (number(circle, "cx"), number(circle, "cy")))
    == survey.kept_fragments().filter_map(fragment => {
      at = try visible_middle(view, fragment)
      covered = shown_within(view, at.x, at.y, number(listed[0], "r"))
      if 2 * covered.count(shown => shown == fragment.number) >= covered.size {
        (at.x, at.y)
      } else {
        none
      }
    })
}

test "the scale bar is as long as it says" {
  drawn = sheet(wide_block)
  expect drawn.contains(">1 cell<")
  expect elements(drawn, "rect")[1..].map(bar => number(bar, "width")) == [cell_pixels]
}

test "a long list is cut short, and says so" {
  expect sheet("#.".repeat(most_listed + 3)).contains("and 3 more")
}

import ./camera { Viewpoint }
import ./sketches { block_of, survey_of }

fn sheet(sketch: Str, turn: F64 = 0, tilt: F64 = 0) -> Text {
  (block, survey) = (block_of(sketch), survey_of(sketch))
  seen_by = Camera(block.grid, Scale {}, Viewpoint { turn, tilt }, 64)
  draw(render.render(survey, block.readings, seen_by, 50), seen_by, survey, Scale {}, footnote: "")
}

test "only the faces that are turned toward the viewer are named" {
  drawn = sheet("#. ..", turn: 135, tilt: -30)
  named = Face.all.filter(face => drawn.contains(">{face.name.upper_ascii()}<"))
  expect named == [:bottom, :back, :right]
}

test "a hidden fragment is listed, but has no number on the picture" {
  expect sheet("# . # #").count("<circle") == 3
  expect sheet("# . # #", turn: 90).count("<circle") == 4
}

test "a long list is cut short, and says so" {
  expect sheet("#.".repeat(most_listed + 3)).contains("and 3 more")
}

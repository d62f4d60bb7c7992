import random
import sim
import ./depth { Face }
import ./scale { Millimeters }
import ./sheet_reader { Sheet, elements, number, read_sheet }
import ./sketches { survey_of }

fn sheet(sketch: Str, faces: [Face], scale: Scale = Scale {}) -> Text {
  survey = survey_of(sketch)
  zone = Zone(survey, 0, scale)
  draw(faces.map(face => depth.measure(zone, face)), zone, Footnote {})
}

test "each run of cells gets the color of its thickness" {
  drawn = sheet("##... ..... | ..#.. ..... | ..... ....#", [:top])
  expect drawn.contains("<path fill='{band_colors[0]}' d='M0 0h2v1h-2z'/>")
  expect drawn.contains("<path fill='{band_colors[1]}' d='M2 0h1v1h-1z'/>")
  expect drawn.contains("<path fill='{band_colors[2]}' d='M4 1h1v1h-1z'/>")
  expect drawn.count("<path") == 3
  expect drawn.contains("Thinnest at the ring: 0 cells, over fragment 1")
}

test "a color never promises more rock than there is" (
  rocks: [u8; 7],
  across: Millimeters,
  down: Millimeters,
) {
  scale = Scale { across, down, is_known: true }
  covers = rocks.map(rock => Cover { rock, end: 0 })
  map = DepthMap { face: :left, width: 7, height: 1, covers: covers.map(cover => some(cover)) }
  shading = shading_for([map], scale)
  for cover in covers {
    band = shading.band_of(map, cover)
    in_bands = F64(cover.rock) * across / shading.band - shading.skipped_bands
    expect F64(band) <= in_bands
    expect shading.start_of(band) <= F64(cover.rock) * across * (1 + 1e-14)  // floating-point error
    expect in_bands < F64(band + 1) or band == band_colors.size - 1
  }
}

test "the legend starts at the thinnest rock, and its last color takes all that's thicker" {
  rocks = [5, 6, 6, 6, 6, 6, 6, 6, 6, 15, 16, 90]
  covers = rocks.map(rock => some(Cover { rock, end: 0 }))
  map = DepthMap { face: :top, width: rocks.size, height: 1, covers }
  survey = survey_of("#")
  drawn = read_sheet(draw([map], Zone(survey, 0, Scale {}), Footnote {}))
  expect drawn.legend.map(swatch => swatch.thickness) == List.filled_by(12, i => F64(5 + i))
  expect [0, 9, 10, 11].map(x => copy drawn.panels[0].colors[(x, 0)])
    == [0, 10, 11, 11].map(band => copy drawn.legend[band].color)
}

// Three maps with scattered depths. A spot may be many pixels long, or a tiny part of one.
fn scattered_maps(seed: Int) -> (List<DepthMap>, Scale) {
  var rng = random.new(seed)
  (long, short) = (sim.one_of([5, 219, 300, 440, 441, 1000, 2500]), rng.between(1, 6))
  (width, height) = if rng.chance(0.5) { (long, short) } else { (short, long) }
  share = sim.one_of([0.02, 0.3, 1.0])
  maps = [Face.top, :front, :left].map(face => {
    covers = List.filled_by<Cover?>(width * height, _ => {
      if rng.chance(share) { Cover { rock: rng.below(9), end: 0 } } else { none }
    })

    DepthMap { face, width, height, covers }
  })

  (maps, Scale { across: 1, down: sim.one_of([1e-6, 0.37, 1.0, 1.3, 90.0]), is_known: true })
}

test "no pixel shows more rock than the map has at a spot, or a blank over a depth" (seed: u16) {
  (maps, scale) = scattered_maps(seed)
  survey = survey_of("#")
  drawn = read_sheet(draw(maps, Zone(survey, 0, scale), Footnote {}))
  zoom = frames_for(maps, scale)[0].zoom
  for i, map in maps {
    cell = map.face.cell_size(scale)
    for spot, shown in map.covers {
      cover = shown else continue
      (across, down) = (F64(spot % map.width) + 0.5, F64(spot / map.width) + 0.5)
      color = drawn.panels[i].color_at(across * cell.across * zoom, down * cell.down * zoom)
      expect drawn.legend.first_where(swatch => color == swatch.color) is some(swatch)
        and swatch.thickness <= map.thickness(cover, scale)
    }
  }
}

test "a pixel shows the thinnest of just the spots that it overlaps" {
  // Each pixel has two and a half spots.
  rocks: List<Int?> = [2, 1, none, none, none, none, none, 3, 0, 4, none, none, none, none, none]
  covers = List.filled_by(2200, spot => rocks[spot % 15].map(rock => Cover { rock, end: 0 }))
  survey = survey_of("#")
  map = DepthMap { face: :top, width: 2200, height: 1, covers }
  drawn = read_sheet(draw([map], Zone(survey, 0, Scale {}), Footnote {}))
  shown = List.filled_by(6, x => {
    color = drawn.panels[0].color_at(F64(x), 0)
    drawn.legend.first_where(swatch => color == swatch.color)?.thickness
  })

  expect shown == [1.0, none, 3.0, 0.0, none, none] and drawn.panels[0].size == (880, 1)
}

test "a sheet with small spots is laid out in whole pixels" {
  text = sheet("#".repeat(each(300, 440, 1001)), Face.all, Scale { down: 1.3 })
  page = elements(text, "svg")[0]
  corners = read_sheet(text).panels.map(panel => panel.corner)
  for (x, y) in corners + [(number(page, "width"), number(page, "height"))] {
    expect x == x.floor() and y == y.floor()
  }
}

test "every face gets a panel, even with no bone" {
  drawn = sheet(each("..", "#."), Face.all, Scale { across: each(1e-6, 1e6), is_known: true })
  for face in Face.all { expect drawn.contains("<g id=\"{face.name}\"") }
}

fn top_sheet(sketch: Str, fragment: Int, margin: F64 = 0) -> Sheet {
  survey = survey_of(sketch)
  zone = Zone(survey, margin, Scale {}, fragment)
  read_sheet(draw([depth.measure(zone, :top)], zone, Footnote {}))
}

test "a sheet of one fragment names it, and goes by the spots that are shown" {
  drawn = top_sheet("###... | ...... | ...... | .....# | ....#.", 2)
  expect drawn.notes == [
    "How deep to chip for fragment 2, stopping at any fragment in the way",
    "cells or more",
    "not over fragment 2",
  ]

  expect drawn.legend.map(swatch => swatch.thickness) == [3, 4]
  expect drawn.panels[0].colors.keys() == [(5, 0), (4, 0)]
  expect drawn.panels[0].captions[2] == "Thinnest at the ring: 3 cells, over fragment 2"
}

test "with a margin, a sheet of one fragment doesn't call the spots that are left out safe" {
  expect top_sheet("##...#", 2, margin: 1.5).notes == [
    "Safe depth for fragment 2, with a margin of 1.5 cells from every fragment",
    "cells or more of safe depth",
    "not over fragment 2",
  ]
}

test "on a sheet of one fragment, the caption names the one that's in the way at the ring" {
  expect top_sheet(".. | ## | .. | #.", 2).panels[0].captions[2]
    == "Thinnest at the ring: 1 cell, over fragment 1"
}

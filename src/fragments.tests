import random

type Side = Int where 1 <= it <= 5
type Percent = Int where 0 <= it <= 50

// Draws a block, with a # for each bone cell.
fn sketch(cells: Str) -> List<Material> {
  cells.replace(" ", "").bytes.map(cell => if cell == '#' { Material.bone } else { :stone })
}

test "the largest fragment comes first, and ties go in the order written" {
  found = find(Grid { columns: 9, rows: 1, slices: 1 }, sketch("#.##.#.##"))
  expect found == Numbering { numbers: [3, 0, 1, 1, 0, 4, 0, 2, 2], count: 4 }
  expect cell_counts(found) == [2, 2, 1, 1]
}

test "cells that share only a corner touch" {
  expect find(Grid { columns: 2, rows: 2, slices: 2 }, sketch("#. ..  .. .#")).count == 1
}

test "the end of one row doesn't touch the start of the next" {
  expect find(Grid { columns: 3, rows: 2, slices: 1 }, sketch("..# #..")).count == 2
}

// The model starts with each bone cell in a group of its own, and merges any two that touch.
fn model_groups(columns: Int, rows: Int, slices: Int, cells: [Material]) -> List<Int> {
  var places = List<(Int, Int, Int)>()
  for z in 0..slices {
    for y in 0..rows {
      for x in 0..columns { places.push((x, y, z)) }
    }
  }

  var groups = List.filled_by(cells.size, i => i)
  for i, a in places {
    for j, b in places {
      distance = max((a.0 - b.0).abs(), max((a.1 - b.1).abs(), (a.2 - b.2).abs()))
      if cells[i] is :bone and cells[j] is :bone and distance == 1 {
        (kept, merged) = (groups[i], groups[j])
        groups = groups.map(group => if group == merged { kept } else { group })
      }
    }
  }

  groups
}

test "fragments match a simple model" (
  columns: Side,
  rows: Side,
  slices: Side,
  bone: Percent,
  seed: u16,
) {
  var rng = random.new(seed)
  cells = List.filled_by(columns * rows * slices, _ => {
    if rng.below(100) < bone { Material.bone } else if rng.chance(0.2) { :air } else { :stone }
  })

  found = find(Grid { columns, rows, slices }, cells)
  groups = model_groups(columns, rows, slices, cells)
  for i, material in cells {
    expect (found.numbers[i] != 0) == (material is :bone)
    if material is not :bone { continue }
    for j in 0..cells.size {
      expect (found.numbers[i] == found.numbers[j]) == (groups[i] == groups[j])
    }
  }

  counts = cell_counts(found)
  expect counts.reversed().is_sorted() and not counts.has(0)
}

import ./materials { Rule }
import ./split
import ./survey { Survey }

test "a seed always gives the same block, and another seed doesn't" {
  expect invent(1, 32, 70) == invent(1, 32, 70)
  expect invent(1, 32, 70) != invent(2, 32, 70)
}

test "the chosen threshold finds the skeleton that was buried" {
  (seed, contrast) = (each(1..4), each<Contrast>(70, -70))
  block = invent(seed, 48, contrast)
  :clear(threshold) = split.analyze(block.readings).split else panic("there's no clear split")
  survey = Survey(block, Rule { threshold, bone: if contrast > 0 { :denser } else { :lighter } }, 8)
  expect survey.totals().noise.fragments > 0

  var rng = random.new(seed), mistakes = 0
  burial = bury(edit rng, block_length / 48)
  for index, number in survey.numbers {
    is_buried = burial.distance_to_bone(point_of(block.grid, block.grid.cell_at(index))) < 0
    if survey.is_kept(number) != is_buried { mistakes += 1 }
  }

  expect mistakes * 10 < survey.totals().kept.cells
}

test "faint bone shows no clear split" {
  expect split.analyze(invent(each(1..4), 48, 15).readings).split == :one_group
}

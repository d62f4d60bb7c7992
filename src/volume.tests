import ./sketches { block_of, survey_of }

fn volume_of(sketch: Str, smallest: Int = 1) -> Volume {
  Volume(survey_of(sketch, smallest), block_of(sketch).readings)
}

test "smoothing moves no cell's center across the surface" (marks: [Bool; 27]) {
  rows = marks.chunks(3).map(row => row.map(is_bone => if is_bone { "#" } else { "." }).join(""))
  volume = volume_of(rows.chunks(3).map(slice => slice.join(" ")).join("|"))
  for index, is_bone in marks {
    center = camera.center_of(volume.grid.cell_at(index))
    expect (volume.bone_level(center) >= surface_level) == is_bone
  }
}

test "noise looks like stone, and air is empty" {
  volume = volume_of("_#..##", smallest: 2)
  expect volume.voxels.map(voxel => F64(voxel.level) >= surface_level)
    == [false, false, false, false, true, true]
  expect volume.voxels.map(voxel => voxel.stone) == [0, 128, 128, 128, 0, 0]
}

test "outward points away from the bone" {
  outward = volume_of("..#..").outward(vec3(3.0, 0.5, 0.5))
  expect outward.x > 0 and outward.y == 0 and outward.z == 0
}

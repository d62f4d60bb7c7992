import random
import sim

// Readings in a bell curve.
data Group { count: Int, mean: F64, spread: F64 }

const stone = Group { count: 20_000, mean: 100, spread: 8 }

fn draw(groups: [Group], seed: Int = 1) -> List<F64> {
  var rng = random.new(seed), readings = List<F64>()
  for group in groups {
    for _ in 0..group.count { readings.push(group.mean + group.spread * rng.normal()) }
  }

  readings
}

fn expect_split_between(readings: [F64], low: F64, high: F64) {
  split = analyze(readings).split
  :clear(threshold) = split else panic("the split is {split}")
  expect low < threshold < high
}

test "bone is found whether it's half of the block or a four-hundredth" {
  bone = Group { count: each(50, 500, 20_000), mean: 180, spread: 8 }
  expect_split_between(draw([stone, bone], seed: each(1..4)), 125, 160)
}

test "the unit of density makes no difference" {
  unit = each(1e-30, 0.01, 257.0, 1e90)
  readings = draw([stone, Group { count: 500, mean: 180, spread: 8 }])
  expect_split_between(
    readings.map(reading => (reading.round() - 150) * unit),
    -25 * unit,
    10 * unit,
  )
}

test "the threshold is in the middle of a flat valley, and not at its lowest point" {
  var rng = random.new(each(1..9))
  mixed_cells = List.filled_by(900, _ => 100 + 80 * rng.float())
  peaks = draw([Group { ..stone, spread: 4 }, Group { count: 1000, mean: 180, spread: 4 }])
  expect_split_between(peaks + mixed_cells, 136, 146)
}

test "plain stone has no split, however it's rounded" {
  group = Group { count: each(50, 1000, 30_000), mean: 100, spread: each(1.0, 3.0, 20.0) }
  scale = each(1.0, 1.37, 1.9, 16.0)
  readings = draw([group], seed: each(1..4)).map(reading => (reading.round() * scale).round())
  expect analyze(readings).split == :one_group
}

// The number that's read from these digits, with `places` of them after the point.
fn decimal(digits: Int, places: Int) -> F64 {
  "{digits}e-{places}".to_float() else panic("it's a number")
}

test "two values are a split just if they're more than one last digit apart" (
  digits: i32,
  lighter_count: u8,
  denser_count: u8,
) {
  (places, apart) = (each(0, 1, 2, 6), each(1, 2))
  (low, high) = (decimal(digits, places), decimal(Int(digits) + apart, places))
  readings = List.filled(Int(denser_count) + 3, high) + List.filled(Int(lighter_count) + 3, low)
  if apart == 1 {
    expect analyze(readings).split == :one_group
  } else {
    expect analyze(readings).split is :clear(threshold) and low < threshold <= high
  }
}

test "bone that merges into the stone has no split" {
  bone = Group { count: each(500, 20_000), mean: 118, spread: 8 }
  expect analyze(draw([stone, bone])).split == :one_group
}

test "evenly spread readings have no split" {
  expect analyze(List.filled_by(each(1, 3, 100, 5000), i => F64(i))).split == :one_group
}

test "a wild reading neither hides a split nor makes one" {
  wild = Group { count: 1, mean: each(-9999.0, 1e30), spread: 0 }
  expect_split_between(draw([stone, wild, Group { count: 500, mean: 180, spread: 8 }]), 125, 160)
  expect analyze(draw([Group { ..stone, count: each(500, 20_000) }, wild])).split == :one_group
}

test "a third group, such as air or pyrite, is never taken for the split" {
  third = Group { count: each(300, 40_000), mean: each(-1000.0, 0.0, 300.0, 9000.0), spread: 5 }
  split = analyze(draw([stone, third, Group { count: 500, mean: 180, spread: 8 }])).split
  expect split is :several(thresholds) and thresholds.size == 2
}

// The readings of cells that are part stone and part something else.
fn blurred_edge(count: Int, other: F64, seed: Int) -> List<F64> {
  var rng = random.new(seed)
  List.filled_by(count, _ => stone.mean + (other - stone.mean) * rng.float())
}

test "stone and bone are never lumped together, whatever else is in the block" (seed: u16) {
  var rng = random.new(seed)
  spread = sim.one_of([2.0, 8.0])
  bone = Group { count: sim.one_of([500, 2000, 9000]), mean: sim.one_of([30.0, 170.0]), spread }

  // It's from 500 to 500,000 denser or lighter than the stone.
  away = sim.one_of([-500.0, 500.0]) * F64(1000).pow(rng.float())
  other = Group { count: rng.between(100, 3000), mean: stone.mean + away, spread }
  edge = blurred_edge(rng.between(0, 2 * min(other.count, bone.count)), other.mean, seed)
  groups = draw([Group { ..stone, count: 6000, spread }, bone, other], seed)
  unit = sim.one_of([1.0, 100.0])
  expect analyze((groups + edge).map(reading => reading.round() / unit)).split is not :clear(_)
}

test "stone and bone aren't lumped together if a pin's edge has no readings near them" {
  pin = Group { count: 300, mean: 150_000, spread: 8 }
  edge = List.filled_by(600, i => 2000 + 245 * F64(i))
  readings = draw([stone, Group { count: 500, mean: 170, spread: 10 }, pin]) + edge
  expect analyze(readings.map(reading => reading.round())).split is :several([low, _]) and low < 170
}

// An edge with so few values that 100 and 170 pass for neighbors does lump them, as README.md says.
test "stone and bone aren't lumped together beside a pin if the readings have no noise" {
  (seed, pin) = (each(1..4), each(-2000.0, 600.0, 30_000.0))
  groups = [
    stone,
    Group { ..stone, count: 500, mean: 170 },
    Group { ..stone, count: 300, mean: pin },
  ]
  exact = groups.flat_map(group => List.filled(group.count, group.mean))
  edge = blurred_edge(each(0, 150, 600), pin, seed).map(reading => reading.round())
  expect analyze(exact + edge).split is not :clear(_)
}

test "a small group between two large ones isn't cut in half" {
  // It's spread evenly, so that it's just above what chance could make, whatever the seed.
  small = List.filled_by(60, i => 160 + F64(i) * 2 / 3)
  large = [Group { ..stone, spread: 4 }, Group { ..stone, mean: 260, spread: 4 }]

  // With strays in the gaps, only its valleys set it apart.
  strays = [135.0, 225.0].first_items(each(0, 2))
  split = analyze(draw(large, seed: each(1..4)) + small + strays).split
  expect split is :several([low, high]) and 110 < low < 160 and 200 < high < 250
}

test "three groups that lie well apart are never a clear split, however small or exact" {
  means = each([0.0, 100.0, 255.0], [0.0, 150.0, 200.0], [-1000.0, 100.0, 230.0])
  spread = each(0.0, 0.4, 3.0)
  groups = means.map(mean => Group { count: each(8, 25, 3000), mean, spread })
  unit = each(1.0, 100.0)
  expect analyze(draw(groups).map(reading => reading.round() / unit)).split is not :clear(_)
}

test "the lowest valley sets the lightest group apart, whatever the groups' sizes and spacing" {
  means = each([-1000.0, 400.0, 1500.0], [-1000.0, -700.0, 1500.0], [-1000.0, 1200.0, 1500.0])
  spread = each(0.0, 20.0)
  groups = means.map(mean => Group { count: each(8, 3000), mean, spread })
  expect lowest_valley(draw(groups)) is some(valley)
    and means[0] + 3 * spread < valley < means[1] - 3 * spread
}

test "a third group takes 8 readings, and has to be more than a rounding apart" {
  two_groups = List.filled(50, 0.0) + List.filled(50, 10.0)
  expect analyze(two_groups + List.filled(7, 12.0)).split is :clear(_)
  expect analyze(two_groups + List.filled(8, 12.0)).split is :several([_, upper]) and upper == 11
  expect analyze(two_groups + List.filled(50, 11.0)).split is :clear(_)
  expect analyze(two_groups + List.filled(50, 10.1)).split is :clear(_)
}

test "two groups are still a clear split when they're small or exact" {
  spread = each(0.0, 0.4, 3.0)
  groups = [100.0, 200.0].map(mean => Group { count: each(8, 25, 500), mean, spread })
  expect_split_between(draw(groups, seed: each(1..6)).map(reading => reading.round()), 120, 180)
}

test "taking the noise away never hides a split" {
  (common, rare) = each((100.0, 180.0), (100.0, 20.0), (2.1, 2.9), (0.0, 65535.0))
  spread = each(0.02, 0.0) * (rare - common).abs()
  groups = [
    Group { count: each(500, 6000, 30_000), mean: common, spread },
    Group { count: each(50, 400), mean: rare, spread },
  ]

  expect_split_between(draw(groups), min(common, rare), max(common, rare))
}

// Whole-number readings, in three plateaus that are wide enough to outlast the mixing of
// neighboring bins.
fn plateaus(left: Int, floor: Int, right: Int) -> List<F64> {
  counts = List.filled(8, left) + List.filled(8, floor) + List.filled(8, right)
  List
    .filled_by(counts.size, value => List.filled(counts[value], F64(value)))
    .flat_map(run => copy run)
}

test "a valley is clear at half the height of its lower peak, and no higher" {
  (left, right) = each((200, 200), (200, 600), (600, 200))
  expect analyze(plateaus(left, 100, right)).split == :clear(12)
  expect analyze(plateaus(left, 101, right)).split == :one_group
}

test "a valley that chance could have made isn't clear" {
  expect analyze(plateaus(24, 12, 600)).split == :clear(12)
  expect analyze(plateaus(22, 11, 600)).split == :one_group
}

test "a gap is clear if it covers over half of the range" {
  expect analyze([0, 24, 75, 100]).split == :clear(50)
  expect analyze([0, 25, 75, 100]).split == :one_group
}

// Up to 15 digits, which is all that a reading is sure to keep.
type Digits = Int where -999_999_999_000_000 <= it <= 999_999_999_000_000

test "a gap covers over half of the range just if it does as written, wherever the point is" (
  start: Digits,
  before: u8,
  after: u8,
) {
  // The gap is within one last digit of half.
  gap = Int(before) + Int(after) + 2 + each(-1, 0, 1)
  digits = [0, 1 + Int(before), 1 + Int(before) + gap, 2 + Int(before) + gap + Int(after)]
  widest = List.filled_by(3, i => digits[i + 1] - digits[i]).sorted()[2]
  places = each(0, 1, 2, 5, 15, 60)
  readings = digits.map(offset => decimal(start + offset, places))
  expect (analyze(readings).split is :clear(_)) == (2 * widest > digits[3])
}

test "a third group is set apart just by gaps that are wider than the groups, as written" (
  start: Digits,
  width: u8,
) {
  (gap, places) = (Int(width) + 2 + each(0, 1), each(0, 1, 2, 5))
  groups = [(0, 4), (Int(width) + 2, 4), (Int(width) + 2 + gap, 8), (9001, 8)]
  readings =
    groups.flat_map(((offset, count)) => List.filled(count, decimal(start + offset, places)))
  expect (gaps.around_middle_group(readings) is not none) == (gap > Int(width) + 2)
}

test "a gap is clear only with a hundredth of the readings on each side" {
  (common, rare) = each((1.0, 9.0), (9.0, 1.0))
  expect analyze(List.filled(99, common) + [rare]).split == :clear(5)
  expect analyze(List.filled(100, common) + [rare]).split == :one_group
}

test "a rare second value takes 8 readings, more than a rounding away, and no third value" {
  stone_cells = List.filled(5000, 100.0)
  expect analyze(stone_cells + List.filled(8, 102.0)).split == :clear(101)
  expect analyze(stone_cells + List.filled(7, 102.0)).split == :one_group
  expect analyze(stone_cells + List.filled(8, 101.0)).split == :one_group
  expect analyze(stone_cells + List.filled(8, 900.0) + [990.0]).split == :one_group
}

test "the histogram leaves out a ten-thousandth of the readings at each end, and no more" {
  size = each(9_999, 10_000, 20_000)
  counts = analyze(List.filled_by(size, i => F64(i))).histogram.counts
  expect counts.sum() == size - 2 * (size / 10_000)
}

expect analyze([1, 1, 9, 1]).split == :clear(5)
expect analyze([0, 1, 0, 0]).split == :one_group and lowest_valley([0, 1, 0, 0]) == 0.5
expect analyze([2.1, 2.2, 2.0, 2.8, 2.1, 3.0]).split == :clear(2.5)
expect analyze([7, 7, 7]).split == :one_group

test "a clear split has readings on both sides" (values: List<F64>, repeats: u8) {
  usable = values.filter(value => value.abs() <= 1e100)
  if usable.is_empty() { return }
  readings = usable.flat_map(value => List.filled(Int(repeats) + 1, value))
  if analyze(readings).split is :clear(threshold) {
    expect usable.any(value => value < threshold) and usable.any(value => value >= threshold)
  }
}

// Decides what each cell is made of.

pub type Material = air | stone | bone

// How bone compares with the stone around it.
pub type BoneDensity = denser | lighter

// What the preparator has said about air: that the scan has none, or how dense it can read.
pub type Air = absent | up_to(density: F64)

pub Air is Shown {
  fn text(self) -> Text {
    if self is :up_to(density) { "{density}" } else { "none" }
  }
}

pub Air is FromText {
  misfit = "has to be a number, or none"

  fn read(text: Str) -> Air? {
    if text == "none" { Air.absent } else { Air.up_to(try text.to_float()) }
  }
}

pub fn air_limit(air: Air?) -> F64? {
  if air is some(:up_to(density)) { density } else { none }
}

// Readings at or below `air` are the space around the block.
pub data Rule { threshold: F64, bone: BoneDensity = :denser, air: F64? = none }

pub fn is_air(reading: F64, air: F64?) -> Bool { air is some(limit) and reading <= limit }

// A reading that equals the threshold goes with the denser material.
pub fn Rule.material_of(self, reading: F64) -> Material {
  if is_air(reading, @air) { return :air }
  is_bone = match @bone {
    :denser => reading >= @threshold
    :lighter => reading < @threshold
  }

  if is_bone { :bone } else { :stone }
}

test "a reading on the air's limit is air, and one on the threshold is the denser material" {
  readings = [0.0, 0.1, 4.9, 5.0]
  denser = Rule { threshold: 5, air: 0.0 }
  lighter = Rule { ..denser, bone: :lighter }
  expect readings.map(reading => denser.material_of(reading)) == [:air, :stone, :stone, :bone]
  expect readings.map(reading => lighter.material_of(reading)) == [:air, :bone, :bone, :stone]
}

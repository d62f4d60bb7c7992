// Decides what each cell is made of.

pub type Material = air | stone | bone

// How bone compares with the stone around it.
pub type BoneDensity = denser | lighter

// What the preparator has said about air.
pub type Air =
  | unknown              // There was no --air.
  | absent               // The scan has no air.
  | up_to(density: F64)  // Readings at or below this are the space around the block.

pub Air is Shown {
  fn text(self) -> Text {
    match self {
      :unknown => ""  // This keeps --help from naming a default.
      :absent => "none"
      :up_to(density) => "{density}"
    }
  }
}

pub Air is FromText {
  misfit = "has to be a number, or none"

  fn read(text: Str) -> Air? {
    if text == "none" { Air.absent } else { Air.up_to(try text.to_float()) }
  }
}

pub data Rule { threshold: F64, bone: BoneDensity = :denser, air: Air = :unknown }

pub fn is_air(reading: F64, air: Air) -> Bool { air is :up_to(limit) and reading <= limit }

pub fn Rule.material_of(self, reading: F64) -> Material {
  if is_air(reading, @air) { :air } else { @solid_of(reading) }
}

// This looks at `air` before the loop, which wouldn't be vectorized with that inside it.
pub fn Rule.materials_of(self, readings: [F64]) -> List<Material> {
  claim result == readings.map(reading => @material_of(reading))

  :up_to(limit) = @air else return readings.map(reading => @solid_of(reading))
  readings.map(reading => if reading <= limit { Material.air } else { @solid_of(reading) })
}

// A reading that equals the threshold goes with the denser material.
fn Rule.solid_of(self, reading: F64) -> Material {
  is_bone = match @bone {
    :denser => reading >= @threshold
    :lighter => reading < @threshold
  }

  if is_bone { :bone } else { :stone }
}

test "a reading on the air's limit is air, and one on the threshold is the denser material" {
  readings = [0.0, 0.1, 4.9, 5.0]
  denser = Rule { threshold: 5, air: :up_to(0) }
  lighter = Rule { ..denser, bone: :lighter }
  expect denser.materials_of(readings) == [:air, :stone, :stone, :bone]
  expect lighter.materials_of(readings) == [:air, :bone, :bone, :stone]
}

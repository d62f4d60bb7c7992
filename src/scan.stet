// The options of every command that surveys a block. The fields' comments are the text of --help.
import cli
import ./materials { Air, BoneDensity }
import ./scale { Millimeters, Scale }
import ./smoothing { Radius }

// How to interpret the readings.
pub data Scan {
  threshold: F64?,  // the density that divides bone from stone, if not chosen from the histogram
  bone: BoneDensity = :denser,  // how bone compares with the stone
  air: Air = :unknown,  // readings of this density or less are air; none if the scan has no air
  smooth: Radius = 0,  // replace each reading by the median of those within 1 or 2 cells
  smallest: CellCount = 8,  // drop fragments of fewer cells as noise
  cell: Millimeters?,  // a cell's size in millimeters
  spacing: Millimeters?,  // the distance from one slice to the next, if it isn't the cell's size
} where spacing is none or cell is not none, "--spacing needs --cell"

pub type CellCount = Int where it >= 1, "has to be at least 1"

pub fn Scan.scale(self) -> Scale {
  across = @cell else return Scale {}
  Scale { across, down: @spacing else across, is_known: true }
}

pub Scan is cli.Cli {
  threshold as "-t --threshold DENSITY",
  bone as "--bone",
  smooth as "--smooth N",
  smallest as "--smallest CELLS",
  cell as "--cell MM",
  spacing as "--spacing MM",
  air as "--air DENSITY"
}

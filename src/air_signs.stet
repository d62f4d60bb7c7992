// Notices air that would pass for rock, and so make a map show too much.
import parallel
import ./block { Block }
import ./decimals
import ./materials { Air, is_air }
import ./medians
import ./scan { Scan }
import ./split { Medians }

const smallest_hollow = 8

pub type Sign =
  | groups_below(valley: F64)    // The readings below the threshold part again.
  | light_group(threshold: F64)  // What's below the threshold is too light to be rock.
  | hollow(Hollow)

// `median` is that of the readings below the threshold, which its cells are compared with.
pub data Hollow { median: F64 }

// Returns the sign that stops a command with no --air. `groups` is none if the threshold was given.
pub fn first_sign(scanned: Block, scan: Scan, threshold: F64, groups: Medians?) -> Sign? {
  // This comes first because it points to a crack, which the rule about a third wouldn't.
  if may_hide_groups(scan) and valley_below(scanned, threshold, scan.air) is some(valley) {
    return :groups_below(valley)
  }

  if groups is some(found) and has_light_group(found) { return :light_group(threshold) }

  :hollow(try find_hollow(scanned, threshold))
}

// The message of a stop, which offers both answers.
pub fn Sign.question(self) -> Text {
  (finding, density) = match self {
    :groups_below(valley) => (parting(valley), valley)
    :light_group(threshold) => (
      "the densities part at {threshold}, and the lighter group is under a third as dense as the other",
      threshold,
    )
    :hollow(Hollow { median }) => (
      "{smallest_hollow} or more touching cells read under a third of {median}, which is the median below the threshold",
      median / 2,
    )
  }

  "{finding}. {advice(density)}. If the scan has no air, say so with --air=none."
}

// The density after --air may be too low to leave out all the air. Returns the warning about that,
// in lines that fit on a sheet.
pub fn warning(scanned: Block, scan: Scan, threshold: F64) -> Text? {
  if scan.air is not :up_to(_) or not may_hide_groups(scan) { return none }
  valley = try valley_below(scanned, threshold, scan.air)
  "{parting(valley)}.\n{advice(valley)},\nor the maps will be wrong."
}

fn parting(valley: F64) -> Text { "the densities below the threshold part at {valley}" }

pub fn advice(density: F64) -> Text {
  "If the lightest group is air, leave it out with --air={density}"
}

// A threshold that's given skips the search for a third group, and smoothing can hide a crack from
// that search.
fn may_hide_groups(scan: Scan) -> Bool { scan.threshold is not none or scan.smooth > 0 }

// Returns the lowest place where the readings below the threshold part, leaving out declared air.
fn valley_below(scanned: Block, threshold: F64, air: Air) -> F64? {
  lighter = scanned.readings.filter(reading => reading < threshold and not is_air(reading, air))

  // Values such as 0 and 1 may stand for air and stone, but not if the air is already left out.
  if air is :up_to(_) and decimals.differ_only_by_rounding(lighter) { return none }
  split.lowest_valley(lighter)
}

pub fn has_light_group(groups: Medians) -> Bool { is_under_a_third(groups.lighter, groups.denser) }

// Looks for touching cells that each read under a third of the median below the threshold, if
// that's above 0. It goes by where they lie, since the histogram doesn't show a hollow with a
// blurred edge.
pub fn find_hollow(block: Block, threshold: F64) -> Hollow? {
  // The median is below the threshold, so most scans needn't have it worked out.
  if not block.readings.any(reading => reading * 3 < threshold) { return none }

  lighter = parallel.filter(block.readings, reading => reading < threshold)
  if lighter.is_empty() { return none }
  median = medians.of_many(lighter)
  if median <= 0 { return none }
  for index, reading in block.readings {
    if is_under_a_third(reading, median) and is_in_hollow(block, index, median) {
      return Hollow { median }
    }
  }

  none
}

// Spreads out from a light cell, but only until it has found enough of them.
fn is_in_hollow(block: Block, start: Int, median: F64) -> Bool {
  var found: List<Int> = [start], visited = 0
  while visited < found.size < smallest_hollow {
    for other in block.grid.neighborhood(found[visited]) {
      if is_under_a_third(block.readings[other], median) { found.push_unique(other) }
    }

    visited += 1
  }

  found.size >= smallest_hollow
}

// The allowance is for floating-point error, which would make 0.7 less than a third of 2.1.
fn is_under_a_third(lighter: F64, denser: F64) -> Bool {
  denser - 3 * lighter > 2 * F64.epsilon() * denser.abs()
}

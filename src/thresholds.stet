// Settles the rule that sorts a block's readings, or else stops to ask for what's missing.
import ./air_signs { find_hollow, first_sign, has_light_group }
import ./block { Block }
import ./failure { Failure }
import ./materials { Air, Rule }
import ./scan { Scan }
import ./split

// `block` is what's surveyed. It's the same as `scanned`, unless that was smoothed.
pub fn choose_rule(scanned: Block, block: Block, scan: Scan) -> Rule {
  // A threshold is never a guess: it's the one that was given, or that of a clear split.
  claim if succeeds and scan.threshold is some(given) { identical(result.threshold, given) }
  claim if succeeds and scan.threshold is none {
    analyze_solid(block, scan.air).split is :clear(found) and identical(result.threshold, found)
  }

  // A given threshold is used if --air was given too, or else if all that's below it is one group,
  // with no hollow.
  claim if scan.threshold is some(given) {
    lighter = scanned.readings.filter(reading => reading < given)
    succeeds
      == (scan.air is not :unknown
        or (split.lowest_valley(lighter) is none and find_hollow(scanned, given) is none))
  }

  // With no --air, every threshold was checked for a hollow, in the readings as they were scanned.
  claim if succeeds and scan.air is :unknown { find_hollow(scanned, result.threshold) is none }

  // With neither option, the split that's used was also checked for air.
  claim if succeeds and scan.threshold is none and scan.air is :unknown {
    not has_light_group(analyze_solid(block, scan.air).medians_around(result.threshold))
  }

  // Smoothing hides no group below the threshold, even one that was chosen.
  claim if succeeds and scan.smooth > 0 and scan.air is :unknown {
    split.lowest_valley(scanned.readings.filter(reading => reading < result.threshold)) is none
  }

  claim if succeeds { result.bone == scan.bone and identical(result.air, scan.air) }

  // A stop for no clear split comes before any for air.
  (threshold, groups) = find_threshold(block, scan)
  if scan.air is :unknown and first_sign(scanned, scan, threshold, groups) is some(sign) {
    fail Failure.may_be_air(sign.question())
  }

  Rule { threshold, bone: scan.bone, air: scan.air }
}

// Returns the medians of the two groups too, if the threshold is chosen from their split.
fn find_threshold(block: Block, scan: Scan) -> (F64, split.Medians?) {
  if scan.threshold is some(given) { return (given, none) }
  analysis = analyze_solid(block, scan.air)
  threshold = clear_threshold(analysis.split, scan.air)
  (threshold, analysis.medians_around(threshold))
}

fn clear_threshold(found: split.Split, air: Air) -> F64 {
  claim succeeds == (found is :clear(_))
  claim if succeeds { found is :clear(threshold) and identical(result, threshold) }

  request = "Look at `fossil histogram`, and give a threshold with --threshold"
  match found {
    :clear(threshold) => threshold
    :one_group => fail Failure.no_clear_split(
      "the densities show no clear split between bone and stone. {request}."
    )
    :several(valleys) => fail Failure.no_clear_split(
      "the densities show no clear split, as they part at {valleys.map(at => "{at}").join(" and ")}. "
        + "{request}."
        + if air is :absent { "" } else { " {air_signs.advice(valleys[0])}." }
    )
  }
}

fn analyze_solid(block: Block, air: Air) -> split.Analysis {
  split.analyze(solid_readings(block, air))
}

pub fn solid_readings(block: Block, air: Air) -> List<F64> {
  solid = block.readings.filter(reading => not materials.is_air(reading, air))
  if solid.is_empty() {
    fail Failure.bad_input("every reading is air, so --air is too high")
  }

  solid
}

// Goes from a block as it was scanned to its survey.
import ./air_signs
import ./block { Block }
import ./materials { Rule }
import ./scan { Scan }
import ./smoothing
import ./survey { Survey }
import ./thresholds { choose_rule }

// `block` has the readings that were surveyed, after any smoothing.
pub data Examined {
  scan: Scan,
  block: Frozen<Block>,
  rule: Rule,
  survey: Survey,
  air_warning: Text?,
}

pub fn examine(take readings: Block, scan: Scan) -> Examined {
  claim if succeeds { result.survey.smallest == scan.smallest }

  scanned = Frozen.of(readings)
  block = smoothing.smooth(scanned, scan.smooth, scan.air)
  rule = choose_rule(scanned.value, block.value, scan)
  air_warning = air_signs.warning(scanned.value, scan, rule.threshold)
  survey = Survey(block.value, rule, scan.smallest)
  Examined { scan, block, rule, survey, air_warning }
}

// Small blocks for tests, drawn with # for bone, . for stone and _ for air.
import ./block { Block }
import ./grid { Grid }
import ./materials { Rule }
import ./survey { Survey }

pub const sketch_rule = Rule { threshold: 5, air: 0.0 }

// A space ends a row, and a | ends a slice.
pub fn block_of(sketch: Str) -> Block {
  slices = sketch.split('|').list()
  rows = slices[0].words().list()
  readings = sketch.bytes.filter_map(mark => match mark {
    '#' => some(9.0)
    '.' => some(1.0)
    '_' => some(0.0)
    else => none
  })

  Block { grid: Grid { columns: rows[0].size, rows: rows.size, slices: slices.size }, readings }
}

pub fn survey_of(sketch: Str, smallest: Int = 1) -> Survey {
  Survey(block_of(sketch), sketch_rule, smallest)
}

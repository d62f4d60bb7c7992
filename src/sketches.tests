// Small blocks for tests, drawn with # for bone, . for stone and _ for air.
import ./block { Block, write_slices }
import ./grid { Grid }
import ./materials { Rule }
import ./survey { Survey }

pub const bone_reading = 170.0
pub const stone_reading = 100.0
pub const sketch_rule = Rule { threshold: 135, air: :up_to(0) }

// Each word is a row, and a | ends a slice.
pub fn block_of(sketch: Str) -> Block {
  slices = sketch.split('|').list()
  rows = slices[0].words().list()
  readings = sketch.bytes.filter_map(mark => match mark {
    '#' => some(bone_reading)
    '.' => some(stone_reading)
    '_' => some(0.0)
    else => none
  })

  Block { grid: Grid { columns: rows[0].size, rows: rows.size, slices: slices.size }, readings }
}

pub fn survey_of(sketch: Str, smallest: Int = 1) -> Survey {
  Survey(block_of(sketch), sketch_rule, smallest)
}

// A sketch as the command reads it.
pub fn readings_of(sketch: Str) -> Text { text_of(block_of(sketch)) }

pub fn text_of(block: Block) -> Text {
  var text = List<u8>()
  write_slices(block.grid, block.readings, piece => text.extend(piece))
  text.utf8_lossy()
}

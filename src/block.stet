// A block of density readings, and the text that it's read from.
//
// Each line is a row of readings, with either spaces or commas between them. A # starts a
// comment, unless it starts a spreadsheet's error mark. A line with no readings, or the end of a
// file, ends a slice.
import ./grid { Extent, Grid }

// No unit of density comes near this limit, which keeps sums and differences finite.
const max_reading = 1e100

pub data Block { grid: Grid, readings: List<F64> } where readings.size == grid.cell_count()

// Passes a value for each cell to `add`, as text that a Parser can read.
pub fn write_slices<T: Shown, E>(grid: Grid, values: [T], add: fn([u8]) fails E) {
  for line, row in values.chunks(grid.columns).list() {
    if line > 0 and line % grid.rows == 0 { add("\n") }
    add(row.map(value => "{value}").join(" ") + "\n")
  }
}

// Whether numbered files go neither up nor down. A shell lists slice10 before slice2, which would
// shuffle the block. Any of the numbers in a name may be the slice's, so all are compared.
pub fn is_shuffled(file_names: [Str]) -> Bool {
  numbers = file_names.map(name => numbers_in(name)).filter(found => not found.is_empty())
  not numbers.is_sorted() and not numbers.reversed().is_sorted()
}

const not_digits = ascii_set_where(c => c is not '0'..='9')

fn numbers_in(name: Str) -> List<Int> {
  name.split_in(not_digits).filter_map(digits => digits.to_int())
}

pub type Problem =
  | not_a_reading(Text)
  | missing_reading
  | carriage_return
  | uneven_row(found: Int, expected: Int)
  | uneven_slice(slice: Int, found: Int, expected: Int)
  | no_readings

pub fn Problem.message(self) -> Text {
  match self {
    :not_a_reading(word) => "\"{word}\" isn't a density reading"
    :missing_reading => "a reading is missing beside a comma"
    :carriage_return => "lines have to end in LF or CR LF, and not in CR alone"
    :uneven_row(found, expected) =>
      "this row has {found.with_noun("reading", "readings")}, but the first has {expected}"
    :uneven_slice(slice, found, expected) =>
      "slice {slice} has {found.with_noun("row", "rows")}, but the first has {expected}. "
        + "A slice ends at a blank line, a line with only a comment, or the end of a file."
    :no_readings => "there are no readings"
  }
}

// Collects a block a line at a time. The first row and the first slice set the size of the rest.
pub type Parser {
  readings: List<F64> = [],
  columns: Extent? = none,
  rows: Extent? = none,
  finished_slices: Int = 0,
  rows_in_open_slice: Int = 0,
  slices_in_earlier_files: Int = 0,
}

pub fn Parser.new() -> Parser { Parser {} }

pub fn Parser.add_line(edit self, line: [u8]) {
  // Such lines would all run into one row, and a comment would hide the rest of the file.
  if line.trim().has('\r') { fail Problem.carriage_return }

  (content, _) = line.cut('#')
  if error_mark_at(line[content.size..]) is some(mark) { fail Problem.not_a_reading(mark) }
  if content.trim().is_empty() { @end_slice() } else { @add_row(content) }
}

// A spreadsheet writes one of these in place of a reading that it couldn't work out.
const error_marks: List<Text> = ["#N/A", "#DIV/0!", "#VALUE!", "#REF!", "#NAME?", "#NUM!", "#NULL!"]

// Returns the mark that the text starts with, unless that's just the start of a longer word.
fn error_mark_at(text: [u8]) -> Text? {
  mark = try error_marks.first_where(mark => text.starts_with(mark))
  if text.get(mark.size) is some(next) and next.is_letter() { none } else { mark }
}

fn Parser.add_row(edit self, row: [u8]) {
  start = @readings.size

  // A row that has commas is split only at them, so that the decimal commas in "2,65 2,70" are
  // refused, and not read as four readings.
  if row.has(',') {
    for field in row.split(',') { @readings.push(parse_reading(field.trim())) }
  } else {
    for word in row.words() { @readings.push(parse_reading(word)) }
  }

  found = @readings.size - start
  expected = @columns else found
  if found != expected { fail Problem.uneven_row(found, expected) }
  @columns = found
  @rows_in_open_slice += 1
}

fn parse_reading(word: [u8]) -> F64 {
  if word.is_empty() { fail Problem.missing_reading }
  if word.to_float() is some(reading) and reading.abs() <= max_reading { return reading }
  fail Problem.not_a_reading(word.utf8_lossy().first_bytes(40))
}

// Does nothing if no row has been added since the last slice ended.
fn Parser.end_slice(edit self) {
  found = Extent.of(@rows_in_open_slice) else return
  expected = @rows else found
  if found != expected {
    fail Problem.uneven_slice(@finished_slices + 1, found, expected)
  }

  @rows = found
  @finished_slices += 1
  @rows_in_open_slice = 0
}

// An empty file is refused, since it's most likely a slice that was lost.
pub fn Parser.end_file(edit self) {
  @end_slice()
  if @finished_slices == @slices_in_earlier_files { fail Problem.no_readings }
  @slices_in_earlier_files = @finished_slices
}

pub fn Parser.finish(take self) -> Block {
  (some(columns), some(rows)) = (@columns, @rows) else panic("no file has been read")
  Block { grid: Grid { columns, rows, slices: @finished_slices }, readings: take @readings }
}

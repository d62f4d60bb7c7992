fn parse(text: [u8]) -> Block {
  var parser = Parser.new()
  for line in text.split('\n') { parser.add_line(line) }
  parser.end_file()
  parser.finish()
}

test "blank lines end slices, and comments after readings don't" {
  block = parse("# a scan\n\n1 2\t3 # between rows\n4,\t5 , 6 # note\n\n \n-7 8.5 9e1\n0 0 0\n\n")
  expect block.grid == Grid { columns: 3, rows: 2, slices: 2 }
  expect block.readings == [1, 2, 3, 4, 5, 6, -7, 8.5, 90, 0, 0, 0]
}

// Ways to part two slices.
const dividers: List<Text> = [
  "\n", "# slice 2\n", "#\n", " \t# 1 2\r\n", "\n# a\n \n", "# a\n# b\n",
]

test "a block reads the same whether blank lines, comment lines or both part its slices" {
  grid = Grid { columns: 2, rows: each(1, 2), slices: each(1..=3) }
  readings = List.filled_by(grid.cell_count(), i => F64(i))
  (margin, remark) = (each("", "# block 7\n"), each("", " # rescanned"))
  var text = copy margin
  for line, row in readings.chunks(2).list() {
    if line > 0 and line % grid.rows == 0 { text.add(each(dividers)) }
    text.add("{row[0]} {row[1]}{remark}\n")
  }

  expect parse(text + margin) == Block { grid, readings }
}

test "anything but a finite number is refused" {
  word = each("bone", "nan", "inf", "-inf", "1e999", "1e101", "1;2")
  expect parse("1 {word}") fails Problem.not_a_reading(word)
}

const spreadsheet_errors: List<Text> = [
  "#N/A", "#DIV/0!", "#VALUE!", "#REF!", "#NAME?", "#NUM!", "#NULL!",
]

// Marks that are in the same place in every slice leave the rest even, so nothing else notices.
test "a block with an error mark for any of its readings is refused" {
  (mark, marked_cells) = (each(spreadsheet_errors), each(1..16))
  (separator, ending) = (each(" ", "\t", ",", " , "), each("", "\r", " # remark", "#remark"))
  cells = List.filled_by<Text>(4, i => if (marked_cells >> i) % 2 == 1 { mark } else { "7" })
  slice = cells.chunks(2).map(row => "{row.join(separator)}{ending}\n").join("")
  expect parse("{slice}\n{slice}") fails Problem.not_a_reading(mark)
}

test "a # that starts no error mark starts a comment, which may hold one" {
  mark = each(spreadsheet_errors)
  comment = each("# {mark}", "#{mark}", "#was {mark}", "{mark}ny", mark.lower_ascii(), "#NUMBER 2")
  expect parse("1 2 {comment}\n{comment}\n3,4{comment}") == parse("1 2\n\n3 4")
}

expect parse("2,65 2,70") fails Problem.not_a_reading("65 2")
expect parse("1,,2") fails Problem.missing_reading
expect parse("1,2,") fails Problem.missing_reading
expect parse("1 2\r3\r") fails Problem.carriage_return
expect parse("1 2 # first\r3 4\r") fails Problem.carriage_return
expect parse("1 2\n3") fails Problem.uneven_row(1, 2)
expect parse("1\n2\n\n3") fails Problem.uneven_slice(2, 1, 2)
expect parse("1\n\n2\n3\n\n4") fails Problem.uneven_slice(2, 2, 1)
expect parse("1\n2\n\n3\n# a remark between two rows\n4") fails Problem.uneven_slice(2, 1, 2)
expect parse("# nothing\n\n") fails Problem.no_readings

test "a damaged block is refused, or has every reading" (position: u16, new_byte: u8?) {
  var text = copy "1 2\n3,4\n\n5 6 # c\n7 8\n".bytes
  index = Int(position) % text.size
  if new_byte is some(byte) { text[index] = byte } else { text.truncate(index) }
  block = parse(text) catch _ { return }
  words = text.split('\n').map(line => line.cut('#').0.replace(",", " ").words().count())
  expect block.readings.size == words.sum()
}

// Each slice is given as the lengths of its rows. These are all that have up to two rows of two.
const slice_shapes: List<List<Int>> = [[1], [2], [1, 1], [1, 2], [2, 1], [2, 2]]

test "a block is read only if all its rows and slices are even, in one file or several" {
  slices = List.filled_by(each(1..=3), _ => copy each(slice_shapes))
  texts = slices.map(rows => rows.map(length => "7 ".repeat(length)).join("\n"))
  var parser = Parser.new()
  is_even =
    slices.all(rows => rows.size == slices[0].size and rows.all(length => length == slices[0][0]))
  for file in if each(true, false) { texts } else { [texts.join("\n\n")] } {
    {
      for line in file.split('\n') { parser.add_line(line) }
      parser.end_file()
    } catch problem {
      expect not is_even and problem is :uneven_row(_, _) | :uneven_slice(_, _, _)
      return
    }
  }

  expect is_even
  expect parser.finish().grid
    == Grid { columns: slices[0][0], rows: slices[0].size, slices: slices.size }
}

test "a block that's written reads back the same" {
  grid = Grid { columns: each(1..3), rows: each(1..3), slices: each(1..4) }
  readings = List.filled_by(grid.cell_count(), i => F64(i) / 3 - 1)
  var text = List<u8>()
  write_slices(grid, readings, piece => text.extend(piece))
  expect parse(text) == Block { grid, readings }
}

expect is_shuffled(["scan7/s1.csv", "scan7/s10.csv", "scan7/s2.csv"])
expect not is_shuffled(["s1.csv", "s2.csv", "s10.csv"]) and not is_shuffled(["s10", "s9", "s8"])
expect is_shuffled(["s1", "s3", "middle", "s2"]) and not is_shuffled(["s1", "middle", "s2"])

test "slices are shuffled just when their numbers turn back, whatever else is in the names" {
  (before, after) = (each("", "s", "block7/2027_"), each("", ".csv", "_16bit.csv", "/v2.f32"))
  numbers = List.filled_by(3, _ => each(1, 2, 10))
  var names = numbers.map(number => "{before}{number}{after}")
  if each(false, true) { names.push("last.csv") }
  turns_back = (numbers[1] - numbers[0]) * (numbers[2] - numbers[1]) < 0
  expect is_shuffled(names.map(name => name[..])) == turns_back
}

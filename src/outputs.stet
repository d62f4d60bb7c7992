// Tells the files that an output may replace from those that could be somebody's readings.

// How much of a file's start is looked at.
pub const sample_size = 1 << 20

// Only what the program could draw again is expendable. Asking whether a file parses as readings
// wouldn't do, since a scan that's damaged or in another format is no easier to get back.
pub fn is_expendable(start: [u8]) -> Bool {
  // A file that begins as readings could is kept, whatever comes after that.
  claim if not start.is_empty() and can_begin_readings(start[0]) { not result }

  start.is_empty() or start.starts_with("<svg ") or start.starts_with("P6\n") or is_map(start)
}

// These begin a number, a lost reading, a comment, a blank line or a byte-order mark.
spec fn can_begin_readings(byte: u8) -> Bool {
  byte is '0'..='9' | '+' | '-' | '.' | ',' | '#' | ' ' | '\t' | '\r' | '\n' | 0xef
}

// Only its dashes tell a CSV map from a slice of readings. The last line may have been cut short,
// as in the middle of "-50", so it isn't looked at.
fn is_map(start: [u8]) -> Bool {
  (lines, some(_)) = start.cut_last('\n') else return false
  fields = lines.split('\n').list().flat_map(line => line.split(',').list())
  fields.any(field => field == "-") and fields.all(field => field == "-" or is_thickness(field))
}

fn is_thickness(field: [u8]) -> Bool {
  not field.is_empty() and field.all(byte => byte.is_digit() or byte == '.')
}

test is_expendable {
  ""                 => true
  "<svg xmlns="      => true
  "P6\n16 12\n255\n" => true
  "-,0.5\n2,-\n"     => true
  "1,0.5\n2,3\n"     => false
  "1 9\n"            => false
  "-50,9\n"          => false
  "1,9\n-"           => false
  "-,1\n-5,9\n"      => false
  "-,1\n\n2,9\n"     => false
  "-,1\r\n"          => false
  "left,-\n1,9\n"    => false
}

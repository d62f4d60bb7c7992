// Tells the files that an output may replace from those that could be somebody's readings.

// How much of a file's start is looked at.
pub const sample_size = 16

// Only a picture is expendable. Asking whether a file parses as readings wouldn't do, since a scan
// that's damaged or in another format is no easier to get back. Nor can a CSV map be told from a
// slice that has dashes for its lost readings.
pub fn is_expendable(start: [u8]) -> Bool {
  // A file that begins as readings could is kept, whatever comes after that.
  claim if not start.is_empty() and can_begin_readings(start[0]) { not result }

  start.is_empty() or start.starts_with("<svg ") or start.starts_with("P6\n")
}

// These begin a number, a lost reading, a comment, a blank line or a byte-order mark.
spec fn can_begin_readings(byte: u8) -> Bool {
  byte is '0'..='9' | '+' | '-' | '.' | ',' | '#' | ' ' | '\t' | '\r' | '\n' | 0xef
}

test is_expendable {
  ""                 => true
  "<svg xmlns="      => true
  "P6\n16 12\n255\n" => true
  "-,0.5\n2,-\n"     => false
  "1,0.5\n2,3\n"     => false
  "1 9\n"            => false
  "-50,9\n"          => false
  "1,9\n-"           => false
  "-,1\n-5,9\n"      => false
  "-,1\n\n2,9\n"     => false
  "-,1\r\n"          => false
  "left,-\n1,9\n"    => false
}

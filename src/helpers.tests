import ./recording { Reader, Recording }

// Reads a recording whose lines are separated by line breaks or semicolons.
pub fn parse(text: Str) -> Recording {
  var reader = Reader.new()
  for line in text.replace(";", "\n").lines() { reader.read_line(line) }
  reader.finish()
}

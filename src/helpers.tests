import ./frame { Frame }
import ./recording { Reader, Recording }

// Reads a recording whose lines are separated by line breaks or semicolons.
pub fn parse(text: Str) -> Recording {
  var reader = Reader.new()
  for line in text.replace(";", "\n").lines() { reader.read_line(line) }
  reader.finish()
}

// With only three functions, generated frames often repeat one or recurse.
pub type FewFunctions = Int where 0 <= it <= 2
pub type Step = enter(FewFunctions) | exit | wait(u8)

pub fn play(steps: [Step]) -> Frame {
  var played = Frame.new(), depth = 0
  for step in steps {
    match step {
      :enter(function) => {
        played.enter(function)
        depth += 1
      }
      :exit => if depth > 0 {
        played.exit()
        depth -= 1
      }
      :wait(micros) => played.advance(played.duration + micros)
    }
  }

  played.finish()
  played
}

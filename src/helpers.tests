import ./baseline { Baseline }
import ./callers { Library }
import ./frame { Frame, Micros, OpenFrame, SceneId, no_scene }
import ./recording { Reader, Recording }

// Reads a recording whose lines are separated by line breaks or semicolons.
pub fn parse(text: Str) -> Recording {
  var reader = Reader.new()
  reader.read("{text.replace(";", "\n")}\n")
  reader.finish()
}

// With only three functions, generated frames often repeat one or recurse.
pub type FewFunctions = Int where 0 <= it <= 2
pub type Step = enter(FewFunctions) | exit | wait(u8)

pub fn play(steps: [Step], scene: SceneId = no_scene) -> Frame {
  var played = OpenFrame.new(scene), depth = 0
  for step in steps {
    match step {
      :enter(function) => {
        played.enter(function)
        depth += 1
      }
      :exit => if depth > 0 {
        played.exit()
        depth -= 1
      }
      :wait(micros) => played.advance(played.duration + micros)
    }
  }

  played.finish()
}

// Writes a recording from a sketch of each frame. In "update( 5 gc( 3 ) ) 2", update runs for 5
// microseconds and then calls gc for 3, and the frame ends with 2 of idle time. A sketch that
// begins like "level 1:" names a scene, for that frame and those after it.
pub fn sketch_lines(frames: [Str]) -> Text {
  var text = "", now = 0, stack = List<Str>()
  for sketched in frames {
    (before, after) = sketched.cut(':')
    if after is not none { text.add("{now} scene {before}\n") }
    outline = after else before
    text.add("{now} frame\n")
    for word in outline.words() {
      if word.strip_suffix("(") is some(name) {
        stack.push(name)
        text.add("{now} enter {name}\n")
      } else if word == ")" {
        text.add("{now} exit {stack.pop() else panic("a sketch's brackets match")}\n")
      } else {
        now += word.to_int() else panic("a sketch has only calls and times")
      }
    }

    text.add("{now} end\n")
  }

  text
}

pub fn sketch(frames: [Str]) -> Recording { parse(sketch_lines(frames)) }

pub fn library_of(recorded: Recording, names: [Str]) -> Library {
  Set.of(names.filter_map(name => Size.of(try recorded.names.find_where(each => each == name))))
}

// Takes all the frames as one scene.
pub fn baseline_of(frames: [Frame], budget: Micros, library: Library = Set()) -> Baseline {
  Baseline.new(frames, List.filled_by(frames.size, at => at), budget, library)
}

pub type FewScenes = Int where 0 <= it <= 2

pub fn play_scenes(plays: [(FewScenes, List<Step>)]) -> List<Frame> {
  plays.map(((scene, steps)) => play(steps, scene))
}

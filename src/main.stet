// The command line, and all of the program's input and output.
import cli
import io
import printf
import system
import ./analysis { Analysis }
import ./callers { Library }
import ./chart
import ./frame { Micros, SceneId, max_micros }
import ./listing
import ./recording { BadLine, Reader, Recording }
import ./sample

// No warning has a character that a terminal would act on.
claim before io.print_error(text) {
  every char in text.chars.remaining() { not char.is_unsafe_to_print() }
}

claim never uses Stderr except [io.print_error]

// Finds out why a game's frames are slow, from a recording of its calls.
type Command =
  | chart(file: cli.FileOrDash, Options)  // draw the frames and their stutters as an SVG
  | list(file: cli.FileOrDash, Options)   // list each slow frame, and what accounts for it
  | sample(SampleOptions)                 // print a made-up recording, to try the other commands on

type Budget = Duration where 1 <= it.micros() <= max_micros, "must be from 1us to 31,000 years"

data Options {
  budget: Budget = 16667us,  // the time that a frame may take, such as 33.3ms
  out: cli.File?,            // save to this file, and don't print
  skip: List<Text>,          // leave out this scene's frames
  library: List<Text>,       // blame this function's caller in its place
}

type FrameCount = Int where it >= 1, "must be at least 1"

data SampleOptions {
  frames: FrameCount = 2000,  // how many frames to record
}

Command is cli.Cli

Options is cli.Cli {
  budget as "-b --budget TIME",
  out as "-o --out FILE",
  skip as "--skip NAME",
  library as "--library NAME"
}

table ExitCode  | number: u8 {
  bad_recording | 1
  bad_request   | 2
  lost_output   | 3
}

data Failure { code: ExitCode, message: Text }

fn warn(message: Str) {
  io.print_error(printf.replace_control_chars("slowframes: {message}"))
}

fn parse(file: cli.FileOrDash) -> Recording {
  var reader = Reader.new()
  for piece in io.reader_or_stdin(file.path()) { reader.read(piece) }
  reader.finish()
}

fn read_recording(file: cli.FileOrDash) -> Recording {
  recorded = parse(file) catch e {
    match e {
      BadLine(bad) => fail Failure {
        code: :bad_recording,
        message: "line {bad.line_number}: {bad.problem.message()}",
      }
      io.Error(reason) => fail Failure { code: :bad_request, message: "{reason}" }
    }
  }

  if recorded.frames.is_empty() {
    fail Failure { code: :bad_recording, message: "the recording has no complete frame" }
  }

  for warning in recorded.warnings() { warn(warning) }
  recorded
}

fn scenes_to_skip(recorded: Recording, names: [Text]) -> Set<SceneId> {
  scenes = recorded.scenes()
  var skipped = Set<SceneId>()
  for name in Set.of(names) {
    if scenes.get(name) is some(scene) {
      skipped.add(scene)
    } else {
      warn("no frame is in scene `{name}`")
    }
  }

  skipped
}

fn find_library(recorded: Recording, names: [Text]) -> Library {
  var library: Library = Set()
  if names.is_empty() { return library }  // That saves a pass over every call.

  functions = recorded.functions()
  for name in Set.of(names) {
    if functions.get(name) is some(function) {
      library.add(function)
    } else {
      warn("no frame calls `{name}`")
    }
  }

  library
}

// Standard input is a file too, after `< game.rec`.
fn is_recording(output: Path, file: cli.FileOrDash) -> Bool {
  if file.path() is some(input) { return io.is_same_file(input, output) }

  :ok(redirected) = Stdin.stat_file() else return false
  io.stat(output) is some(existing) and existing.is_same_file(redirected)
}

fn refuse_overwrite(file: cli.FileOrDash, out: cli.File?) {
  output = out?.path() else return
  is_same = is_recording(output, file) catch e {
    fail Failure { code: :bad_request, message: "{e}" }
  }

  if is_same {
    fail Failure { code: :bad_request, message: "--out would replace the recording" }
  }
}

fn write_output(out: cli.File?, text: Str) {
  io.save_or_print(out?.path(), add => add(text)) catch e {
    fail Failure { code: :lost_output, message: "{e}" }
  }
}

fn report(file: cli.FileOrDash, options: Options, present: fn(Recording, Analysis) -> Text) {
  refuse_overwrite(file, options.out)
  recorded = read_recording(file)
  skipped = scenes_to_skip(recorded, options.skip)
  library = find_library(recorded, options.library)
  if recorded.frames.all(frame => skipped.has(frame.scene)) {
    fail Failure { code: :bad_request, message: "every frame is skipped" }
  }

  found = Analysis.new(recorded.frames, options.budget.micros(), skipped, library)
  write_output(options.out, present(recorded, found))
}

fn print_sample(options: SampleOptions) {
  var game = sample.Game.new()
  io.with_stdout(add => for _ in 0..options.frames { add(game.play_frame().0) }) catch e {
    fail Failure { code: :lost_output, message: "{e}" }
  }
}

fn run(command: Command) {
  match command {
    :chart(file, options) => report(file, options, chart.draw)
    :list(file, options) => report(file, options, listing.write)
    :sample(options) => print_sample(options)
  }
}

fn main() -> u8 {
  command = cli.read<Command>("slowframes") catch e { return cli.report(e) }
  run(command) catch failure {
    return io.report(failure.code.number, "slowframes: {system.unquoted_line(failure.message)}")
  }

  0
}

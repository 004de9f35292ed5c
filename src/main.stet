// The lace command. Only this module and pictures.stet touch files and the terminal.
import cli
import io
import system
import ./ground { Ground, Length, Pairs, Repeats }
import ./pattern
import ./pictures { Picture }
import ./preview
import ./sheet
import ./strip { Strip }
import ./tracing

// Repeats a bobbin lace ground into a strip. Prints the order in which to work its pins, and saves
// pins.svg and preview.svg in FOLDER.
data Options {
  ground: cli.File,
  folder: cli.File,
  pairs: Pairs?,      // how many pairs wide the strip is
  repeats: Repeats?,  // how many tiles long it is
  length: Length?,    // or how many millimeters, which also says how much thread to wind
  colors: Text?,      // the threads' colors from the left, as in red,ivory,#c0ffee
} where length is none or repeats is none, "--length and --repeats can't be used together"

Options is cli.Cli { ground as "GROUND", folder as "FOLDER" }

// Each holds the message for the user.
type Failure = refused(Text) | bad_usage(Text) | write_failed(Text)

// Nothing is saved for a ground that's refused.
claim before io.make_folders(_, _) { Strip.new returned _ and preview.draw returned _ }
claim before pictures.save(_, _, _) { Strip.new returned _ and preview.draw returned _ }

// The folder is only removed after a failed save.
claim before io.remove_folder_if_empty(_, _) { pictures.save failed _ }

claim never uses files except [
  io.read_text,
  io.is_same_file,
  io.stat,
  io.make_folders,
  io.Folder.open_to_edit,
  io.remove_folder_if_empty,
  pictures.save,
]

// The ground's file, with any settings that the command line overrides.
fn read_ground(options: Options) -> Ground {
  text = io.read_text(options.ground.path()) catch e { fail Failure.bad_usage("{e}") }
  var given = ground.parse(text) catch e { fail Failure.refused("{options.ground.text()}: {e}") }
  if options.pairs is some(pairs) { given.pairs = pairs }
  if options.repeats is some(repeats) { given = Ground { ..given, repeats, length: none } }
  if options.length is some(length) { given = given.made_to(length) }
  if options.colors is some(list) {
    given.colors = ground.parse_colors(list.split(',').list()) catch e {
      fail Failure.bad_usage("--colors: {e}")
    }
  }

  given
}

fn save_pictures(options: Options, first: Picture, second: Picture) {
  path = options.folder.path()
  (folder, is_new) = open_folder(path) catch e {
    fail Failure.write_failed("{e}, so {first.name} and {second.name} can't be saved")
  }

  for name in [first.name, second.name] {
    if io.is_same_file(options.ground.path(), "{path}/{name}") {
      fail Failure.bad_usage("saving {name} would overwrite the ground")
    }
  }

  pictures.save(folder, first, second) catch e {
    // The picture's failure is the one to report, even if the folder can't be removed.
    if is_new {
      _ = io.remove_folder_if_empty(path) catch _ {}
    }

    fail e
  }
}

// Also says whether the folder had to be made.
fn open_folder(path: Path) -> (io.Folder, Bool) {
  is_new = io.stat(path) is none
  io.make_folders(path)
  (io.Folder.open_to_edit(path), is_new)
}

fn run(options: Options) {
  given = read_ground(options)
  strip = Strip(given) catch e { fail Failure.refused("{options.ground.text()}: {e}") }
  traced = tracing.follow(strip)
  pins = pattern.draw(given, strip)
  threads = preview.draw(given, strip, traced) catch e {
    fail Failure.refused("{options.ground.text()}: {e}")
  }

  save_pictures(
    options,
    Picture { name: "pins.svg", svg: pins },
    Picture { name: "preview.svg", svg: threads },
  ) catch io.Error(e) {
    fail Failure.write_failed("{e}")
  }

  io.with_stdout(add => add(sheet.write(given, strip, traced))) catch e {
    fail Failure.write_failed("the output is incomplete: {e}")
  }
}

fn report(exit_code: u8, message: Str) -> u8 {
  io.report(exit_code, "lace: {system.unquoted_line(message)}")
}

fn main() -> u8 {
  options = cli.read<Options>("lace") catch e { return cli.report(e) }
  run(options) catch failure {
    return match failure {
      :refused(message) => report(1, message)
      :bad_usage(message) => report(2, message)
      :write_failed(message) => report(3, message)
    }
  }

  0
}

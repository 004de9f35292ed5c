// The lace command. It reads the ground and prints the sheet, and leaves the folder to saving.stet.
import cli
import io
import system
import ./ground { Ground, Length, Order, Pairs, Repeats }
import ./pages { Paper }
import ./pattern
import ./preview
import ./saving { Drawn }
import ./sheet
import ./strip { Strip }
import ./tracing

// Repeats a bobbin lace ground into a strip. Prints the order in which to work its pins, and saves
// pins.svg and preview.svg in FOLDER.
data Options {
  ground: cli.File,
  folder: cli.File,
  pairs: Pairs?,      // how many pairs wide the strip is
  repeats: Repeats?,  // how many tiles long it is
  length: Length?,    // or how many millimeters, which also says how much thread to wind
  colors: Text?,      // the threads' colors from the left, as in red,ivory,#c0ffee
  paper: Paper?,      // also save pin-pages.html, to print on this paper
  order: Order?,      // work the pins diagonally, which is the default, or across in rows
} where length is none or repeats is none, "--length and --repeats can't be used together"

Options is cli.Cli {
  ground as "GROUND", folder as "FOLDER", paper as "--paper", order as "--order"
}

// Each holds the message for the user.
type Failure = refused(Text) | bad_usage(Text) | write_failed(Text)

// Nothing is saved for a ground that's refused.
claim before saving.save(_, _, _) { Strip.new returned _ and preview.draw returned _ }
claim before saving.save(_, _, _) { draw_pages returned _ }
claim never uses files except [io.read_text, saving.save]

// The ground's file, with any settings that the command line overrides.
fn read_ground(options: Options) -> Ground {
  text = io.read_text(options.ground.path()) catch e { fail Failure.bad_usage("{e}") }
  var given = ground.parse(text) catch e { fail Failure.refused("{options.ground.text()}: {e}") }
  if options.pairs is some(pairs) { given.pairs = pairs }
  if options.repeats is some(repeats) { given = Ground { ..given, repeats, length: none } }
  if options.length is some(length) { given = given.made_to(length) }
  if options.order is some(order) { given.order = order }
  if options.colors is some(list) {
    given.colors = ground.parse_colors(list.split(',').list()) catch e {
      fail Failure.bad_usage("--colors: {e}")
    }
  }

  given
}

// The pages, if they were asked for.
fn draw_pages(options: Options, given: Ground, strip: Strip) -> Text? {
  claim if succeeds and options.paper is not none { pages.draw returned _ }

  paper = try options.paper
  pages.draw(given, strip, paper) catch e { fail Failure.refused("{options.ground.text()}: {e}") }
}

fn run(options: Options) {
  given = read_ground(options)
  strip = Strip(given) catch e { fail Failure.refused("{options.ground.text()}: {e}") }
  traced = tracing.follow(strip)
  pin_pages = draw_pages(options, given, strip)
  pins = pattern.draw(given, strip)
  threads = preview.draw(given, strip, traced) catch e {
    fail Failure.refused("{options.ground.text()}: {e}")
  }

  drawn = Drawn { pattern: pins, preview: threads, pages: pin_pages }
  saving.save(drawn, options.folder.path(), options.ground.path()) catch e {
    if e is :would_overwrite_ground(_) { fail Failure.bad_usage("{e}") }
    fail Failure.write_failed("{e}")
  }

  io.with_stdout(add => sheet.write(given, strip, traced, piece => add(piece))) catch e {
    fail Failure.write_failed("the output is incomplete: {e}")
  }
}

fn report(exit_code: u8, message: Str) -> u8 {
  io.report(exit_code, "lace: {system.unquoted_line(message)}")
}

fn main() -> u8 {
  options = cli.read<Options>("lace") catch e { return cli.report(e) }
  run(options) catch failure {
    return match failure {
      :refused(message) => report(1, message)
      :bad_usage(message) => report(2, message)
      :write_failed(message) => report(3, message)
    }
  }

  0
}

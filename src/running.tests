// Runs the real main on a simulated machine, for the tests of the whole command.
import server/scenarios
import ./main
import ./samples

pub const small_strip: Str = "--pairs 3 --repeats 1"

// The machine starts with one file, which is named torchon.
pub fn with_tool(scene: fn()) {
  scenarios.run(main.main, autostart: false, files: [("torchon", samples.torchon_file)], scene)
}

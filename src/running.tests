// Runs the real main on a simulated machine, for the tests of the whole command.
import server/scenarios
import ./main

const torchon: Str = embed "../grounds/torchon.lace"

pub const small_strip: Str = "--pairs 3 --repeats 1"

// The machine starts with one file, which is named torchon.
pub fn with_tool(scene: fn()) {
  scenarios.run(main.main, autostart: false, files: [("torchon", torchon)], scene)
}

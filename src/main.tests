// These tests run the real main on a simulated machine.
import server/scenarios { CommandResult, run_command, start_command, write_file }

const torchon: Str = embed "../grounds/torchon.lace"

fn with_tool(scene: fn()) {
  scenarios.run(main, autostart: false, files: [("torchon", torchon)], scene)
}

test "reads a ground" with scenarios {
  with_tool(() => {
    expect run_command("torchon") == CommandResult { stdout: "Torchon ground: 78 pins\n" }
    expect run_command("--help").stdout.contains("usage")
  })
}

test "a mistake in the file exits with 1, and a missing file with 2" with scenarios {
  with_tool(() => {
    write_file("bad", "tile 2")
    expect run_command("bad") == CommandResult {
      exit_code: 1,
      stderr: "lace: bad: line 1: 2 should be two numbers, as in 1,2\n",
    }

    expect run_command("x")
      == CommandResult { exit_code: 2, stderr: "lace: \"x\": no such file or folder\n" }
  })
}

test "a reader that goes away ends the tool with 141" with scenarios {
  with_tool(() => {
    process = start_command("torchon")
    process.close_output()
    expect process.wait_for_exit(1m) == 141
  })
}

// The command's options and exit codes. Its other tests are in sheet.tests, limits.tests,
// saving.tests and locked_folder.tests.
import server/scenarios { CommandResult, read_file, run_command, start_command, write_file }
import ./occupants { picture_names, svg_names }
import ./running { small_strip, with_tool }
import ./samples { torchon_file }

// Options.

test "the sheet and both pictures are of the strip that the options ask for" with scenarios {
  given = Ground { ..samples.torchon(), pairs: 3, repeats: 2, colors: [:named(:teal)] }
  strip = Strip(given)
  traced = tracing.follow(strip)
  (stdout, pins, threads) = (
    samples.sheet_of(given, strip, traced),
    pattern.draw(given, strip),
    preview.draw(given, strip, traced),
  )
  with_tool(() => {
    expect run_command("torchon out --pairs 3 --repeats 2 --colors teal")
      == CommandResult { stdout }
    expect read_file("out/pins.svg") == pins and read_file("out/preview.svg") == threads
  })
}

test "either option for the size overrides either line" with scenarios {
  line = each("repeats 8", "length 1000000")
  (option, third_line) = each(("--repeats 3", ""), ("--length 21", "30 mm long"))
  with_tool(() => {
    write_file("sized", torchon_file.replace("repeats 8", line))
    outcome = run_command("sized out {option}")
    lines = outcome.stdout.lines()
    expect lines[1] == "12 pairs, 3 repeats, 33 stitches, 6 turns" and lines[2] == third_line

    expect run_command("torchon plain --repeats 3").exit_code == 0
    expect svg_names.all(name => read_file("out/{name}") == read_file("plain/{name}"))
  })
}

test "asking for the diagonal order changes nothing" with scenarios {
  (line, option) = each(("order diagonal", ""), ("order rows", "--order diagonal"))
  with_tool(() => {
    write_file("asked", "{torchon_file}{line}")
    outcome = run_command("asked out {small_strip} --paper a4 {option}")
    expect outcome.exit_code == 0
      and outcome == run_command("torchon plain {small_strip} --paper a4")
    expect picture_names.all(name => read_file("out/{name}") == read_file("plain/{name}"))
  })
}

test "a length and repeats can't both be given as options" with scenarios {
  with_tool(() => {
    outcome = run_command("torchon out --length 500 --repeats 4")
    expect outcome.exit_code == 2 and outcome.stdout == ""
    expect outcome.stderr.contains("--length and --repeats")
  })
}

test "a wrong option exits with 2" with scenarios {
  option = each(
    "--pairs 1",
    "--repeats 0",
    "--pairs 1000001",
    "--length 0",
    "--length 1000001",
    "--length 2.5",
    "--colors red,,blue",
    "--paper a3",
    "--order columns",
    "--order row",
    "--wide",
  )
  with_tool(() => {
    outcome = run_command("torchon out {option}")
    expect outcome.exit_code == 2 and outcome.stdout == ""
    expect outcome.stderr.contains(option.cut(' ').0)
  })
}

// Grounds that are refused.

test "a mistake in the file exits with 1, and a missing file with 2" with scenarios {
  with_tool(() => {
    write_file("bad", "tile 2")
    expect run_command("bad out") == CommandResult {
      exit_code: 1,
      stderr: "lace: bad: line 1: 2 should be two numbers, as in 1,2\n",
    }

    expect run_command("x out")
      == CommandResult { exit_code: 2, stderr: "lace: \"x\": no such file or folder\n" }
  })
}

test "a wrong order in the file is a mistake, even if the option overrides it" with scenarios {
  option = each("", "--order rows")
  with_tool(() => {
    write_file("bad", "{torchon_file}order columns")
    stderr = "lace: bad: line 9: expected: order rows, or order diagonal\n"
    expect run_command("bad out {option}") == CommandResult { exit_code: 1, stderr }
  })
}

test "a circular ground is refused" with scenarios {
  with_tool(() => {
    write_file("loop", "tile 2,1\nstitch a at 0,0 CT to 1,0 0,1\nstitch b at 1,0 CT to 0,0 1,1")
    stderr = "lace: loop: circular dependency: b feeds a feeds b, so none can be worked first\n"
    expect run_command("loop out") == CommandResult { exit_code: 1, stderr }
    expect read_file("out/pins.svg") is none
  })
}

test "a ground whose threads can't be drawn apart is refused" with scenarios {
  with_tool(() => {
    write_file("flat", "{torchon_file}grid 1000000,0.1")
    stderr =
      "lace: flat: the pins are too crowded to draw the threads apart, so space them more evenly\n"
    expect run_command("flat out --pairs 3 --repeats 1") == CommandResult { exit_code: 1, stderr }
    expect read_file("out/pins.svg") is none
  })
}

// Output that's lost.

test "a reader that goes away ends the tool with 141, and the new pictures stay" with scenarios {
  with_tool(() => {
    process = start_command("torchon out")
    process.close_output()
    expect process.wait_for_exit(1m) == 141
    expect svg_names.all(name => read_file("out/{name}") is not none)
  })
}

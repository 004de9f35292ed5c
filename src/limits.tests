// The limits on a strip's size, in the order that the command applies them.
import server/scenarios { CommandResult, main_host, read_file, run_command, write_file }
import ./occupants { pages_path, snapshot }
import ./running { small_strip, with_tool }
import ./samples { rose_file, torchon_file, torchon_file_with }

test "a mistake or a flaw is reported before the size" with scenarios {
  circle = """
    tile 2,2
    stitch a at 0,0 CT to 1,0 -1,0
    stitch b at 1,0 CT to 1,1 1,-1
    stitch c at 1,1 CT to 0,1 2,1
    stitch d at 0,1 CT to 0,0 0,2
    """
  (text, reason) = each((circle, "circular"), ("{torchon_file}grid", "expected: grid"))
  with_tool(() => {
    write_file("bad", text)
    outcome = run_command("bad out --pairs 1000000 --repeats 1000000")
    expect outcome.exit_code == 1 and outcome.stdout == "" and outcome.stderr.contains(reason)
  })
}

// Pins.

test "a strip with one pin too many is refused" with scenarios {
  with_tool(() => {
    outcome = run_command("torchon out --pairs 10 --repeats 9091")
    expect outcome.exit_code == 1 and outcome.stdout == ""
    expect outcome.stderr
      == "lace: torchon: the strip would have 100,001 pins, and the most is 100,000\n"
    expect not main_host().edit_disk(disk => disk.is_folder("out"))
  })
}

test "the size that counts is the one after the options override the file" with scenarios {
  (options, pins) = each(
    ("", "100,012"),
    ("--repeats 1000000", "44,000,000"),
    ("--pairs 1000000 --repeats 1", "3,000,002"),
  )
  with_tool(() => {
    write_file("long", rose_file.replace("repeats 4", "repeats 2273"))
    stderr = "lace: long: the strip would have {pins} pins, and the most is 100,000\n"
    expect run_command("long out {options}") == CommandResult { exit_code: 1, stderr }
  })
}

test "options can make a huge strip of a small one, or a small of a huge" with scenarios {
  with_tool(() => {
    stderr = "lace: torchon: the strip would have 1,000,001,000,000 pins, and the most is 100,000\n"
    expect run_command("torchon out --pairs 1000000 --repeats 1000000")
      == CommandResult { exit_code: 1, stderr }

    huge = torchon_file.replace("pairs 12", "pairs 1000000").replace("repeats 8", "repeats 1000000")
    write_file("huge", huge)
    outcome = run_command("huge out --pairs 3 --repeats 1")
    expect outcome.exit_code == 0 and outcome == run_command("torchon out --pairs 3 --repeats 1")
  })
}

test "a length has the limit on pins that its repeats have" with scenarios {
  (grid, length, pins) = each(("5", 90_901, "100,001"), ("0.1", 1_000_000, "55,000,000"))
  with_tool(() => {
    write_file("long", "{torchon_file}grid {grid}")
    stderr = "lace: long: the strip would have {pins} pins, and the most is 100,000\n"
    expect run_command("long out --pairs 10 --length {length}")
      == CommandResult { exit_code: 1, stderr }
  })
}

// Moves.

test "too many moves are refused with their count, unless there are too many pins" with scenarios {
  tens = torchon_file_with("CT".repeat(10), "CT".repeat(10))
  (text, options, reason) = each(
    (tens, "--pairs 99 --repeats 1000", "1,964,000 moves, and the most is 1,000,000"),
    (tens, "--pairs 10 --repeats 9091", "100,001 pins, and the most is 100,000"),
    (
      torchon_file_with("{"CT".repeat(46)}LpRc", "CTpCT") + "edge TTpT",
      "--pairs 2 --repeats 9901",
      "1,000,001 moves, and the most is 1,000,000",
    ),
  )
  with_tool(() => {
    write_file("plaits", text)
    before = snapshot()
    expect run_command("plaits out {options}")
      == CommandResult { exit_code: 1, stderr: "lace: plaits: the strip would have {reason}\n" }
    expect snapshot() == before
  })
}

test "a strip of long plaits is refused for its moves, before its pages" with scenarios {
  with_tool(() => {
    write_file("plaits", torchon_file_with("CT".repeat(1000), "CTpCT"))
    stderr = "lace: plaits: the strip would have 32,096,000 moves, and the most is 1,000,000\n"
    expect run_command("plaits out --pairs 5 --length 80000 --paper a4 --order rows")
      == CommandResult { exit_code: 1, stderr }
    expect not main_host().edit_disk(disk => disk.is_folder("out"))
  })
}

test "options can bring plaits within the limit on moves" with scenarios {
  stdout = """
    Torchon ground
    3 pairs, 1 repeat, 2 stitches, 2 turns

    Pin  Pairs  Moves                  Stitch
      1  1-2    CTCTCTCTCTCTCTCTCTCTp  a
      2  1      TTp                    left turn
      3  3      TTp                    right turn
      4  2-3    CTCTCTCTCTCTCTCTCTCTp  b

    Thread  Ends at  Color
         1        5  red
         2        6  red
         3        2  red
         4        1  red
         5        4  red
         6        3  red

    """
  with_tool(() => {
    tens = torchon_file_with("CT".repeat(10), "CT".repeat(10))
    write_file("plaits", tens.replace("pairs 12\nrepeats 8", "pairs 99\nrepeats 1000\ncolors red"))
    expect run_command("plaits out {small_strip}") == CommandResult { stdout }
  })
}

// Pages.

test "more than 200 pages are refused" with scenarios {
  with_tool(() => {
    write_file("long", "{torchon_file}grid 50")
    stderr = "lace: long: the pattern would take more than 200 pages\n"
    expect run_command("long out --pairs 2 --length 60000 --paper a4")
      == CommandResult { exit_code: 1, stderr }
    expect not main_host().edit_disk(disk => disk.is_folder("out"))
  })
}

test "rows aren't refused where the diagonal order takes 111 pages" with scenarios {
  repeat: List<Text> = List.filled_by(6, i => "{2 * i + 1}-{2 * i + 2}".pad_end(7) + "CTpCT  a")
    + ["1      TTp    left turn"]
    + List.filled_by(5, i => "{2 * i + 2}-{2 * i + 3}".pad_end(7) + "CTpCT  b")
    + ["12     TTp    right turn"]
  ends = [12, 11, 15, 16, 8, 7, 19, 20, 4, 3, 23, 24, 1, 2, 22, 21, 5, 6, 18, 17, 9, 10, 14, 13]
  var stdout = "Tall\n12 pairs, 9 repeats, 99 stitches, 18 turns\n\nPin  Pairs  Moves  Stitch\n"
  for done in 0..117 {
    stdout.add("{done + 1}".pad_start(3) + "  {repeat[done % 13]}\n")
  }

  stdout.add("\nThread  Ends at  Color\n")
  for thread, end in ends {
    stdout.add("{thread + 1}".pad_start(6) + "{end}".pad_start(9) + "  red\n")
  }

  with_tool(() => {
    write_file(
      "tall",
      torchon_file.replace("Torchon ground", "Tall") + "grid 14.2,1500\ncolors red",
    )
    expect run_command("tall out --repeats 9 --paper a4 --order rows") == CommandResult { stdout }
    expect read_file(pages_path)?.contains(">Page 111 of 111<") == true
  })
}

// These tests run the real main on a simulated machine.
import server/scenarios {
  CommandResult, main_host, read_file, run_command, start_command, write_file,
}
import sim
import ./occupants {
  Occupant, any_occupant, contents_of, expect_failed_save, expect_pages_left, expect_saved, mode_of,
  occupy, old_picture, pages_name, pages_path, picture_names, private_picture, read_only, set_mode,
  snapshot, svg_names,
}
import ./reading
import ./running { small_strip, with_tool }
import ./samples {
  cloth_file, half_stitch_file, honeycomb_file, rose_file, torchon_file, torchon_file_with,
}

test "prints the working order, and where each thread ends" with scenarios {
  sheet = """
    Torchon ground
    3 pairs, 1 repeat, 2 stitches, 2 turns

    Pin  Pairs  Moves  Stitch
      1  1-2    CTpCT  a
      2  1      TTp    left turn
      3  3      TTp    right turn
      4  2-3    CTpCT  b

    Thread  Ends at  Color
         1        5  red
         2        6  #00ff00
         3        2  red
         4        1  #00ff00
         5        4  red
         6        3  #00ff00

    """
  with_tool(() => {
    expect run_command("torchon out --pairs 3 --repeats 1 --colors red,#00FF00")
      == CommandResult { stdout: sheet }
  })
}

test "dark threads keep their own colors" with scenarios {
  stdout = """
    Cloth and twist
    3 pairs, 1 repeat, 4 stitches, 4 turns

    Pin  Pairs  Moves  Stitch
      1  1      TTp    left turn
      2  1-2    CTCTp  out
      3  2-3    CTCTp  out
      4  3      TTp    right turn
      5  3      TTp    right turn
      6  2-3    CTCTp  back
      7  1-2    CTCTp  back
      8  1      TTp    left turn

    Thread  Ends at  Color
         1        1  black
         2        2  black
         3        3  #000080
         4        4  #27344b
         5        5  #606060
         6        6  ivory

    """
  with_tool(() => {
    write_file("cloth", cloth_file)
    chosen = "black,black,#000080,#27344b,#606060,ivory"
    expect run_command("cloth out {small_strip} --colors {chosen}") == CommandResult { stdout }
  })
}

test "a long name and a long plait are whole on the sheet" with scenarios {
  (name, plait) = ("HONEYCOMB GROUND FROM GRANDMOTHER WOODWARD NO 12", "CT".repeat(80))
  gap = " ".repeat(156)
  stdout = """
    {name}
    3 pairs, 1 repeat, 2 stitches, 2 turns

    Pin  Pairs  Moves{gap}  Stitch
      1  1-2    {plait}p  a
      2  1      TTp  {gap}  left turn
      3  3      TTp  {gap}  right turn
      4  2-3    CTpCT{gap}  b

    Thread  Ends at  Color
         1        1  red
         2        2  red
         3        6  red
         4        5  red
         5        4  red
         6        3  red

    """
  with_tool(() => {
    write_file("long", torchon_file_with(plait, "CTpCT").replace("Torchon ground", name))
    expect run_command("long out {small_strip} --paper a4 --colors red") == CommandResult { stdout }
  })
}

test "saves the pictures in a folder, which it makes" with scenarios {
  with_tool(() => {
    expect run_command("torchon new/folder").exit_code == 0
    expect read_file("new/folder/pins.svg")?.contains("Torchon ground: pin pattern") == true
    expect read_file("new/folder/preview.svg")?.contains("Torchon ground: threads") == true
  })
}

test "a folder that can't be made exits with 3" with scenarios {
  with_tool(() => {
    outcome = run_command("torchon torchon")
    expect outcome.exit_code == 3 and outcome.stdout == ""
    expect outcome.stderr.ends_with(", so pins.svg and preview.svg can't be saved\n")
  })
}

test "a preview that can't be saved leaves the old pattern" with scenarios {
  with_tool(() => {
    write_file("rose", rose_file)
    write_file("out/pins.svg", torchon_file)
    write_file("out/preview.svg/keep", "kept\n")
    stderr = "lace: \"out/preview.svg\": it's a folder\n"
    expect run_command("rose out") == CommandResult { exit_code: 3, stderr }
    expect read_file("out/pins.svg") == torchon_file
      and read_file("out/preview.svg/keep") == "kept\n"
  })
}

test "the sheet and both pictures are of the strip that the options ask for" with scenarios {
  given = Ground { ..samples.torchon(), pairs: 3, repeats: 2, colors: [:named(:teal)] }
  strip = Strip(given)
  traced = tracing.follow(strip)
  (stdout, pins, threads) = (
    samples.sheet_of(given, strip, traced),
    pattern.draw(given, strip),
    preview.draw(given, strip, traced),
  )
  with_tool(() => {
    expect run_command("torchon out --pairs 3 --repeats 2 --colors teal")
      == CommandResult { stdout }
    expect read_file("out/pins.svg") == pins and read_file("out/preview.svg") == threads
  })
}

test "a sampler has letters in its pattern, and none on its sheet" with scenarios {
  sampler = """
    name Sampler
    tile 2,8
    colors red
    stitch s1 at 0,0 CTp to -1,1 1,1
    stitch s2 at 1,1 CTCp to 0,2 2,2
    stitch s3 at 0,2 CTTp to -1,3 1,3
    stitch s4 at 1,3 CTCTp to 0,4 2,4
    stitch s5 at 0,4 CTpCT to -1,5 1,5
    stitch s6 at 1,5 CTpC to 0,6 2,6
    stitch s7 at 0,6 CLpC to -1,7 1,7
    stitch s8 at 1,7 CRpC to 0,8 2,8
    """
  stdout = """
    Sampler
    3 pairs, 1 repeat, 8 stitches, 8 turns

    Pin  Pairs  Moves  Stitch
      1  1-2    CTp    s1
      2  1      TTp    left turn
      3  3      TTp    right turn
      4  2-3    CTCp   s2
      5  1-2    CTTp   s3
      6  1      TTp    left turn
      7  3      TTp    right turn
      8  2-3    CTCTp  s4
      9  1-2    CTpCT  s5
     10  1      TTp    left turn
     11  3      TTp    right turn
     12  2-3    CTpC   s6
     13  1-2    CLpC   s7
     14  1      TTp    left turn
     15  3      TTp    right turn
     16  2-3    CRpC   s8

    Thread  Ends at  Color
         1        6  red
         2        2  red
         3        4  red
         4        3  red
         5        5  red
         6        1  red

    """
  with_tool(() => {
    write_file("sampler", sampler)
    expect run_command("sampler out --pairs 3 --repeats 1") == CommandResult { stdout }

    svg = read_file("out/pins.svg") else panic("there's no pattern")
    words = svg.lines()
      .filter(line => line.starts_with("<circle"))
      .map(line => reading.between(line, "em'>", "</text>"))
    expect words[..9].join(", ")
      == "A: CTp, B: CTTp, D: CTpCT, E: CLpC, F: CTCp, G: CTCTp, H: CTpC, J: CRpC, TTp (turn)"
    expect words[9..].join(" ") == "1A 2 3 4F 5B 6 7 8G 9D 10 11 12H 13E 14 15 16J"
  })
}

test "a picture never overwrites the ground" with scenarios {
  name = each("pins.svg", "preview.svg")
  with_tool(() => {
    write_file(name, torchon_file)
    stderr = "lace: saving {name} would overwrite the ground\n"
    expect run_command("{name} .") == CommandResult { exit_code: 2, stderr }
    expect read_file(name) == torchon_file
  })
}

test "a circular ground is refused" with scenarios {
  with_tool(() => {
    write_file("loop", "tile 2,1\nstitch a at 0,0 CT to 1,0 0,1\nstitch b at 1,0 CT to 0,0 1,1")
    stderr = "lace: loop: circular dependency: b feeds a feeds b, so none can be worked first\n"
    expect run_command("loop out") == CommandResult { exit_code: 1, stderr }
    expect read_file("out/pins.svg") is none
  })
}

test "a ground whose threads can't be drawn apart is refused" with scenarios {
  with_tool(() => {
    write_file("flat", "{torchon_file}grid 1000000,0.1")
    stderr =
      "lace: flat: the pins are too crowded to draw the threads apart, so space them more evenly\n"
    expect run_command("flat out --pairs 3 --repeats 1") == CommandResult { exit_code: 1, stderr }
    expect read_file("out/pins.svg") is none
  })
}

test "a strip with one pin too many is refused" with scenarios {
  with_tool(() => {
    outcome = run_command("torchon out --pairs 10 --repeats 9091")
    expect outcome.exit_code == 1 and outcome.stdout == ""
    expect outcome.stderr
      == "lace: torchon: the strip would have 100,001 pins, and the most is 100,000\n"
    expect not main_host().edit_disk(disk => disk.is_folder("out"))
  })
}

test "the size that counts is the one after the options override the file" with scenarios {
  (options, pins) = each(
    ("", "100,012"),
    ("--repeats 1000000", "44,000,000"),
    ("--pairs 1000000 --repeats 1", "3,000,002"),
  )
  with_tool(() => {
    write_file("long", rose_file.replace("repeats 4", "repeats 2273"))
    stderr = "lace: long: the strip would have {pins} pins, and the most is 100,000\n"
    expect run_command("long out {options}") == CommandResult { exit_code: 1, stderr }
  })
}

test "options can make a huge strip of a small one, or a small of a huge" with scenarios {
  with_tool(() => {
    stderr = "lace: torchon: the strip would have 1,000,001,000,000 pins, and the most is 100,000\n"
    expect run_command("torchon out --pairs 1000000 --repeats 1000000")
      == CommandResult { exit_code: 1, stderr }

    huge = torchon_file.replace("pairs 12", "pairs 1000000").replace("repeats 8", "repeats 1000000")
    write_file("huge", huge)
    outcome = run_command("huge out --pairs 3 --repeats 1")
    expect outcome.exit_code == 0 and outcome == run_command("torchon out --pairs 3 --repeats 1")
  })
}

test "a mistake or a flaw is reported before the size" with scenarios {
  circle = """
    tile 2,2
    stitch a at 0,0 CT to 1,0 -1,0
    stitch b at 1,0 CT to 1,1 1,-1
    stitch c at 1,1 CT to 0,1 2,1
    stitch d at 0,1 CT to 0,0 0,2
    """
  (text, reason) = each((circle, "circular"), ("{torchon_file}grid", "expected: grid"))
  with_tool(() => {
    write_file("bad", text)
    outcome = run_command("bad out --pairs 1000000 --repeats 1000000")
    expect outcome.exit_code == 1 and outcome.stdout == "" and outcome.stderr.contains(reason)
  })
}

test "a strip of long plaits is refused for its moves, before its pages" with scenarios {
  with_tool(() => {
    write_file("plaits", torchon_file_with("CT".repeat(1000), "CTpCT"))
    stderr = "lace: plaits: the strip would have 32,096,000 moves, and the most is 1,000,000\n"
    expect run_command("plaits out --pairs 5 --length 80000 --paper a4 --order rows")
      == CommandResult { exit_code: 1, stderr }
    expect not main_host().edit_disk(disk => disk.is_folder("out"))
  })
}

test "too many moves are refused with their count, unless there are too many pins" with scenarios {
  tens = torchon_file_with("CT".repeat(10), "CT".repeat(10))
  (text, options, reason) = each(
    (tens, "--pairs 99 --repeats 1000", "1,964,000 moves, and the most is 1,000,000"),
    (tens, "--pairs 10 --repeats 9091", "100,001 pins, and the most is 100,000"),
    (
      torchon_file_with("{"CT".repeat(46)}LpRc", "CTpCT") + "edge TTpT",
      "--pairs 2 --repeats 9901",
      "1,000,001 moves, and the most is 1,000,000",
    ),
  )
  with_tool(() => {
    write_file("plaits", text)
    before = snapshot()
    expect run_command("plaits out {options}")
      == CommandResult { exit_code: 1, stderr: "lace: plaits: the strip would have {reason}\n" }
    expect snapshot() == before
  })
}

test "options can bring plaits within the limit on moves" with scenarios {
  stdout = """
    Torchon ground
    3 pairs, 1 repeat, 2 stitches, 2 turns

    Pin  Pairs  Moves                  Stitch
      1  1-2    CTCTCTCTCTCTCTCTCTCTp  a
      2  1      TTp                    left turn
      3  3      TTp                    right turn
      4  2-3    CTCTCTCTCTCTCTCTCTCTp  b

    Thread  Ends at  Color
         1        5  red
         2        6  red
         3        2  red
         4        1  red
         5        4  red
         6        3  red

    """
  with_tool(() => {
    tens = torchon_file_with("CT".repeat(10), "CT".repeat(10))
    write_file("plaits", tens.replace("pairs 12\nrepeats 8", "pairs 99\nrepeats 1000\ncolors red"))
    expect run_command("plaits out {small_strip}") == CommandResult { stdout }
  })
}

test "a piece made to a length says how much to wind" with scenarios {
  text = """
    name Cloth
    tile 1,2
    stitch out at 0,0 CTCT to 0,1 1,0
    stitch back at 0,1 CTCT to -1,1 0,2
    grid 10
    repeats 9
    colors red gold ivory ivory ivory ivory teal
    """
  stdout = """
    Cloth
    3 pairs, 2 repeats, 8 stitches, 8 turns
    40 mm long

    Pin  Pairs  Moves  Stitch
      1  1      TTp    left turn
      2  1-2    CTCTp  out
      3  2-3    CTCTp  out
      4  3      TTp    right turn
      5  3      TTp    right turn
      6  2-3    CTCTp  back
      7  1-2    CTCTp  back
      8  1      TTp    left turn
      9  1      TTp    left turn
     10  1-2    CTCTp  out
     11  2-3    CTCTp  out
     12  3      TTp    right turn
     13  3      TTp    right turn
     14  2-3    CTCTp  back
     15  1-2    CTCTp  back
     16  1      TTp    left turn

    Thread  Ends at  Wind cm  Color
         1        1       53  red
         2        2       53  gold
         3        3       35  ivory
         4        4       35  ivory
         5        5       35  ivory
         6        6       35  ivory

    Bobbins  Total cm  Color
          1        53  red
          1        53  gold
          4       140  ivory

    """
  with_tool(() => {
    write_file("g.lace", text)
    expect run_command("g.lace out --pairs 3 --length 25 --paper a4") == CommandResult { stdout }
  })
}

test "a thread is measured through its changes of pair" with scenarios {
  text = """
    name Half stitch rows
    tile 1,2
    stitch out at 0,0 CT to 0,1 1,0
    stitch back at 0,1 CT to -1,1 0,2
    grid 300,250.2
    length 1000
    colors ivory red
    """
  stdout = """
    Half stitch rows
    3 pairs, 2 repeats, 8 stitches, 8 turns
    1,000 mm long

    Pin  Pairs  Moves  Stitch
      1  1      TTp    left turn
      2  1-2    CTp    out
      3  2-3    CTp    out
      4  3      TTp    right turn
      5  3      TTp    right turn
      6  2-3    CTp    back
      7  1-2    CTp    back
      8  1      TTp    left turn
      9  1      TTp    left turn
     10  1-2    CTp    out
     11  2-3    CTp    out
     12  3      TTp    right turn
     13  3      TTp    right turn
     14  2-3    CTp    back
     15  1-2    CTp    back
     16  1      TTp    left turn

    Thread  Ends at  Wind cm  Color
         1        6      233  ivory
         2        3      368  red
         3        5      368  ivory
         4        1      368  red
         5        2      233  ivory
         6        4      368  red

    Bobbins  Total cm  Color
          3       834  ivory
          3      1104  red

    """
  with_tool(() => {
    write_file("g.lace", text)
    expect run_command("g.lace out --pairs 3") == CommandResult { stdout }
  })
}

test "repeats in place of a length leave the sheet plain" with scenarios {
  text = torchon_file.replace("repeats 8", "colors red\nlength 1000000")
  stdout = """
    Torchon ground
    3 pairs, 1 repeat, 2 stitches, 2 turns

    Pin  Pairs  Moves  Stitch
      1  1-2    CTpCT  a
      2  1      TTp    left turn
      3  3      TTp    right turn
      4  2-3    CTpCT  b

    Thread  Ends at  Color
         1        5  red
         2        6  red
         3        2  red
         4        1  red
         5        4  red
         6        3  red

    """
  with_tool(() => {
    write_file("g.lace", text)
    expect run_command("g.lace out --pairs 3 --repeats 1 --paper letter")
      == CommandResult { stdout }
  })
}

test "fine repeats that just reach a length are enough" with scenarios {
  var stdout = "Torchon ground\n2 pairs, 15 repeats, 15 stitches, 30 turns\n21 mm long\n\n"
  stdout.add("Pin  Pairs  Moves  Stitch\n")
  steps: List<Text> = ["1-2    CTpCT  a", "1      TTp    left turn", "2      TTp    right turn"]
  for done in 0..45 {
    stdout.add("{done + 1}".pad_start(3) + "  {steps[done % 3]}\n")
  }

  stdout.add("""

    Thread  Ends at  Wind cm  Color
         1        4       41  red
         2        3       41  red
         3        2       41  red
         4        1       41  red

    Bobbins  Total cm  Color
          4       164  red

    """)
  with_tool(() => {
    write_file("fine", torchon_file.replace("repeats 8", "grid 2.4,0.7\nlength 500\ncolors red"))
    expect run_command("fine out --pairs 2 --length 21") == CommandResult { stdout }
  })
}

test "bobbins are counted by how the sheet spells their colors" with scenarios {
  with_tool(() => {
    outcome = run_command("torchon out --pairs 2 --length 1 --colors #F0493E,RED,#f0493e")
    expect outcome.stdout.ends_with("Color\n      3        96  #f0493e\n      1        32  red\n")
  })
}

test "either option for the size overrides either line" with scenarios {
  line = each("repeats 8", "length 1000000")
  (option, third_line) = each(("--repeats 3", ""), ("--length 21", "30 mm long"))
  with_tool(() => {
    write_file("sized", torchon_file.replace("repeats 8", line))
    outcome = run_command("sized out {option}")
    lines = outcome.stdout.lines()
    expect lines[1] == "12 pairs, 3 repeats, 33 stitches, 6 turns" and lines[2] == third_line

    expect run_command("torchon plain --repeats 3").exit_code == 0
    expect svg_names.all(name => read_file("out/{name}") == read_file("plain/{name}"))
  })
}

test "a length and repeats can't both be given as options" with scenarios {
  with_tool(() => {
    outcome = run_command("torchon out --length 500 --repeats 4")
    expect outcome.exit_code == 2 and outcome.stdout == ""
    expect outcome.stderr.contains("--length and --repeats")
  })
}

test "a length has the limit on pins that its repeats have" with scenarios {
  (grid, length, pins) = each(("5", 90_901, "100,001"), ("0.1", 1_000_000, "55,000,000"))
  with_tool(() => {
    write_file("long", "{torchon_file}grid {grid}")
    stderr = "lace: long: the strip would have {pins} pins, and the most is 100,000\n"
    expect run_command("long out --pairs 10 --length {length}")
      == CommandResult { exit_code: 1, stderr }
  })
}

const red_and_ivory: Str = "--colors red,red,ivory,ivory"

test "in rows the sheet goes across the lace" with scenarios {
  stdout = """
    Torchon ground
    6 pairs, 2 repeats, 10 stitches, 4 turns

    Pin  Pairs  Moves  Stitch
      1  1-2    CTpCT  a
      2  3-4    CTpCT  a
      3  5-6    CTpCT  a
      4  1      TTp    left turn
      5  2-3    CTpCT  b
      6  4-5    CTpCT  b
      7  6      TTp    right turn
      8  1-2    CTpCT  a
      9  3-4    CTpCT  a
     10  5-6    CTpCT  a
     11  1      TTp    left turn
     12  2-3    CTpCT  b
     13  4-5    CTpCT  b
     14  6      TTp    right turn

    Thread  Ends at  Color
         1        9  red
         2       10  red
         3        6  ivory
         4        5  ivory
         5       12  red
         6       11  red
         7        2  ivory
         8        1  ivory
         9        8  red
        10        7  red
        11        3  ivory
        12        4  ivory

    """
  with_tool(() => {
    expect run_command("torchon out --pairs 6 --repeats 2 --order rows {red_and_ivory}")
      == CommandResult { stdout }
  })
}

test "a line can ask for rows, and the option overrides it" with scenarios {
  in_rows = """
    Torchon ground
    3 pairs, 2 repeats, 4 stitches, 4 turns

    Pin  Pairs  Moves  Stitch
      1  1-2    CTpCT  a
      2  3      TTp    right turn
      3  1      TTp    left turn
      4  2-3    CTpCT  b
      5  1-2    CTpCT  a
      6  3      TTp    right turn
      7  1      TTp    left turn
      8  2-3    CTpCT  b

    Thread  Ends at  Color
         1        4  red
         2        3  red
         3        6  ivory
         4        5  ivory
         5        1  red
         6        2  red

    """
  diagonal = """
    Torchon ground
    3 pairs, 2 repeats, 4 stitches, 4 turns

    Pin  Pairs  Moves  Stitch
      1  1-2    CTpCT  a
      2  1      TTp    left turn
      3  3      TTp    right turn
      4  2-3    CTpCT  b
      5  1-2    CTpCT  a
      6  1      TTp    left turn
      7  3      TTp    right turn
      8  2-3    CTpCT  b

    Thread  Ends at  Color
         1        4  red
         2        3  red
         3        6  ivory
         4        5  ivory
         5        1  red
         6        2  red

    """
  with_tool(() => {
    write_file("level", "{torchon_file}order rows")
    command = "level out --pairs 3 --repeats 2 {red_and_ivory}"
    expect run_command(command) == CommandResult { stdout: in_rows }
    expect run_command("{command} --order diagonal") == CommandResult { stdout: diagonal }
  })
}

test "a turn takes its place in the row like any other pin" with scenarios {
  stdout = """
    Honeycomb ground
    6 pairs, 1 repeat, 7 stitches, 4 turns

    Pin  Pairs  Moves    Stitch
      1  1-2    CTTpCTT  a
      2  5-6    CTTpCTT  a
      3  1      TTpTT    left turn
      4  2-3    CTTpCTT  c
      5  4-5    CTTpCTT  b
      6  6      TTpTT    right turn
      7  3-4    CTTpCTT  d
      8  1      TTpTT    left turn
      9  2-3    CTTpCTT  f
     10  4-5    CTTpCTT  e
     11  6      TTpTT    right turn

    Thread  Ends at  Color
         1        1  ivory
         2        2  ivory
         3        3  gold
         4        4  gold
         5        5  gold
         6        6  gold
         7        7  ivory
         8        8  ivory
         9        9  ivory
        10       10  ivory
        11       11  gold
        12       12  gold

    """
  with_tool(() => {
    write_file("honeycomb", "{honeycomb_file}order diagonal")
    expect run_command("honeycomb out --pairs 6 --repeats 1 --order rows")
      == CommandResult { stdout }
  })
}

test "a piece made to measure can be worked in rows" with scenarios {
  stdout = """
    Half stitch net
    4 pairs, 2 repeats, 6 stitches, 4 turns
    20 mm long

    Pin  Pairs  Moves  Stitch
      1  1-2    CTp    a
      2  3-4    CTp    a
      3  1      Tp     left turn
      4  2-3    CTp    b
      5  4      Tp     right turn
      6  1-2    CTp    a
      7  3-4    CTp    a
      8  1      Tp     left turn
      9  2-3    CTp    b
     10  4      Tp     right turn

    Thread  Ends at  Wind cm  Color
         1        1       34  red
         2        7       34  ivory
         3        6       34  ivory
         4        4       34  gold
         5        5       34  red
         6        3       34  ivory
         7        2       34  ivory
         8        8       34  gold

    Bobbins  Total cm  Color
          2        68  red
          4       136  ivory
          2        68  gold

    """
  with_tool(() => {
    write_file("net", half_stitch_file)
    expect run_command("net out --pairs 4 --length 15 --paper a4 --order rows")
      == CommandResult { stdout }

    for name in ["pins.svg", pages_name] {
      picture = read_file("out/{name}") else panic("there's no {name}")
      expect reading.between(picture, "<circle cx='10' cy='0'", "</text>").ends_with(">2")
    }
  })
}

test "asking for the diagonal order changes nothing" with scenarios {
  (line, option) = each(("order diagonal", ""), ("order rows", "--order diagonal"))
  with_tool(() => {
    write_file("asked", "{torchon_file}{line}")
    outcome = run_command("asked out {small_strip} --paper a4 {option}")
    expect outcome.exit_code == 0
      and outcome == run_command("torchon plain {small_strip} --paper a4")
    expect picture_names.all(name => read_file("out/{name}") == read_file("plain/{name}"))
  })
}

test "a wrong order in the file is a mistake, even if the option overrides it" with scenarios {
  option = each("", "--order rows")
  with_tool(() => {
    write_file("bad", "{torchon_file}order columns")
    stderr = "lace: bad: line 9: expected: order rows, or order diagonal\n"
    expect run_command("bad out {option}") == CommandResult { exit_code: 1, stderr }
  })
}

test "a wrong option exits with 2" with scenarios {
  option = each(
    "--pairs 1",
    "--repeats 0",
    "--pairs 1000001",
    "--length 0",
    "--length 1000001",
    "--length 2.5",
    "--colors red,,blue",
    "--paper a3",
    "--order columns",
    "--order row",
    "--wide",
  )
  with_tool(() => {
    outcome = run_command("torchon out {option}")
    expect outcome.exit_code == 2 and outcome.stdout == ""
    expect outcome.stderr.contains(option.cut(' ').0)
  })
}

test "a mistake in the file exits with 1, and a missing file with 2" with scenarios {
  with_tool(() => {
    write_file("bad", "tile 2")
    expect run_command("bad out") == CommandResult {
      exit_code: 1,
      stderr: "lace: bad: line 1: 2 should be two numbers, as in 1,2\n",
    }

    expect run_command("x out")
      == CommandResult { exit_code: 2, stderr: "lace: \"x\": no such file or folder\n" }
  })
}

test "a reader that goes away ends the tool with 141, and the new pictures stay" with scenarios {
  with_tool(() => {
    process = start_command("torchon out")
    process.close_output()
    expect process.wait_for_exit(1m) == 141
    expect svg_names.all(name => read_file("out/{name}") is not none)
  })
}

test "both pictures are saved or nothing changes, whatever has their names" with scenarios {
  occupants = [any_occupant(), any_occupant()]
  with_tool(() => {
    for index, name in svg_names { occupy([name], occupants[index]) }
    before = snapshot()
    outcome = run_command("torchon out {small_strip}")
    if occupants.find_where(occupant => not occupant.can_be_replaced()) is some(index) {
      expect_failed_save(outcome, svg_names[index], before)
    } else {
      expect_saved(outcome, svg_names)
    }
  })
}

test "a disk that fills up during either picture is left as it was" with scenarios {
  old_names: List<Text> = each([], ["notes"], ["pins.svg"], ["preview.svg"], svg_names)
  too_large = each(0, 1)
  with_tool(() => {
    expect run_command("torchon roomy {small_strip}").exit_code == 0
    sizes = svg_names.map(name => read_file("roomy/{name}")?.size else panic("no {name}"))
    occupy(old_names, old_picture)

    before = snapshot()
    main_host().edit_disk(disk => { disk.free_bytes = sizes[..too_large + 1].sum() - 100 })
    outcome = run_command("torchon out {small_strip}")
    expect_failed_save(outcome, svg_names[too_large], before)
  })
}

test "two runs can save the same lace at once" with scenarios {
  with_tool(() => {
    occupy(svg_names, old_picture)
    scenarios.check_concurrent("torchon out {small_strip}", "torchon out {small_strip}")
  })
}

test "pictures can be saved in a folder that may be written but not listed" with scenarios {
  with_tool(() => {
    occupy(["pins.svg"], old_picture)
    set_mode("out", 0o300)
    expect_saved(run_command("torchon out {small_strip}"), svg_names)
  })
}

test "an old picture keeps its permissions, and a new one gets the usual ones" with scenarios {
  with_tool(() => {
    occupy(["pins.svg"], :file(0o660))
    expect_saved(run_command("torchon out {small_strip}"), svg_names)
    expect mode_of("out/pins.svg") == 0o660 and mode_of("out/preview.svg") == 0o644
  })
}

test "a paper adds the pages, and the next run without one removes them" with scenarios {
  (paper, size) = each((Paper.a4, "A4"), (Paper.letter, "letter"))
  given = Ground { ..samples.torchon(), pairs: 3, repeats: 1 }
  html = pages.draw(given, Strip(given), paper)
  with_tool(() => {
    paged = run_command("torchon out {small_strip} --paper {paper.name}")
    expect_saved(paged, picture_names)
    expect read_file(pages_path) == html and html.contains("size: {size} portrait")
    others = svg_names.map(name => read_file("out/{name}"))

    plain = run_command("torchon out {small_strip}")
    expect_saved(plain, svg_names)
    expect plain == paged and svg_names.map(name => read_file("out/{name}")) == others
  })
}

test "more than 200 pages are refused" with scenarios {
  with_tool(() => {
    write_file("long", "{torchon_file}grid 50")
    stderr = "lace: long: the pattern would take more than 200 pages\n"
    expect run_command("long out --pairs 2 --length 60000 --paper a4")
      == CommandResult { exit_code: 1, stderr }
    expect not main_host().edit_disk(disk => disk.is_folder("out"))
  })
}

test "all three pictures are saved or nothing changes" with scenarios {
  others = [Occupant.nothing, old_picture, :folder]
  occupants = [each(others), each(others), any_occupant()]
  with_tool(() => {
    for index, name in picture_names { occupy([name], occupants[index]) }
    before = snapshot()
    outcome = run_command("torchon out {small_strip} --paper a4")
    if occupants.find_where(occupant => not occupant.can_be_replaced()) is some(index) {
      expect_failed_save(outcome, picture_names[index], before)
    } else {
      expect_saved(outcome, picture_names)
      expect snapshot().contents.size == 4
    }
  })
}

test "a folder in the pages' place fails the save of a piece" with scenarios {
  with_tool(() => {
    write_file("{pages_path}/keep", "kept\n")
    before = snapshot()
    expect_failed_save(run_command("torchon out --length 500 --paper a4"), pages_name, before)
  })
}

test "old pages are only removed if they're a plain file, by a save that succeeds" with scenarios {
  (preview_occupant, occupant) = (each(old_picture, Occupant.folder), any_occupant())
  with_tool(() => {
    occupy(["pins.svg"], old_picture)
    occupy(["preview.svg"], preview_occupant)
    occupy([pages_name], occupant)
    before = snapshot()
    outcome = run_command("torchon out {small_strip}")
    if preview_occupant is :folder { return expect_failed_save(outcome, "preview.svg", before) }
    if occupant is :folder | :link(_) | :pipe {
      expect_pages_left(outcome, before)
    } else if occupant.can_be_replaced() {
      expect_saved(outcome, svg_names)
    } else {
      expect_failed_save(outcome, pages_name, before)
    }
  })
}

test "write-protected pages fail a run in the same way with or without a paper" with scenarios {
  other = each(Occupant.nothing, old_picture)
  with_tool(() => {
    occupy(svg_names, other)
    occupy([pages_name], read_only)
    before = snapshot()
    outcome = run_command("torchon out {small_strip}")
    expect_failed_save(outcome, pages_name, before)
    expect outcome == run_command("torchon out {small_strip} --paper a4")
  })
}

test "a ground with the pages' name is neither overwritten nor removed" with scenarios {
  with_tool(() => {
    write_file(pages_path, torchon_file)
    stderr = "lace: saving pin-pages.html would overwrite the ground\n"
    expect run_command("{pages_path} out --paper a4") == CommandResult { exit_code: 2, stderr }
    expect run_command("{pages_path} out").exit_code == 0
    expect read_file(pages_path) == torchon_file

    set_mode("out/pin-pages.html", 0o444)
    expect run_command("{pages_path} out {small_strip}").exit_code == 0
  })
}

test "a disk that fills up during the pages is left as it was" with scenarios {
  old_names: List<Text> = each([], picture_names)
  with_tool(() => {
    expect run_command("torchon roomy {small_strip} --paper a4").exit_code == 0
    needed = picture_names.sum(name => read_file("roomy/{name}")?.size else panic("no {name}"))
    occupy(old_names, old_picture)

    before = snapshot()
    main_host().edit_disk(disk => { disk.free_bytes = needed - 100 })
    expect_failed_save(run_command("torchon out {small_strip} --paper a4"), pages_name, before)
  })
}

test "two runs can replace or remove the pages at once" with scenarios {
  command = "torchon out {small_strip} {each("", "--paper a4")}"
  with_tool(() => {
    occupy(picture_names, old_picture)
    scenarios.check_concurrent(command, command)
  })
}

test "two different laces at once leave the pictures of one" with scenarios {
  with_tool(() => {
    write_file("cloth", cloth_file)
    occupy(picture_names, old_picture)
    scenarios.check_concurrent(
      "torchon out {small_strip} --paper a4",
      "cloth out {small_strip} --paper a4",
    )
  })
}

test "three runs at once leave the folder as they would in turn" with scenarios {
  set_time_limit(120s)
  folder_mode = each(0o700, 0o300)
  runs = ["--pairs 2 --paper a4", "--pairs 3 --paper a4", each("--pairs 4", "--pairs 4 --paper a4")]
  with_tool(() => {
    for folder in ["out", "turns"] {
      occupy(picture_names, private_picture, "./{folder}")
      set_mode("./{folder}", folder_mode)
    }

    simulate(only: [], () => {
      sim.set_max_delay(10ms)
      started = runs.map(options => start_command("torchon out --repeats 1 {options}"))
      for process in started {
        expect process.wait_for_exit(1m) == 0 and process.stderr() == ""
      }
    })

    // Only the last run counts, and whether the pages were removed before it.
    found = contents_of("out")
    expect [0, 1, 2].any(last => {
      for options in [runs[2], runs[last]] {
        _ = run_command("torchon turns --repeats 1 {options}")
      }

      contents_of("turns") == found
    })
  })
}

const most_operations = 90

test "a run that's killed doesn't hold up the next" with scenarios {
  (folder_mode, operation) = (each(0o700, 0o300), each(1..=most_operations))
  with_tool(() => {
    occupy(picture_names, private_picture)
    set_mode("out", folder_mode)
    (_, killed) = sim.pause_at_file_operation(
      operation,
      1m,
      () => start_command("torchon out {small_strip} --paper a4").wait_for_exit(2m),
      _ => scenarios.kill(),
    )
    if operation == most_operations { expect killed is none }

    expect start_command("torchon out {small_strip}").wait_for_exit(1s) == 0
  })
}

test "a run that fails in a new folder doesn't take it from another" with scenarios {
  set_time_limit(120s)
  (pairs, exit_code) = each((2, 0), (6, 3))
  with_tool(() => {
    main_host().edit_disk(disk => { disk.max_file_size = 8000 })
    simulate(only: [], () => {
      sim.set_max_delay(10ms)
      started = [6, 6, pairs].map(width => start_command("torchon out --repeats 1 --pairs {width}"))
      expect started.map(process => process.wait_for_exit(1m) else -1) == [3, 3, exit_code]
    })

    expect main_host().edit_disk(disk => disk.is_folder("out")) == (exit_code == 0)
  })
}

test "pictures can be saved on a disk that has no locks" with scenarios {
  folder_mode = each(0o700, 0o300)
  with_tool(() => {
    occupy(picture_names, private_picture)
    set_mode("out", folder_mode)
    main_host().edit_disk(disk => { disk.has_flock = false })
    expect_saved(run_command("torchon out {small_strip}"), svg_names)
  })
}

fn link_refusal(name: Str) -> CommandResult {
  CommandResult {
    exit_code: 3,
    stderr: "lace: \"out/{name}\": it's a link, and won't be replaced\n",
  }
}

test "a link in the pattern's place is refused in one plain line" with scenarios {
  with_tool(() => {
    occupy(["pins.svg"], :link("elsewhere"))
    expect run_command("torchon out {small_strip}") == link_refusal("pins.svg")
  })
}

test "any link is refused in any picture's place, but left alone if there are no pages"
    with scenarios {
  (name, paper) = (each(picture_names), each("", "--paper a4"))
  target: Path =
    each("notes", ".", "pins.svg", "missing", "../torchon", "../missing", "/tmp", "/dev/null")
  with_tool(() => {
    occupy(["notes"] + picture_names.filter(other => other != name), old_picture)
    occupy([name], :link(target))
    before = snapshot()
    outcome = run_command("torchon out {small_strip} {paper}")
    if name == pages_name and paper == "" {
      expect_pages_left(outcome, before)
    } else {
      expect outcome == link_refusal(name) and snapshot() == before
    }
  })
}

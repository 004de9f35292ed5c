// What the command prints.
import vectors { vec2 }
import server/scenarios { CommandResult, read_file, run_command, write_file }
import ./occupants { pages_path }
import ./reading
import ./running { small_strip, with_tool }
import ./samples { cloth_file, half_stitch_file, honeycomb_file, torchon_file, torchon_file_with }

const red_and_ivory: Str = "--colors red,red,ivory,ivory"

// The plain sheet.

test "prints the working order, and where each thread ends" with scenarios {
  sheet = """
    Torchon ground
    3 pairs, 1 repeat, 2 stitches, 2 turns

    Pin  Pairs  Moves  Stitch
      1  1-2    CTpCT  a
      2  1      TTp    left turn
      3  3      TTp    right turn
      4  2-3    CTpCT  b

    Thread  Ends at  Color
         1        5  red
         2        6  #00ff00
         3        2  red
         4        1  #00ff00
         5        4  red
         6        3  #00ff00

    """
  with_tool(() => {
    expect run_command("torchon out --pairs 3 --repeats 1 --colors red,#00FF00")
      == CommandResult { stdout: sheet }
  })
}

test "a file from Windows with only a tile and stitches gets the defaults" with scenarios {
  lines = [
    "\u{feff}# No name, colors or edge.",
    "",
    "tile 2,2",
    "\tstitch a at 0,0 clPc to 1,1 -1,1",
    "stitch b at 1,1 ctr to 2,2 0,2",
    "",
  ]
  stdout = """
    Lace ground
    10 pairs, 1 repeat, 9 stitches, 2 turns

    Pin  Pairs  Moves  Stitch
      1  1-2    CLpC   a
      2  1      TTp    left turn
      3  3-4    CLpC   a
      4  2-3    CTRp   b
      5  5-6    CLpC   a
      6  4-5    CTRp   b
      7  7-8    CLpC   a
      8  6-7    CTRp   b
      9  9-10   CLpC   a
     10  8-9    CTRp   b
     11  10     TTp    right turn

    Thread  Ends at  Color
         1        4  ivory
         2        2  ivory
         3        1  red
         4        5  red
         5        8  gold
         6        6  gold
         7        3  teal
         8        9  teal
         9       12  pink
        10       10  pink
        11        7  blue
        12       13  blue
        13       16  orange
        14       14  orange
        15       11  green
        16       17  green
        17       19  purple
        18       18  purple
        19       15  ivory
        20       20  ivory

    """
  with_tool(() => {
    write_file("g.lace", lines.join("\r\n"))
    expect run_command("g.lace out --pairs 10 --repeats 1") == CommandResult { stdout }
  })
}

test "dark threads keep their own colors" with scenarios {
  stdout = """
    Cloth and twist
    3 pairs, 1 repeat, 4 stitches, 4 turns

    Pin  Pairs  Moves  Stitch
      1  1      TTp    left turn
      2  1-2    CTCTp  out
      3  2-3    CTCTp  out
      4  3      TTp    right turn
      5  3      TTp    right turn
      6  2-3    CTCTp  back
      7  1-2    CTCTp  back
      8  1      TTp    left turn

    Thread  Ends at  Color
         1        1  black
         2        2  black
         3        3  #000080
         4        4  #27344b
         5        5  #606060
         6        6  ivory

    """
  with_tool(() => {
    write_file("cloth", cloth_file)
    chosen = "black,black,#000080,#27344b,#606060,ivory"
    expect run_command("cloth out {small_strip} --colors {chosen}") == CommandResult { stdout }
  })
}

test "a long name and a long plait are whole on the sheet" with scenarios {
  (name, plait) = ("HONEYCOMB GROUND FROM GRANDMOTHER WOODWARD NO 12", "CT".repeat(80))
  gap = " ".repeat(156)
  stdout = """
    {name}
    3 pairs, 1 repeat, 2 stitches, 2 turns

    Pin  Pairs  Moves{gap}  Stitch
      1  1-2    {plait}p  a
      2  1      TTp  {gap}  left turn
      3  3      TTp  {gap}  right turn
      4  2-3    CTpCT{gap}  b

    Thread  Ends at  Color
         1        1  red
         2        2  red
         3        6  red
         4        5  red
         5        4  red
         6        3  red

    """
  with_tool(() => {
    write_file("long", torchon_file_with(plait, "CTpCT").replace("Torchon ground", name))
    expect run_command("long out {small_strip} --paper a4 --colors red") == CommandResult { stdout }
  })
}

test "a sampler has letters in its pattern, and none on its sheet" with scenarios {
  sampler = """
    name Sampler
    tile 2,8
    colors red
    stitch s1 at 0,0 CTp to -1,1 1,1
    stitch s2 at 1,1 CTCp to 0,2 2,2
    stitch s3 at 0,2 CTTp to -1,3 1,3
    stitch s4 at 1,3 CTCTp to 0,4 2,4
    stitch s5 at 0,4 CTpCT to -1,5 1,5
    stitch s6 at 1,5 CTpC to 0,6 2,6
    stitch s7 at 0,6 CLpC to -1,7 1,7
    stitch s8 at 1,7 CRpC to 0,8 2,8
    """
  stdout = """
    Sampler
    3 pairs, 1 repeat, 8 stitches, 8 turns

    Pin  Pairs  Moves  Stitch
      1  1-2    CTp    s1
      2  1      TTp    left turn
      3  3      TTp    right turn
      4  2-3    CTCp   s2
      5  1-2    CTTp   s3
      6  1      TTp    left turn
      7  3      TTp    right turn
      8  2-3    CTCTp  s4
      9  1-2    CTpCT  s5
     10  1      TTp    left turn
     11  3      TTp    right turn
     12  2-3    CTpC   s6
     13  1-2    CLpC   s7
     14  1      TTp    left turn
     15  3      TTp    right turn
     16  2-3    CRpC   s8

    Thread  Ends at  Color
         1        6  red
         2        2  red
         3        4  red
         4        3  red
         5        5  red
         6        1  red

    """
  with_tool(() => {
    write_file("sampler", sampler)
    expect run_command("sampler out --pairs 3 --repeats 1") == CommandResult { stdout }

    svg = read_file("out/pins.svg") else panic("there's no pattern")
    drawn = reading.read_pattern(svg)
    expect drawn.key.map(meaning => meaning.label.words).join(", ")
      == "A: CTp, B: CTTp, D: CTpCT, E: CLpC, F: CTCp, G: CTCTp, H: CTpC, J: CRpC, TTp (turn)"
    expect drawn.lace.pins.map(pin => pin.number.words).join(" ")
      == "1A 2 3 4F 5B 6 7 8G 9D 10 11 12H 13E 14 15 16J"
  })
}

// A piece that's made to a length.

test "a piece made to a length says how much to wind" with scenarios {
  text = """
    name Cloth
    tile 1,2
    stitch out at 0,0 CTCT to 0,1 1,0
    stitch back at 0,1 CTCT to -1,1 0,2
    grid 10
    repeats 9
    colors red gold ivory ivory ivory ivory teal
    """
  stdout = """
    Cloth
    3 pairs, 2 repeats, 8 stitches, 8 turns
    40 mm long

    Pin  Pairs  Moves  Stitch
      1  1      TTp    left turn
      2  1-2    CTCTp  out
      3  2-3    CTCTp  out
      4  3      TTp    right turn
      5  3      TTp    right turn
      6  2-3    CTCTp  back
      7  1-2    CTCTp  back
      8  1      TTp    left turn
      9  1      TTp    left turn
     10  1-2    CTCTp  out
     11  2-3    CTCTp  out
     12  3      TTp    right turn
     13  3      TTp    right turn
     14  2-3    CTCTp  back
     15  1-2    CTCTp  back
     16  1      TTp    left turn

    Thread  Ends at  Wind cm  Color
         1        1       53  red
         2        2       53  gold
         3        3       35  ivory
         4        4       35  ivory
         5        5       35  ivory
         6        6       35  ivory

    Bobbins  Total cm  Color
          1        53  red
          1        53  gold
          4       140  ivory

    """
  with_tool(() => {
    write_file("g.lace", text)
    expect run_command("g.lace out --pairs 3 --length 25 --paper a4") == CommandResult { stdout }
  })
}

test "a thread is measured through its changes of pair" with scenarios {
  text = """
    name Half stitch rows
    tile 1,2
    stitch out at 0,0 CT to 0,1 1,0
    stitch back at 0,1 CT to -1,1 0,2
    grid 300,250.2
    length 1000
    colors ivory red
    """
  stdout = """
    Half stitch rows
    3 pairs, 2 repeats, 8 stitches, 8 turns
    1,000 mm long

    Pin  Pairs  Moves  Stitch
      1  1      TTp    left turn
      2  1-2    CTp    out
      3  2-3    CTp    out
      4  3      TTp    right turn
      5  3      TTp    right turn
      6  2-3    CTp    back
      7  1-2    CTp    back
      8  1      TTp    left turn
      9  1      TTp    left turn
     10  1-2    CTp    out
     11  2-3    CTp    out
     12  3      TTp    right turn
     13  3      TTp    right turn
     14  2-3    CTp    back
     15  1-2    CTp    back
     16  1      TTp    left turn

    Thread  Ends at  Wind cm  Color
         1        6      233  ivory
         2        3      368  red
         3        5      368  ivory
         4        1      368  red
         5        2      233  ivory
         6        4      368  red

    Bobbins  Total cm  Color
          3       834  ivory
          3      1104  red

    """
  with_tool(() => {
    write_file("g.lace", text)
    expect run_command("g.lace out --pairs 3") == CommandResult { stdout }
  })
}

test "fine repeats that just reach a length are enough" with scenarios {
  var stdout = "Torchon ground\n2 pairs, 15 repeats, 15 stitches, 30 turns\n21 mm long\n\n"
  stdout.add("Pin  Pairs  Moves  Stitch\n")
  steps: List<Text> = ["1-2    CTpCT  a", "1      TTp    left turn", "2      TTp    right turn"]
  for done in 0..45 {
    stdout.add("{done + 1}".pad_start(3) + "  {steps[done % 3]}\n")
  }

  stdout.add("""

    Thread  Ends at  Wind cm  Color
         1        4       41  red
         2        3       41  red
         3        2       41  red
         4        1       41  red

    Bobbins  Total cm  Color
          4       164  red

    """)
  with_tool(() => {
    write_file("fine", torchon_file.replace("repeats 8", "grid 2.4,0.7\nlength 500\ncolors red"))
    expect run_command("fine out --pairs 2 --length 21") == CommandResult { stdout }
  })
}

test "bobbins are counted by how the sheet spells their colors" with scenarios {
  with_tool(() => {
    outcome = run_command("torchon out --pairs 2 --length 1 --colors #F0493E,RED,#f0493e")
    expect outcome.stdout.ends_with("Color\n      3        96  #f0493e\n      1        32  red\n")
  })
}

test "repeats in place of a length leave the sheet plain" with scenarios {
  text = torchon_file.replace("repeats 8", "colors red\nlength 1000000")
  stdout = """
    Torchon ground
    3 pairs, 1 repeat, 2 stitches, 2 turns

    Pin  Pairs  Moves  Stitch
      1  1-2    CTpCT  a
      2  1      TTp    left turn
      3  3      TTp    right turn
      4  2-3    CTpCT  b

    Thread  Ends at  Color
         1        5  red
         2        6  red
         3        2  red
         4        1  red
         5        4  red
         6        3  red

    """
  with_tool(() => {
    write_file("g.lace", text)
    expect run_command("g.lace out --pairs 3 --repeats 1 --paper letter")
      == CommandResult { stdout }
  })
}

// Working in rows.

test "in rows the sheet goes across the lace" with scenarios {
  stdout = """
    Torchon ground
    6 pairs, 2 repeats, 10 stitches, 4 turns

    Pin  Pairs  Moves  Stitch
      1  1-2    CTpCT  a
      2  3-4    CTpCT  a
      3  5-6    CTpCT  a
      4  1      TTp    left turn
      5  2-3    CTpCT  b
      6  4-5    CTpCT  b
      7  6      TTp    right turn
      8  1-2    CTpCT  a
      9  3-4    CTpCT  a
     10  5-6    CTpCT  a
     11  1      TTp    left turn
     12  2-3    CTpCT  b
     13  4-5    CTpCT  b
     14  6      TTp    right turn

    Thread  Ends at  Color
         1        9  red
         2       10  red
         3        6  ivory
         4        5  ivory
         5       12  red
         6       11  red
         7        2  ivory
         8        1  ivory
         9        8  red
        10        7  red
        11        3  ivory
        12        4  ivory

    """
  with_tool(() => {
    expect run_command("torchon out --pairs 6 --repeats 2 --order rows {red_and_ivory}")
      == CommandResult { stdout }
  })
}

test "a line can ask for rows, and the option overrides it" with scenarios {
  in_rows = """
    Torchon ground
    3 pairs, 2 repeats, 4 stitches, 4 turns

    Pin  Pairs  Moves  Stitch
      1  1-2    CTpCT  a
      2  3      TTp    right turn
      3  1      TTp    left turn
      4  2-3    CTpCT  b
      5  1-2    CTpCT  a
      6  3      TTp    right turn
      7  1      TTp    left turn
      8  2-3    CTpCT  b

    Thread  Ends at  Color
         1        4  red
         2        3  red
         3        6  ivory
         4        5  ivory
         5        1  red
         6        2  red

    """
  diagonal = """
    Torchon ground
    3 pairs, 2 repeats, 4 stitches, 4 turns

    Pin  Pairs  Moves  Stitch
      1  1-2    CTpCT  a
      2  1      TTp    left turn
      3  3      TTp    right turn
      4  2-3    CTpCT  b
      5  1-2    CTpCT  a
      6  1      TTp    left turn
      7  3      TTp    right turn
      8  2-3    CTpCT  b

    Thread  Ends at  Color
         1        4  red
         2        3  red
         3        6  ivory
         4        5  ivory
         5        1  red
         6        2  red

    """
  with_tool(() => {
    write_file("level", "{torchon_file}order rows")
    command = "level out --pairs 3 --repeats 2 {red_and_ivory}"
    expect run_command(command) == CommandResult { stdout: in_rows }
    expect run_command("{command} --order diagonal") == CommandResult { stdout: diagonal }
  })
}

test "a turn takes its place in the row like any other pin" with scenarios {
  stdout = """
    Honeycomb ground
    6 pairs, 1 repeat, 7 stitches, 4 turns

    Pin  Pairs  Moves    Stitch
      1  1-2    CTTpCTT  a
      2  5-6    CTTpCTT  a
      3  1      TTpTT    left turn
      4  2-3    CTTpCTT  c
      5  4-5    CTTpCTT  b
      6  6      TTpTT    right turn
      7  3-4    CTTpCTT  d
      8  1      TTpTT    left turn
      9  2-3    CTTpCTT  f
     10  4-5    CTTpCTT  e
     11  6      TTpTT    right turn

    Thread  Ends at  Color
         1        1  ivory
         2        2  ivory
         3        3  gold
         4        4  gold
         5        5  gold
         6        6  gold
         7        7  ivory
         8        8  ivory
         9        9  ivory
        10       10  ivory
        11       11  gold
        12       12  gold

    """
  with_tool(() => {
    write_file("honeycomb", "{honeycomb_file}order diagonal")
    expect run_command("honeycomb out --pairs 6 --repeats 1 --order rows")
      == CommandResult { stdout }
  })
}

test "a piece made to measure can be worked in rows" with scenarios {
  stdout = """
    Half stitch net
    4 pairs, 2 repeats, 6 stitches, 4 turns
    20 mm long

    Pin  Pairs  Moves  Stitch
      1  1-2    CTp    a
      2  3-4    CTp    a
      3  1      Tp     left turn
      4  2-3    CTp    b
      5  4      Tp     right turn
      6  1-2    CTp    a
      7  3-4    CTp    a
      8  1      Tp     left turn
      9  2-3    CTp    b
     10  4      Tp     right turn

    Thread  Ends at  Wind cm  Color
         1        1       34  red
         2        7       34  ivory
         3        6       34  ivory
         4        4       34  gold
         5        5       34  red
         6        3       34  ivory
         7        2       34  ivory
         8        8       34  gold

    Bobbins  Total cm  Color
          2        68  red
          4       136  ivory
          2        68  gold

    """
  with_tool(() => {
    write_file("net", half_stitch_file)
    expect run_command("net out --pairs 4 --length 15 --paper a4 --order rows")
      == CommandResult { stdout }

    svg = read_file("out/pins.svg") else panic("there's no pattern")
    html = read_file(pages_path) else panic("there are no pages")
    window = reading.read_pages(html)[0].window else panic("the first page has no lace")
    for lace in [reading.read_pattern(svg).lace, window.lace] {
      expect lace.pins.first_where(pin => pin.at() == vec2(10.0, 0.0))?.number.words == "2"
    }
  })
}

test "rows follow pairs that go up the pillow" with scenarios {
  text = """
    name Slant
    tile 1,2
    edge TpTT
    colors red ivory gold
    stitch out at 0,0 CTC to 0,1 1,-2
    stitch back at 0,1 CT to -1,3 0,2
    """
  stdout = """
    Slant
    4 pairs, 2 repeats, 12 stitches, 8 turns

    Pin  Pairs  Moves  Stitch
      1  1      TpTT   left turn
      2  1      TpTT   left turn
      3  1-2    CTCp   out
      4  2-3    CTCp   out
      5  3-4    CTCp   out
      6  4      TpTT   right turn
      7  4      TpTT   right turn
      8  3-4    CTp    back
      9  2-3    CTp    back
     10  1-2    CTp    back
     11  1      TpTT   left turn
     12  1      TpTT   left turn
     13  1-2    CTCp   out
     14  2-3    CTCp   out
     15  3-4    CTCp   out
     16  4      TpTT   right turn
     17  4      TpTT   right turn
     18  3-4    CTp    back
     19  2-3    CTp    back
     20  1-2    CTp    back

    Thread  Ends at  Color
         1        1  red
         2        5  ivory
         3        7  gold
         4        4  red
         5        2  ivory
         6        6  gold
         7        3  red
         8        8  ivory

    """
  with_tool(() => {
    write_file("g.lace", text)
    expect run_command("g.lace out --pairs 4 --repeats 2 --order rows") == CommandResult { stdout }
  })
}

// What a run of the command leaves in its folder. Runs at once are in locked_folder.tests.
import system { FakeDisk }
import server/scenarios { CommandResult, main_host, read_file, run_command, write_file }
import ./ground { Ground }
import ./occupants {
  Occupant, any_occupant, expect_failed_save, expect_pages_left, expect_saved, mode_of, occupy,
  old_picture, pages_name, pages_path, picture_names, read_only, set_mode, snapshot, svg_names,
}
import ./pages { Paper }
import ./running { small_strip, with_tool }
import ./samples { rose_file, torchon_file, torchon_file_with }
import ./strip { Strip }

// Saves that succeed.

test "saves the pictures in a folder, which it makes" with scenarios {
  with_tool(() => {
    expect run_command("torchon new/folder").exit_code == 0
    expect read_file("new/folder/pins.svg")?.contains("Torchon ground: pin pattern") == true
    expect read_file("new/folder/preview.svg")?.contains("Torchon ground: threads") == true
  })
}

test "a paper adds the pages, and the next run without one removes them" with scenarios {
  (paper, size) = each((Paper.a4, "A4"), (Paper.letter, "letter"))
  given = Ground { ..samples.torchon(), pairs: 3, repeats: 1 }
  html = pages.draw(given, Strip(given), paper)
  with_tool(() => {
    paged = run_command("torchon out {small_strip} --paper {paper.name}")
    expect_saved(paged, picture_names)
    expect read_file(pages_path) == html and html.contains("size: {size} portrait")
    others = svg_names.map(name => read_file("out/{name}"))

    plain = run_command("torchon out {small_strip}")
    expect_saved(plain, svg_names)
    expect plain == paged and svg_names.map(name => read_file("out/{name}")) == others
  })
}

test "an old picture keeps its permissions, and a new one gets the usual ones" with scenarios {
  with_tool(() => {
    occupy(["pins.svg"], :file(0o660))
    expect_saved(run_command("torchon out {small_strip}"), svg_names)
    expect mode_of("out/pins.svg") == 0o660 and mode_of("out/preview.svg") == 0o644
  })
}

// Names that are taken.

test "a folder that can't be made exits with 3" with scenarios {
  with_tool(() => {
    outcome = run_command("torchon torchon")
    expect outcome.exit_code == 3 and outcome.stdout == ""
    expect outcome.stderr.ends_with(", so pins.svg and preview.svg can't be saved\n")
  })
}

test "a preview that can't be saved leaves the old pattern" with scenarios {
  with_tool(() => {
    write_file("rose", rose_file)
    write_file("out/pins.svg", torchon_file)
    write_file("out/preview.svg/keep", "kept\n")
    stderr = "lace: \"out/preview.svg\": it's a folder\n"
    expect run_command("rose out") == CommandResult { exit_code: 3, stderr }
    expect read_file("out/pins.svg") == torchon_file
      and read_file("out/preview.svg/keep") == "kept\n"
  })
}

test "a folder in the pages' place fails the save of a piece" with scenarios {
  with_tool(() => {
    write_file("{pages_path}/keep", "kept\n")
    before = snapshot()
    expect_failed_save(run_command("torchon out --length 500 --paper a4"), pages_name, before)
  })
}

test "both pictures are saved or nothing changes, whatever has their names" with scenarios {
  occupants = [any_occupant(), any_occupant()]
  with_tool(() => {
    for index, name in svg_names { occupy([name], occupants[index]) }
    before = snapshot()
    outcome = run_command("torchon out {small_strip}")
    if occupants.find_where(occupant => not occupant.can_be_replaced()) is some(index) {
      expect_failed_save(outcome, svg_names[index], before)
    } else {
      expect_saved(outcome, svg_names)
    }
  })
}

test "all three pictures are saved or nothing changes" with scenarios {
  others = [Occupant.nothing, old_picture, :folder]
  occupants = [each(others), each(others), any_occupant()]
  with_tool(() => {
    for index, name in picture_names { occupy([name], occupants[index]) }
    before = snapshot()
    outcome = run_command("torchon out {small_strip} --paper a4")
    if occupants.find_where(occupant => not occupant.can_be_replaced()) is some(index) {
      expect_failed_save(outcome, picture_names[index], before)
    } else {
      expect_saved(outcome, picture_names)
      expect snapshot().contents.size == 4
    }
  })
}

// Old pages, in a run that draws none.

test "old pages are only removed if they're a plain file, by a save that succeeds" with scenarios {
  (preview_occupant, occupant) = (each(old_picture, Occupant.folder), any_occupant())
  with_tool(() => {
    occupy(["pins.svg"], old_picture)
    occupy(["preview.svg"], preview_occupant)
    occupy([pages_name], occupant)
    before = snapshot()
    outcome = run_command("torchon out {small_strip}")
    if preview_occupant is :folder { return expect_failed_save(outcome, "preview.svg", before) }
    if occupant is :folder | :link(_) | :pipe {
      expect_pages_left(outcome, before)
    } else if occupant.can_be_replaced() {
      expect_saved(outcome, svg_names)
    } else {
      expect_failed_save(outcome, pages_name, before)
    }
  })
}

test "write-protected pages fail a run in the same way with or without a paper" with scenarios {
  other = each(Occupant.nothing, old_picture)
  with_tool(() => {
    occupy(svg_names, other)
    occupy([pages_name], read_only)
    before = snapshot()
    outcome = run_command("torchon out {small_strip}")
    expect_failed_save(outcome, pages_name, before)
    expect outcome == run_command("torchon out {small_strip} --paper a4")
  })
}

// The ground's own file.

test "a picture never overwrites the ground" with scenarios {
  name = each("pins.svg", "preview.svg")
  with_tool(() => {
    write_file(name, torchon_file)
    stderr = "lace: saving {name} would overwrite the ground\n"
    expect run_command("{name} .") == CommandResult { exit_code: 2, stderr }
    expect read_file(name) == torchon_file
  })
}

test "a ground with the pages' name is neither overwritten nor removed" with scenarios {
  with_tool(() => {
    write_file(pages_path, torchon_file)
    stderr = "lace: saving pin-pages.html would overwrite the ground\n"
    expect run_command("{pages_path} out --paper a4") == CommandResult { exit_code: 2, stderr }
    expect run_command("{pages_path} out").exit_code == 0
    expect read_file(pages_path) == torchon_file

    set_mode("out/pin-pages.html", 0o444)
    expect run_command("{pages_path} out {small_strip}").exit_code == 0
  })
}

test "a ground with the pages' name is only safe from the runs that read it" with scenarios {
  kept = torchon_file.replace("Torchon ground", "Kept") + "colors teal"
  kept_sheet = """
    Kept
    3 pairs, 1 repeat, 2 stitches, 2 turns

    Pin  Pairs  Moves  Stitch
      1  1-2    CTpCT  a
      2  1      TTp    left turn
      3  3      TTp    right turn
      4  2-3    CTpCT  b

    Thread  Ends at  Color
         1        5  teal
         2        6  teal
         3        2  teal
         4        1  teal
         5        4  teal
         6        3  teal

    """
  other = torchon_file_with("CTC", "CTC").replace("Torchon ground", "Other")
  other_sheet = """
    Other
    3 pairs, 1 repeat, 2 stitches, 2 turns

    Pin  Pairs  Moves  Stitch
      1  1-2    CTCp   a
      2  1      TTp    left turn
      3  3      TTp    right turn
      4  2-3    CTCp   b

    Thread  Ends at  Color
         1        5  red
         2        6  red
         3        1  gold
         4        2  gold
         5        3  red
         6        4  red

    """
  with_tool(() => {
    write_file(pages_path, kept)
    write_file("other", "{other}colors red red gold gold")
    from_pages = "{pages_path} out {small_strip}"
    expect run_command(from_pages) == CommandResult { stdout: kept_sheet }
    expect read_file(pages_path) == kept

    before = snapshot()
    stderr = "lace: saving pin-pages.html would overwrite the ground\n"
    expect run_command("{from_pages} --paper a4") == CommandResult { exit_code: 2, stderr }
    expect snapshot() == before

    expect run_command("other out {small_strip}") == CommandResult { stdout: other_sheet }
    missing = "lace: \"{pages_path}\": no such file or folder\n"
    expect run_command(from_pages) == CommandResult { exit_code: 2, stderr: missing }
  })
}

// Links.

fn link_refusal(name: Str) -> CommandResult {
  CommandResult {
    exit_code: 3,
    stderr: "lace: \"out/{name}\": it's a link, and won't be replaced\n",
  }
}

test "a link in the pattern's place is refused in one plain line" with scenarios {
  with_tool(() => {
    occupy(["pins.svg"], :link("elsewhere"))
    expect run_command("torchon out {small_strip}") == link_refusal("pins.svg")
  })
}

test "any link is refused in any picture's place, but left alone if there are no pages"
    with scenarios {
  (name, paper) = (each(picture_names), each("", "--paper a4"))
  target: Path =
    each("notes", ".", "pins.svg", "missing", "../torchon", "../missing", "/tmp", "/dev/null")
  with_tool(() => {
    occupy(["notes"] + picture_names.filter(other => other != name), old_picture)
    occupy([name], :link(target))
    before = snapshot()
    outcome = run_command("torchon out {small_strip} {paper}")
    if name == pages_name and paper == "" {
      expect_pages_left(outcome, before)
    } else {
      expect outcome == link_refusal(name) and snapshot() == before
    }
  })
}

// A disk that's full, or that fails.

test "a disk that fills up during either picture is left as it was" with scenarios {
  old_names: List<Text> = each([], ["notes"], ["pins.svg"], ["preview.svg"], svg_names)
  too_large = each(0, 1)
  with_tool(() => {
    expect run_command("torchon roomy {small_strip}").exit_code == 0
    sizes = svg_names.map(name => read_file("roomy/{name}")?.size else panic("no {name}"))
    occupy(old_names, old_picture)

    before = snapshot()
    main_host().edit_disk(disk => { disk.free_bytes = sizes[..too_large + 1].sum() - 100 })
    outcome = run_command("torchon out {small_strip}")
    expect_failed_save(outcome, svg_names[too_large], before)
  })
}

test "a disk that fills up during the pages is left as it was" with scenarios {
  old_names: List<Text> = each([], picture_names)
  with_tool(() => {
    expect run_command("torchon roomy {small_strip} --paper a4").exit_code == 0
    needed = picture_names.sum(name => read_file("roomy/{name}")?.size else panic("no {name}"))
    occupy(old_names, old_picture)

    before = snapshot()
    main_host().edit_disk(disk => { disk.free_bytes = needed - 100 })
    expect_failed_save(run_command("torchon out {small_strip} --paper a4"), pages_name, before)
  })
}

test "a failure at any step changes nothing, until the preview is in place"
    with Fs, Disk, FileInfo, FileControl = FakeDisk.new() {
  var old_names: List<Text> = each([], ["pins.svg"], ["preview.svg"], ["pins.svg", "preview.svg"])
  var new_names: List<Text> = ["pins.svg", "preview.svg"]
  var changes: List<Change> = [
    Change { picture: :pattern, action: :write("new pins.svg") },
    Change { picture: :preview, action: :write("new preview.svg") },
  ]
  for_pages: Action? = each(none, :remove, :write("new pin-pages.html"))
  if for_pages is some(action) {
    changes.push(Change { picture: :pages, action })
    if each(false, true) { old_names.push("pin-pages.html") }
    if action is :write(_) { new_names.push("pin-pages.html") }
  }

  folder = io.Folder.open_or_create("out")
  for name in old_names { folder.save(name, "old") }

  before = (folder.list(""), Fs.files)
  (earlier_steps, most_steps) = (Fs.changes_tried, if for_pages is none { 24 } else { 36 })
  Fs.failing_changes = [each(0..most_steps)]
  apply(changes, folder) catch e {
    if Disk.publish.calls.count(call => call.result is :done) < old_names.size + new_names.size {
      expect e.path is "out/pins.svg" | "out/preview.svg"
        or (e.path == "out/pin-pages.html" and for_pages is not none)
      expect (folder.list(""), Fs.files) == before
    }

    return
  }

  // A save goes on if it's only the old file's permissions that couldn't be copied.
  expect folder.list_names("") == new_names.sorted()
  for name in new_names { expect folder.read_text(name) == "new {name}" }
  expect Fs.changes_tried - earlier_steps < most_steps
}

test "a write-protected file is noticed even if the system can't be asked"
    with Fs, Disk, FileInfo, FileControl = FakeDisk.new() {
  folder = io.Folder.open_or_create("out")
  folder.save("plain", "old")
  folder.save("kept", "old", mode: 0o444)

  FileControl.check_write_access_in.answer_next(:unsupported)
  check_replaceable(folder, "plain")
  FileControl.check_write_access_in.answer_next(:unsupported)
  expect check_replaceable(folder, "kept") fails io.Error { reason: :denied, .. }
  expect folder.list_names("") == ["kept", "plain"]
}

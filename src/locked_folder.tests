// Runs of the command that share a folder.
import sim
import server/scenarios { main_host, run_command, start_command, write_file }
import ./occupants {
  contents_of, expect_saved, occupy, old_picture, picture_names, private_picture, set_mode,
  svg_names,
}
import ./running { small_strip, with_tool }
import ./samples { cloth_file }

const most_operations = 90

// Runs at once.

test "two runs can save the same lace at once" with scenarios {
  with_tool(() => {
    occupy(svg_names, old_picture)
    scenarios.check_concurrent("torchon out {small_strip}", "torchon out {small_strip}")
  })
}

test "two runs can replace or remove the pages at once" with scenarios {
  command = "torchon out {small_strip} {each("", "--paper a4")}"
  with_tool(() => {
    occupy(picture_names, old_picture)
    scenarios.check_concurrent(command, command)
  })
}

test "two different laces at once leave the pictures of one" with scenarios {
  with_tool(() => {
    write_file("cloth", cloth_file)
    occupy(picture_names, old_picture)
    scenarios.check_concurrent(
      "torchon out {small_strip} --paper a4",
      "cloth out {small_strip} --paper a4",
    )
  })
}

test "three runs at once leave the folder as they would in turn" with scenarios {
  set_time_limit(120s)
  folder_mode = each(0o700, 0o300)
  runs = ["--pairs 2 --paper a4", "--pairs 3 --paper a4", each("--pairs 4", "--pairs 4 --paper a4")]
  with_tool(() => {
    for folder in ["out", "turns"] {
      occupy(picture_names, private_picture, "./{folder}")
      set_mode("./{folder}", folder_mode)
    }

    simulate(only: [], () => {
      sim.set_max_delay(10ms)
      started = runs.map(options => start_command("torchon out --repeats 1 {options}"))
      for process in started {
        expect process.wait_for_exit(1m) == 0 and process.stderr() == ""
      }
    })

    // Only the last run counts, and whether the pages were removed before it.
    found = contents_of("out")
    expect [0, 1, 2].any(last => {
      for options in [runs[2], runs[last]] {
        _ = run_command("torchon turns --repeats 1 {options}")
      }

      contents_of("turns") == found
    })
  })
}

test "a run that fails in a new folder doesn't take it from another" with scenarios {
  set_time_limit(120s)
  (pairs, exit_code) = each((2, 0), (6, 3))
  with_tool(() => {
    main_host().edit_disk(disk => { disk.max_file_size = 8000 })
    simulate(only: [], () => {
      sim.set_max_delay(10ms)
      started = [6, 6, pairs].map(width => start_command("torchon out --repeats 1 --pairs {width}"))
      expect started.map(process => process.wait_for_exit(1m) else -1) == [3, 3, exit_code]
    })

    expect main_host().edit_disk(disk => disk.is_folder("out")) == (exit_code == 0)
  })
}

test "a run that's killed doesn't hold up the next" with scenarios {
  (folder_mode, operation) = (each(0o700, 0o300), each(1..=most_operations))
  with_tool(() => {
    occupy(picture_names, private_picture)
    set_mode("out", folder_mode)
    (_, killed) = sim.pause_at_file_operation(
      operation,
      1m,
      () => start_command("torchon out {small_strip} --paper a4").wait_for_exit(2m),
      _ => scenarios.kill(),
    )
    if operation == most_operations { expect killed is none }

    expect start_command("torchon out {small_strip}").wait_for_exit(1s) == 0
  })
}

// Folders that can't be locked.

test "pictures can be saved in a folder that may be written but not listed" with scenarios {
  with_tool(() => {
    occupy(["pins.svg"], old_picture)
    set_mode("out", 0o300)
    expect_saved(run_command("torchon out {small_strip}"), svg_names)
  })
}

test "pictures can be saved on a disk that has no locks" with scenarios {
  folder_mode = each(0o700, 0o300)
  with_tool(() => {
    occupy(picture_names, private_picture)
    set_mode("out", folder_mode)
    main_host().edit_disk(disk => { disk.has_flock = false })
    expect_saved(run_command("torchon out {small_strip}"), svg_names)
  })
}

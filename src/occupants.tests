// Sets up what's in the folder before a run of the command, and checks what's there after it.
import file_details
import io
import server/scenarios { CommandResult, main_host, read_file }

pub const pages_name: Str = "pin-pages.html"
pub const pages_path: Str = "out/pin-pages.html"
pub const picture_names: List<Text> = ["pins.svg", "preview.svg", "pin-pages.html"]

// The pictures that a run without a paper saves.
pub const svg_names: List<Text> = ["pins.svg", "preview.svg"]

// What has a name before a run.
pub type Occupant = nothing | file(mode: Int) | folder | link(target: Path) | pipe

pub const old_picture = Occupant.file(0o644)
pub const private_picture = Occupant.file(0o600)
pub const read_only = Occupant.file(0o444)
const write_only = Occupant.file(0o200)

// The test runs once with each.
pub fn any_occupant() -> Occupant {
  each(:nothing, old_picture, write_only, read_only, :folder, :link("elsewhere"), :pipe)
}

pub fn Occupant.can_be_replaced(self) -> Bool {
  self is :nothing or (self is :file(mode) and mode & 0o200 != 0)
}

// Puts the same occupant at each name. The folder is made if there are any names.
pub fn occupy(names: [Text], occupant: Occupant, folder: Path = "out") {
  for name in names {
    put_at(folder, "{folder}/{name}", occupant) catch e { panic("{e}") }
  }
}

fn put_at(folder: Path, path: Path, occupant: Occupant) {
  io.make_folders(folder)
  match occupant {
    :nothing => {}
    :file(mode) => {
      io.save(path, "old")
      set_mode(path, mode)
    }
    :folder => io.make_folders(path)
    :link(target) => file_details.make_symlink(target, path)
    :pipe => file_details.make_pipe(path, 0o644)
  }
}

pub fn set_mode(path: Path, mode: Int) {
  file_details.chmod(path, mode) catch e { panic("{e}") }
}

pub fn mode_of(path: Path) -> Int? {
  (file_details.metadata(path, false) catch e { panic("{e}") })?.mode
}

// Each name in a folder, with its mode and its text.
pub fn contents_of(folder: Path) -> List<(Text, Int?, Text)> {
  set_mode(folder, 0o700)
  {
    io.list_names(folder)
      .map(name => (name, mode_of("{folder}/{name}"), io.read_text("{folder}/{name}")))
  } catch e {
    panic("{e}")
  }
}

// Every name on the disk, with each file's identity, time and contents.
pub data Snapshot { names: List<(Text, io.Stat?)>, contents: Map<Text, List<u8>> }

pub fn snapshot() -> Snapshot {
  entries = io.walk(".", _ => true) catch e { panic("{e}") }
  Snapshot {
    names: entries.map(
      entry => (entry.name, if entry.stat.kind == :folder { none } else { some(entry.stat) })
    ),
    contents: main_host().edit_disk(disk => disk.files),
  }
}

// These pictures are new, and no other file is beside them.
pub fn expect_saved(outcome: CommandResult, names: [Text]) {
  expect outcome.exit_code == 0 and outcome.stderr == ""
  for name in names {
    ending = if name == pages_name { "</html>\n" } else { "</svg>\n" }
    expect read_file("out/{name}")?.ends_with(ending) == true
  }

  // The fake keeps the bytes of a file that was removed while open, under a key that's no path.
  paths = main_host().edit_disk(disk => disk.files.keys()).filter(key => key[0] != 0)
  expect paths.sorted() == names.map(name => "out/{name}").sorted() + ["torchon"]
}

// A run that couldn't save a picture has to name it, and change nothing.
pub fn expect_failed_save(outcome: CommandResult, name: Str, before: Snapshot) {
  expect outcome.exit_code == 3 and outcome.stdout == ""
  expect outcome.stderr.contains("lace: \"out/{name}\": ")
  expect snapshot() == before
}

// The run succeeded, and didn't touch what has the pages' name.
pub fn expect_pages_left(outcome: CommandResult, before: Snapshot) {
  kept = before.names.first_where(((path, _)) => path == pages_path) else panic("nothing was there")
  expect outcome.exit_code == 0 and outcome.stderr == "" and snapshot().names.has(kept)
}

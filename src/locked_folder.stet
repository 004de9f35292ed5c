// A folder that only one run at a time may use. Other runs wait until it's released.
import io

// It only exists while a run saves in a folder that can't be locked itself.
const lock_name: Str = ".pictures.lock"

// Another try is only needed when a run fails in a folder that it made, and removes it.
const most_tries = 100

// A year is as good as forever, which would have the library print its own advice after a while.
const longest_wait = 24h * 365

// A lock ends when it's dropped, or when its run is killed.
type Lock = on_folder(io.Lock) | on_file(io.File) | unavailable

pub type LockedFolder {
  pub readonly folder: io.Folder,
  pub readonly path: Path,
  is_new: Bool,  // Whether this run had to make it.
  lock: Lock,
}

// Makes the folder if need be, and waits for this run's turn.
pub fn open(path: Path) -> LockedFolder {
  var is_new = false
  open_with_tries(path, edit is_new, most_tries)
}

fn open_with_tries(path: Path, edit is_new: Bool, tries: Int) -> LockedFolder fails io.Error {
  {
    folder = io.Folder.open_to_edit(path) catch e {
      if e.reason == :missing { is_new = true }
      io.make_folders(path)
      io.Folder.open_to_edit(path)
    }

    lock = wait_for_lock(folder)
    if not is_same(io.stat(path), folder.stat()) { fail io.error(path, :missing) }
    LockedFolder { folder, path, is_new, lock }
  } catch e {
    if e.reason != :missing or tries == 1 { fail e }
    open_with_tries(path, edit is_new, tries - 1)
  }
}

// Locking a folder takes the right to list it, which saving in it doesn't. Where no lock can be
// had, a run by itself still has to work.
fn wait_for_lock(folder: io.Folder) -> Lock {
  {
    Lock.on_folder(folder.lock(longest_wait)) catch io.Error { reason: :denied, .. } {
      Lock.on_file(lock_file(folder))
    }
  } catch e {
    if e.reason is not :denied | :unsupported { fail e }
    :unavailable
  }
}

// The run before removes its file, and a lock on that one would keep nobody out.
fn lock_file(folder: io.Folder) -> io.File {
  loop {
    file = folder.open_to_write(lock_name, durable: false)
    file.lock(longest_wait) catch e {
      folder.remove(lock_name)
      fail e
    }

    if is_same(folder.stat(lock_name), file.stat()) { return file }
  }
}

fn is_same(named: io.Stat?, opened: io.Stat?) -> Bool {
  (named, opened) is (some(one), some(other)) and one.is_same_file(other)
}

// Takes back a folder that this run made, if it's empty. The run's own failure is the one to
// report, even if the folder can't be removed.
pub fn LockedFolder.remove_if_new(self) {
  if @is_new {
    _ = io.remove_folder_if_empty(@path) catch _ {}
  }
}

pub fn LockedFolder.release(take self) {
  // The save is over, so this can't fail it. The next run takes over a file that's left.
  if @lock is :on_file(_) {
    @folder.remove(lock_name) catch _ {}
  }
}

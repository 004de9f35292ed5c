// The folder that the pictures go in. Only one run at a time may use it.
import io

// It only exists while a run saves in a folder that can't be locked itself.
const lock_name: Str = ".pictures.lock"

// Another try is only needed when a run fails in a folder that it made, and removes it.
const most_tries = 100

// A year is as good as forever, which would have the library print its own advice after a while.
const longest_wait = 24h * 365

// The folder can't be made, opened or locked.
pub data Unusable { cause: io.Error }

// A lock ends when it's dropped, or when its run is killed.
type Lock = on_folder(io.Lock) | on_file(io.File) | unavailable

data Held { folder: io.Folder, lock: Lock }

// Makes the folder if need be, and keeps other runs waiting until `work` ends. That's told whether
// the folder had to be made.
pub fn with_folder<E>(path: Path, work: fn(io.Folder, Bool) fails E) {
  var is_new = false
  held = hold(path, edit is_new, most_tries) catch cause { fail Unusable { cause } }
  work(held.folder, is_new) catch e {
    held.release()
    fail e
  }

  held.release()
}

fn hold(path: Path, edit is_new: Bool, tries: Int) -> Held fails io.Error {
  {
    folder = io.Folder.open_to_edit(path) catch e {
      if e.reason == :missing { is_new = true }
      io.make_folders(path)
      io.Folder.open_to_edit(path)
    }

    lock = wait_for_lock(folder)
    if not is_same(io.stat(path), folder.stat()) { fail io.error(path, :missing) }
    Held { folder, lock }
  } catch e {
    if e.reason != :missing or tries == 1 { fail e }
    hold(path, edit is_new, tries - 1)
  }
}

// Locking a folder takes the right to list it, which saving in it doesn't. Where no lock can be
// had, a run by itself still has to work.
fn wait_for_lock(folder: io.Folder) -> Lock {
  {
    Lock.on_folder(folder.lock(longest_wait)) catch io.Error { reason: :denied, .. } {
      Lock.on_file(lock_file(folder))
    }
  } catch e {
    if e.reason is not :denied | :unsupported { fail e }
    :unavailable
  }
}

// The run before removes its file, and a lock on that one would keep nobody out.
fn lock_file(folder: io.Folder) -> io.File {
  loop {
    file = folder.open_to_write(lock_name, durable: false)
    file.lock(longest_wait) catch e {
      folder.remove(lock_name)
      fail e
    }

    if is_same(folder.stat(lock_name), file.stat()) { return file }
  }
}

fn is_same(named: io.Stat?, opened: io.Stat?) -> Bool {
  (named, opened) is (some(one), some(other)) and one.is_same_file(other)
}

fn Held.release(take self) {
  // The save is over, so this can't fail it. The next run takes over a file that's left.
  if @lock is :on_file(_) {
    @folder.remove(lock_name) catch _ {}
  }
}

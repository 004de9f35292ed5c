// Saves the two pictures together, so that a failure can't leave pictures of two different laces.
import file_changes { PendingFile, SaveOptions }
import io

pub data Picture { name: Str, svg: Str }

// If it fails, the folder is as it was, unless the disk fails while the pictures are put in place.
pub fn save(folder: io.Folder, first: Picture, second: Picture) {
  with_draft(folder, first, first_draft => with_draft(folder, second, second_draft => {
    // Only trying shows that some files can't be replaced, such as another user's in /tmp.
    with_undo(folder, first.name, () => {
      first_draft.commit()
      second_draft.commit()
    })
  }))
}

// Writes the picture under a hidden name, which is removed unless `finish` commits it.
fn with_draft(folder: io.Folder, picture: Picture, finish: fn(PendingFile) fails io.Error) {
  options = SaveOptions { mode: 0o666 }
  file_changes.with_uncommitted_file_in(folder, picture.name, options, draft => {
    {
      draft.file.write_at(0, picture.svg)
      draft.file.sync()  // Some disks only say now that they're full.
    } catch reason {
      fail folder.error(picture.name, reason)
    }

    finish(draft)
  })
}

// Sets a file aside while `replace` runs, and puts it back if that fails.
fn with_undo(folder: io.Folder, name: Str, replace: fn() fails io.Error) {
  aside = ".{name}.{Random.below(1_000_000_000)}.old"
  var was_there = true
  folder.rename(name, aside, durable: false) catch e {
    if e.reason != :missing { fail folder.error(name, e.reason) }
    was_there = false
  }

  replace() catch e {
    if was_there { folder.rename(aside, name) } else { folder.remove(name) }
    fail e
  }

  folder.remove(aside)
}

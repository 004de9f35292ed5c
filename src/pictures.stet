// Saves the pictures together, so that a failure can't leave pictures of two different laces.
import file_changes { PendingFile, SaveOptions }
import io

pub data Picture { name: Str, text: Str }

// Only some runs make a third picture. The others may have an old one to remove.
pub type Third = save(Picture) | remove(Str) | leave

// If it fails, the folder is as it was, unless the disk fails while the pictures are put in place.
pub fn save(folder: io.Folder, first: Picture, second: Picture, third: Third) {
  with_draft(folder, first, first_draft => with_draft(folder, second, second_draft => {
    // Only trying shows that some files can't be replaced, such as another user's in /tmp.
    match third {
      :save(picture) => with_draft(folder, picture, third_draft => {
        with_undo(folder, [first.name, picture.name], () => {
          third_draft.commit()
          commit_both(first_draft, second_draft)
        })
      })
      :remove(name) => {
        check_replaceable(folder, name)
        with_undo(folder, [first.name, name], () => commit_both(first_draft, second_draft))
      }
      :leave => with_undo(folder, [first.name], () => commit_both(first_draft, second_draft))
    }
  }))
}

// The second picture goes in last of all, so it never has to be undone.
fn commit_both(first: PendingFile, second: PendingFile) {
  first.commit()
  second.commit()
}

// Writes the picture under a hidden name, which is removed unless `finish` commits it.
fn with_draft(folder: io.Folder, picture: Picture, finish: fn(PendingFile) fails io.Error) {
  if folder.stat(picture.name)?.kind == :link { fail folder.error(picture.name, :link) }

  options = SaveOptions { mode: 0o666 }
  file_changes.with_uncommitted_file_in(folder, picture.name, options, draft => {
    {
      draft.file.write_at(0, picture.text)
      draft.file.sync()  // Some disks only say now that they're full.
    } catch reason {
      fail folder.error(picture.name, reason)
    }

    finish(draft)
  })
}

// Fails for a write-protected file, just as saving over it would.
fn check_replaceable(folder: io.Folder, name: Str) {
  match FileControl.check_write_access_in(folder.handle, name, true) {
    :done => {}
    :failed(reason) => fail folder.error(name, reason)
    // An old system can't be asked, so this begins a save and drops it.
    :unsupported => file_changes.with_uncommitted_file_in(folder, name, SaveOptions {}, _ => {})
  }
}

// Sets files aside while `replace` runs. It puts them back if that fails, and otherwise removes
// them.
fn with_undo(folder: io.Folder, names: [Str], replace: fn() fails io.Error) {
  var asides = List<Text?>()
  {
    for name in names { asides.push(set_aside(folder, name)) }
    replace()
  } catch e {
    for index, aside in asides {
      if aside is some(hidden) {
        folder.rename(hidden, names[index])
      } else {
        folder.remove(names[index])
      }
    }

    fail e
  }

  for aside in asides {
    if aside is some(hidden) { folder.remove(hidden) }
  }
}

// Returns the file's hidden name, or none if there was no such file.
fn set_aside(folder: io.Folder, name: Str) -> Text? {
  hidden = ".{name}.{Random.below(1_000_000_000)}.old"
  folder.rename(name, hidden, durable: false) catch e {
    if e.reason != :missing { fail folder.error(name, e.reason) }
    return none
  }

  hidden
}

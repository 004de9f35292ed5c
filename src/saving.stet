// Saves the pictures together, so that a failure can't leave pictures of two different laces.
//
// A save locks the folder, decides what to do at each picture's name, and writes the new pictures
// as hidden drafts. Only then does it touch the old ones, in a way that it can undo.
import file_changes { PendingFile, SaveOptions }
import io
import ./locked_folder { LockedFolder }

// If several can't be saved, the first of them here is the one that's reported.
pub table Picture | file_name: Str {
  pattern         | "pins.svg"
  preview         | "preview.svg"
  pages           | "pin-pages.html"
}

// The text of each picture that a run has drawn.
pub data Drawn { pattern: Str, preview: Str, pages: Str? }

fn Drawn.text_of(self, picture: Picture) -> Str? {
  match picture {
    :pattern => @pattern
    :preview => @preview
    :pages => @pages
  }
}

pub type SaveFailure =
  | unusable_folder(cause: io.Error, unsaved: List<Picture>)
  | would_overwrite_ground(Picture)
  | not_saved(io.Error)

pub SaveFailure is Shown {
  fn text(self) -> Text {
    match self {
      :unusable_folder(cause, unsaved) => "{cause}, so {listed(unsaved)} can't be saved"
      :would_overwrite_ground(picture) => "saving {picture.file_name} would overwrite the ground"
      :not_saved(e) if e.reason == :link => "\"{e.path}\": it's a link, and won't be replaced"
      :not_saved(e) => "{e}"
    }
  }
}

fn listed(pictures: [Picture]) -> Text {
  names = pictures.map(picture => picture.file_name)
  "{names[..names.size - 1].join(", ")} and {names[names.size - 1]}"
}

pub fn save(drawn: Drawn, folder: Path, ground_file: Path) {
  // The folder is only removed after a failed save.
  claim before io.remove_folder_if_empty(_, _) { apply failed _ }
  claim never uses files except [
    locked_folder.open,
    io.Folder.stat,
    io.is_same_file,
    apply,
    io.remove_folder_if_empty,
    LockedFolder.release,
  ]

  locked = locked_folder.open(folder) catch cause {
    unsaved = Picture.all.filter(picture => drawn.text_of(picture) is not none)
    fail SaveFailure.unusable_folder(cause, unsaved)
  }

  {
    changes = Picture.all.filter_map(picture => decide(picture, drawn, locked, ground_file))
    apply(changes, locked.folder) catch e {
      locked.remove_if_new()
      fail e
    }
  } catch failure {
    locked.release()
    fail match failure {
      SaveFailure(decided) => decided
      io.Error(e) => SaveFailure.not_saved(e)
    }
  }

  locked.release()
}

data Change { picture: Picture, action: Action }
type Action = write(Str) | remove | refuse_link

// What to do at a picture's name, or none to leave it alone.
fn decide(picture: Picture, drawn: Drawn, locked: LockedFolder, ground_file: Path) -> Change? {
  kind = locked.folder.stat(picture.file_name)?.kind
  path: Path = "{locked.path}/{picture.file_name}"
  text = drawn.text_of(picture) else {
    // An old picture that this run hasn't drawn would show another lace.
    is_old_picture = kind == :file and not io.is_same_file(ground_file, path)
    return if is_old_picture { Change { picture, action: :remove } } else { none }
  }

  // A link is never followed, not even to see whether it leads to the ground.
  if kind == :link { return Change { picture, action: :refuse_link } }
  if io.is_same_file(ground_file, path) { fail SaveFailure.would_overwrite_ground(picture) }
  Change { picture, action: :write(text) }
}

// The preview is always drawn, and goes in last of all, so it never has to be undone.
const commit_order: List<Picture> = [:pages, :pattern, :preview]

// If it fails, the folder is as it was, unless the disk fails while the pictures are put in place.
fn apply(changes: [Change], folder: io.Folder) {
  to_set_aside =
    changes.filter(change => change.picture != :preview).map(change => change.picture.file_name)
  with_drafts(folder, changes, [], drafts => {
    // Only trying shows that some files can't be replaced, such as another user's in /tmp.
    with_undo(folder, to_set_aside, () => {
      for picture in commit_order {
        if drafts.first_where(draft => draft.picture == picture) is some(draft) {
          draft.file.commit()
        }
      }
    })
  })
}

data Draft { picture: Picture, file: PendingFile }

// Prepares each change in turn, without touching the old pictures, and then calls `finish`. A draft
// has a hidden name, and is removed unless `finish` commits it.
fn with_drafts(
  folder: io.Folder,
  changes: [Change],
  drafts: [Draft],
  finish: fn([Draft]) fails io.Error,
) fails io.Error {
  change = changes.first() else return finish(drafts)
  name = change.picture.file_name
  match change.action {
    :refuse_link => fail folder.error(name, :link)
    :remove => {
      check_replaceable(folder, name)
      with_drafts(folder, changes[1..], drafts, finish)
    }
    :write(text) => {
      file_changes.with_uncommitted_file_in(folder, name, SaveOptions { mode: 0o666 }, file => {
        write_draft(file, text) catch reason { fail folder.error(name, reason) }
        draft = Draft { picture: change.picture, file }
        with_drafts(folder, changes[1..], drafts + [draft], finish)
      })
    }
  }
}

fn write_draft(draft: PendingFile, text: Str) {
  draft.file.write_at(0, text)
  draft.file.sync()  // Some disks only say now that they're full.
}

// Fails for a write-protected file, just as saving over it would.
fn check_replaceable(folder: io.Folder, name: Str) {
  match FileControl.check_write_access_in(folder.handle, name, true) {
    :done => {}
    :failed(reason) => fail folder.error(name, reason)
    // An old system can't be asked, so this begins a save and drops it.
    :unsupported => file_changes.with_uncommitted_file_in(folder, name, SaveOptions {}, _ => {})
  }
}

// Sets files aside while `replace` runs. It puts them back if that fails, and otherwise removes
// them.
fn with_undo(folder: io.Folder, names: [Str], replace: fn() fails io.Error) {
  var asides = List<Text?>()
  {
    for name in names { asides.push(set_aside(folder, name)) }
    replace()
  } catch e {
    for index, aside in asides {
      if aside is some(hidden) {
        folder.rename(hidden, names[index])
      } else {
        folder.remove(names[index])
      }
    }

    fail e
  }

  for aside in asides {
    if aside is some(hidden) { folder.remove(hidden) }
  }
}

// Returns the file's hidden name, or none if there was no such file.
fn set_aside(folder: io.Folder, name: Str) -> Text? {
  hidden = ".{name}.{Random.below(1_000_000_000)}.old"
  folder.rename(name, hidden, durable: false) catch e {
    if e.reason != :missing { fail folder.error(name, e.reason) }
    return none
  }

  hidden
}

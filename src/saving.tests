import system { FakeDisk }

with Fs, Disk, FileInfo, FileControl = FakeDisk.new()

test "a failure at any step changes nothing, until the preview is in place" {
  var old_names: List<Text> = each([], ["pins.svg"], ["preview.svg"], ["pins.svg", "preview.svg"])
  var new_names: List<Text> = ["pins.svg", "preview.svg"]
  var changes: List<Change> = [
    Change { picture: :pattern, action: :write("new pins.svg") },
    Change { picture: :preview, action: :write("new preview.svg") },
  ]
  for_pages: Action? = each(none, :remove, :write("new pin-pages.html"))
  if for_pages is some(action) {
    changes.push(Change { picture: :pages, action })
    if each(false, true) { old_names.push("pin-pages.html") }
    if action is :write(_) { new_names.push("pin-pages.html") }
  }

  folder = io.Folder.open_or_create("out")
  for name in old_names { folder.save(name, "old") }

  before = (folder.list(""), Fs.files)
  (earlier_steps, most_steps) = (Fs.changes_tried, if for_pages is none { 24 } else { 36 })
  Fs.failing_changes = [each(0..most_steps)]
  apply(changes, folder) catch e {
    if Disk.publish.calls.count(call => call.result is :done) < old_names.size + new_names.size {
      expect e.path is "out/pins.svg" | "out/preview.svg"
        or (e.path == "out/pin-pages.html" and for_pages is not none)
      expect (folder.list(""), Fs.files) == before
    }

    return
  }

  // A save goes on if it's only the old file's permissions that couldn't be copied.
  expect folder.list_names("") == new_names.sorted()
  for name in new_names { expect folder.read_text(name) == "new {name}" }
  expect Fs.changes_tried - earlier_steps < most_steps
}

test "a write-protected file is noticed even if the system can't be asked" {
  folder = io.Folder.open_or_create("out")
  folder.save("plain", "old")
  folder.save("kept", "old", mode: 0o444)

  FileControl.check_write_access_in.answer_next(:unsupported)
  check_replaceable(folder, "plain")
  FileControl.check_write_access_in.answer_next(:unsupported)
  expect check_replaceable(folder, "kept") fails io.Error { reason: :denied, .. }
  expect folder.list_names("") == ["kept", "plain"]
}

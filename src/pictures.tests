import system { FakeDisk }

with Fs, Disk, FileInfo, FileControl = FakeDisk.new()

test "a failure at any step changes nothing, until the second picture is in place" {
  var old_names: List<Text> = each([], ["a"], ["b"], ["a", "b"])
  third: Third = each(:leave, :remove("c"), :save(Picture { name: "c", text: "new c" }))
  if third is not :leave and each(false, true) { old_names.push("c") }
  new_names: List<Text> = if third is :save(_) { ["a", "b", "c"] } else { ["a", "b"] }
  folder = io.Folder.open_or_create("out")
  for name in old_names { folder.save(name, "old") }

  before = (folder.list(""), Fs.files)
  (earlier_steps, most_steps) = (Fs.changes_tried, if third is :leave { 24 } else { 36 })
  Fs.failing_changes = [each(0..most_steps)]
  (first, second) = (Picture { name: "a", text: "new a" }, Picture { name: "b", text: "new b" })
  save(folder, first, second, third) catch e {
    if Disk.publish.calls.count(call => call.result is :done) < old_names.size + new_names.size {
      expect e.path is "out/a" | "out/b" or (e.path == "out/c" and third is not :leave)
      expect (folder.list(""), Fs.files) == before
    }

    return
  }

  // A save goes on if it's only the old file's permissions that couldn't be copied.
  expect folder.list_names("") == new_names
  for name in new_names { expect folder.read_text(name) == "new {name}" }
  expect Fs.changes_tried - earlier_steps < most_steps
}

test "a write-protected file is noticed even if the system can't be asked" {
  folder = io.Folder.open_or_create("out")
  folder.save("plain", "old")
  folder.save("kept", "old", mode: 0o444)

  FileControl.check_write_access_in.answer_next(:unsupported)
  check_replaceable(folder, "plain")
  FileControl.check_write_access_in.answer_next(:unsupported)
  expect check_replaceable(folder, "kept") fails io.Error { reason: :denied, .. }
  expect folder.list_names("") == ["kept", "plain"]
}

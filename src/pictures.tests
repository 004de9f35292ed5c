import system { FakeDisk }

with Fs, Disk, FileInfo, FileControl = FakeDisk.new()

test "a failure at any step changes nothing, until the second picture is in place" {
  old_names: List<Text> = each([], ["a"], ["b"], ["a", "b"])
  folder = io.Folder.open_or_create("out")
  for name in old_names { folder.save(name, "old") }

  before = (folder.list(""), Fs.files)
  (earlier_steps, most_steps) = (Fs.changes_tried, 24)
  Fs.failing_changes = [each(0..most_steps)]
  save(folder, Picture { name: "a", svg: "new a" }, Picture { name: "b", svg: "new b" }) catch e {
    if Disk.publish.calls.count(call => call.result is :done) < old_names.size + 2 {
      expect e.path is "out/a" | "out/b"
      expect (folder.list(""), Fs.files) == before
    }

    return
  }

  // A save goes on if it's only the old file's permissions that couldn't be copied.
  expect folder.list_names("") == ["a", "b"]
  expect folder.read_text("a") == "new a" and folder.read_text("b") == "new b"
  expect Fs.changes_tried - earlier_steps < most_steps
}

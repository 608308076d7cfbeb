import file_details
import system { FakeDisk }

with Fs, Disk, FileInfo, FileControl = FakeDisk.new()

test "a file or a folder that can't be read is reported, and the rest are read" {
  io.make_folders("app/cards")
  io.save("app/cards/charge.py", "")
  io.save("app/wires.py", "")
  closed: Path = if each(true, false) { "app/cards" } else { "app/cards/charge.py" }
  file_details.chmod(closed, 0)

  sources = read_all("app", "app")
  expect sources.files.map(file => file.name) == ["wires.py"]
  expect sources.problems == ["{closed.display()}: access is denied"]
}

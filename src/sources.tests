import file_details
import system { FakeDisk }

with Fs, Disk, FileInfo, FileControl = FakeDisk.new()

test "a file or a folder that can't be read is reported, and the rest are read" {
  io.make_folders("app/cards")
  io.save("app/cards/charge.py", "")
  io.save("app/wires.py", "")
  closed: Path = if each(true, false) { "app/cards" } else { "app/cards/charge.py" }
  file_details.chmod(closed, 0)

  sources = read_all("app", "app")
  expect sources.files.map(file => file.name) == ["wires.py"]
  expect sources.problems == ["{closed.display()}: access is denied"]
}

test "a link that can't be traced is reported" {
  io.make_folders("app/.private/lib")
  file_details.make_symlink(".private/lib", "app/shared")
  file_details.chmod("app/.private", 0)

  expect read_all("app", "app").problems == ["app/shared: access is denied"]
}

test "a linked .py file is read, or else reported once, even in a virtual environment" {
  io.make_folders("app/env")
  io.save("app/env/pyvenv.cfg", "")
  io.save("app/script", "")
  io.save("outside.py", "")
  file_details.make_symlink("script", "app/inside.py")
  file_details.make_symlink("../outside.py", "app/outside.py")
  file_details.make_symlink("../../outside.py", "app/env/outside.py")

  sources = read_all("app", "app")
  expect sources.files.map(file => file.name) == ["inside.py"]
  expect sources.problems
    == ["app/env/outside.py: access is denied", "app/outside.py: access is denied"]
}

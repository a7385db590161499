import file_details
import system { FakeDisk }
import tasks
import ./helpers { long_name, straight }

with Fs, Disk, FileInfo, FileControl = FakeDisk.new()

test "spares that are written at once replace nothing, whatever their NAME" {
  run_as_written()
  name = each("track", long_name)
  file = DesignFile.open("./{name}.json")
  io.save("./{name}.unsaved.json", "earlier")
  file_details.make_symlink("nowhere", "./{name}.2.unsaved.json")
  spares = tasks.map([1, 2], length => save(file, straight(length).value))
  expect spares.sorted() == ["{name}.3.unsaved.json", "{name}.4.unsaved.json"]
  for at, spare in spares { expect Fs.files[spare] == straight(at + 1).to_json() }
  expect Fs.files["{name}.unsaved.json"] == "earlier" and io.list_names(".").size == 4
}

import system { FakeDisk, FakeStdout }

fn disk_with_scratch_folder() -> FakeDisk {
  var disk = FakeDisk.new()
  disk.folders["scratch"] = true
  disk
}

with Fs, Disk, FileInfo, FileControl = disk_with_scratch_folder(), Console = FakeStdout.new()

// Writes a file whose one line is its name.
fn one_line_file(name: Str) -> Path {
  file: Path = "scratch/{name}"
  io.save(file, "{name}\n")
  file
}

fn merged(take files: List<Path>, width: Int) -> Path {
  merge_files(files, width, "scratch") else panic("there's a file to merge")
}

test "merging one file gives its lines, and merging none gives nothing" {
  a = one_line_file("a")
  expect io.read_text(merged([a], 2)) == "a\n" and io.read_text(a) == "a\n"
  expect merge_files([], 2, "scratch") is none
}

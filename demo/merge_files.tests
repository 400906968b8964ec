import system { FakeDisk, FakeStdout }

fn disk_with_scratch_folder() -> FakeDisk {
  var disk = FakeDisk.new()
  disk.folders["scratch"] = true
  disk
}

with Fs, Disk, FileInfo, FileControl = disk_with_scratch_folder(), Console = FakeStdout.new()

// Writes a file whose one line is its name.
fn one_line_file(name: Str) -> Path {
  file: Path = "scratch/{name}"
  io.save(file, "{name}\n")
  file
}

fn merged(take files: List<Path>, width: Int) -> Path {
  merge_files(files, width, "scratch") else panic("there's a file to merge")
}

test "merging one file gives its lines, and merging none gives nothing" {
  a = one_line_file("a")
  expect io.read_text(merged([a], 2)) == "a\n" and io.read_text(a) == "a\n"
  expect merge_files([], 2, "scratch") is none
}

test "a result can be merged again in the same folder" {
  (a, b, c, d) = (one_line_file("a"), one_line_file("b"), one_line_file("c"), one_line_file("d"))
  first = merged([a, b], 2)
  second = merged([first, c, d], 2)
  expect io.read_text(second) == "a\nb\nc\nd\n" and io.read_text(first) == "a\nb\n"

  third = merged([second, a], 2)
  expect io.read_text(third) == "a\na\nb\nc\nd\n"
  expect io.read_text(second) == "a\nb\nc\nd\n" and io.read_text(first) == "a\nb\n"
  expect [a, b, c, d].map(file => io.read_text(file)) == ["a\n", "b\n", "c\n", "d\n"]
}

import sim
import system { FakeDisk, FakeStdout }
import tasks

fn disk_with_scratch_folder() -> FakeDisk {
  var disk = FakeDisk.new()
  disk.folders["scratch"] = true
  disk
}

with Fs, Disk, FileInfo, FileControl = disk_with_scratch_folder(), Console = FakeStdout.new()

// Writes a file whose one line is its name.
fn one_line_file(name: Str) -> Path {
  file: Path = "scratch/{name}"
  io.save(file, "{name}\n")
  file
}

fn merged(take files: List<Path>, width: Int) -> Path {
  merge_files(files, width, "scratch") else panic("there's a file to merge")
}

test "merging one file gives its lines, and merging none gives nothing" {
  a = one_line_file("a")
  expect io.read_text(merged([a], 2)) == "a\n" and io.read_text(a) == "a\n"
  expect merge_files([], 2, "scratch") is none
}

test "a file may be empty, or lack its last line end" {
  io.save("scratch/unended", "c\nz")
  io.save("scratch/empty", "")
  output = merged(["scratch/unended", "scratch/empty", one_line_file("a")], 2)
  expect io.read_text(output) == "a\nc\nz\n"
}

test "a merge with a missing file, or a width of 1, fails and leaves the folder as it was" {
  (a, b) = (one_line_file("a"), one_line_file("b"))
  before = copy Fs.files
  expect merged([a, b, "scratch/missing"], 2) fails io.Error { reason: :missing, .. }
  expect Fs.files == before

  expect merged([a, b], 1) fails foldplan.WidthTooSmall { width: 1 }
  expect Fs.files == before
}

test "a result can be merged again in the same folder" {
  (a, b, c, d) = (one_line_file("a"), one_line_file("b"), one_line_file("c"), one_line_file("d"))
  first = merged([a, b], 2)
  second = merged([first, c, d], 2)
  expect io.read_text(second) == "a\nb\nc\nd\n" and io.read_text(first) == "a\nb\n"

  third = merged([second, a], 2)
  expect io.read_text(third) == "a\na\nb\nc\nd\n"
  expect io.read_text(second) == "a\nb\nc\nd\n" and io.read_text(first) == "a\nb\n"
  expect [a, b, c, d].map(file => io.read_text(file)) == ["a\n", "b\n", "c\n", "d\n"]
}

fn lines_of(files: [Path]) -> List<Text> {
  var lines = List<Text>()
  for file in files {
    for line in io.read_text(file).lines() { lines.push(line) }
  }

  lines
}

fn leaving_files_unharmed<T, E>(work: fn() -> T fails E) -> T fails E {
  before = copy Fs.files
  always(() => before.all((name, contents) => Fs.files.get(name) == contents), work)
}

type Picks = List<u8> where 1 <= it.size <= 6
type Width = Int where 2 <= it <= 4

// Each pick chooses one of the first files, or an earlier result.
data Merge { picks: Picks, width: Width }

type Merges = List<Merge> where it.size <= 4

test "any series of merges keeps every line, and harms no file" (merges: Merges) {
  var files = ["a", "b", "c"].map(name => one_line_file(name))
  for merge in merges {
    inputs = merge.picks.map(pick => files[Int(pick) % files.size])
    lines = lines_of(inputs).sorted()
    output = leaving_files_unharmed(() => merged(inputs, merge.width))
    expect lines_of([output]) == lines
    files.push(output)
  }
}

test "merges can share a folder at the same time" {
  files = ["a", "b", "c", "d", "e"].map(name => one_line_file(name))
  outputs = leaving_files_unharmed(() => simulate(only: [], () => {
    tasks.map_index(3, at => merged(files[at..at + 3], 2))
  }))

  expect outputs.map(output => lines_of([output]).join("")) == ["abc", "bcd", "cde"]
}

// Merges the files, and expects to have made no more than `most` files that exist at once.
fn merged_holding(files: [Path], width: Int, most: Int) -> Path {
  count = Fs.files.size
  always(() => Fs.files.size <= count + most, () => merged(files, width))
}

test "256 files are merged with at most 9 more on the disk, and just one is left" {
  names = List.filled_by(256, at => at.zero_pad(3))
  files = names.map(name => one_line_file(name))
  output = merged_holding(files, 2, most: 9)
  expect Fs.files.size == 257 and lines_of([output]) == names and lines_of(files) == names
}

type LineCounts = List<u8> where 2 <= it.size <= 20

// Files of many sizes, so that their plans have many shapes.
fn files_with(line_counts: [u8]) -> List<Path> {
  var files = List<Path>()
  for at, line_count in line_counts {
    file: Path = "scratch/{at}"
    io.save(file, "{at}\n".repeat(line_count))
    files.push(file)
  }

  files
}

test "a merge holds no more files than its plan does results" (counts: LineCounts, width: Width) {
  files = files_with(counts)
  plan = foldplan.plan_wide_in_any_order(files.map(file => Int(io.read(file).size)), width)
  output = merged_holding(files, width, most: plan.most_held())
  expect Fs.files.size == files.size + 1 and lines_of([output]) == lines_of(files).sorted()
}

test "a merge that fails leaves the folder as it was" (counts: LineCounts, width: Width) {
  files = files_with(counts)
  unreadable = files[Sim.below(files.size)]
  io.save(unreadable, io.read(unreadable) + [0xff])

  before = copy Fs.files
  expect merged(files, width) fails io.Error { reason: :not_utf8, .. }
  expect Fs.files == before
}

test "whatever fails, no file is harmed, and a merge that succeeds has every line" {
  first = merged(["a", "b"].map(name => one_line_file(name)), 2)
  files = ["c", "d"].map(name => one_line_file(name)) + [first]
  output = leaving_files_unharmed(() => simulate(() => sim.with_crashes(() => {
    merge_files(files, 2, "scratch") catch _ { none }
  })))

  if output is some(file) { expect io.read_text(file) == "a\nb\nc\nd\n" }
}

import foldplan
import io
import uuid

// Merges sorted files, with at most `width` in each step, and returns the file that has it all.
// That's a new file in `scratch`, unless there's only one to merge, which is returned as it is.
fn merge_files(take files: List<Path>, width: Int, scratch: Path) -> Path? {
  // It never writes over a file that was already there.
  claim never uses files except [files.read, io.save_new, io.remove]

  sizes = files.map(file => Int(io.stat(file)?.size else fail io.error(file, :missing)))

  // A merge gives the same answer in any order. To join files end to end, call `plan_wide`.
  plan = foldplan.plan_wide_in_any_order(sizes, width)
  Console.print("{plan}")  // ((0 (1 3) 5) 2 4) costs 82 (exact)

  // The files that this call has made and still needs. It removes no others.
  var results = Map<Text, Path>()
  plan.run(files, inputs => {
    var lines = List<Text>()
    for input in inputs {
      for line in io.read_text(input).lines() { lines.push("{line}\n") }
    }

    // With a random name, other merges can use the same folder, now or later.
    output: Path = "{scratch}/merged_{uuid.v4(Random.bytes(16))}.txt"
    io.save_new(output, lines.sorted().join(""))
    results[output.display()] = output

    for input in inputs {
      if results.swap_remove(input.display()) is some(used) { io.remove(used) }
    }

    output
  }) catch e {
    for _, file in results {
      as_cleanup(() => io.remove(file)) catch _ {}
    }

    fail e
  }
}

fn main() {
  io.with_temp_folder(folder => {
    var files = List<Path>()
    for at, letters in ["bfjnr", "a", "cegikmoqs", "dz", "hlptuvw", "axy"] {
      file: Path = "{folder}/part_{at}.txt"
      io.save(file, letters.char_list().map(letter => "{letter}\n").join(""))
      files.push(file)
    }

    if merge_files(files, 3, folder) is some(merged) {
      Console.print(io.read_text(merged).lines().join(""))  // aabcdefghijklmnopqrstuvwxyz
    }
  })
}

// A folder that holds someone else's files, and no books, is left alone.
import server/scenarios { read_file, run_command, write_file }
import ./bureau { apply, failure, staff, with_machine }

test "nothing is removed from a folder that doesn't hold books" with scenarios {
  with_machine(() => {
    expect failure(1, "discard") == "there are no books in this folder: start with init"
    write_file("books/staged-entry/letter.txt", "mine")
    expect failure(1, "discard") == "there are no books in this folder: start with init"
    expect read_file("books/staged-entry/letter.txt") == "mine"
  })
}

test "init doesn't empty a folder that happens to be called staged-entry" with scenarios {
  with_machine(() => {
    write_file("books/staged-entry/letter.txt", "mine")
    expect failure(1, "init 2026-01") == "new books need an empty folder"
    expect read_file("books/staged-entry/letter.txt") == "mine"
  })
}

// Most of these are names that the program gives to its own files.
const likely_names: List<Text> = ["staged-entry", "entry.jsonl", "000001", "2026-01.jsonl", "mine"]

test "no command changes a folder that holds someone else's file, whatever it's called"
    with scenarios {
  run_as_written()  // It's the names that matter, and not what's in the file.
  var path = "books"
  for _ in 0..each(1..=3) { path.add("/{each(likely_names)}") }
  with_machine(() => {
    write_file(path, "mine")
    for command in ["init 2026-01", "apply - --label Staff", "close 2026-01", "resume", "discard"] {
      result = run_command("books {command}", input: "{staff}\n")
      expect read_file(path) == "mine"
      expect result.exit_code != 0
    }
  })
}

// What can be given as a collection, and which of its files are read.
import server/scenarios { run_command }
import ../main { with_files }
import ./helpers { land, samples, sea }

test "either collection can be standard input" with scenarios {
  with_files(samples, () => {
    expect run_command("- land", input: sea).stdout.contains("10          6  standard input\n")
    expect run_command("sea -", input: land).stdout.contains("8          4  standard input\n")
  })
}

test "a folder is all the files below it, apart from hidden ones" with scenarios {
  files = [
    ("books/a", "one"),
    ("books/more/b", "two three"),
    ("books/.hidden", "four"),
    ("books/more/.git/c", "five"),
    ("land", land),
  ]
  with_files(files, () => {
    ran = run_command("books land")
    expect ran.exit_code == 0 and ran.stdout.contains("3          3  books\n")
  })
}

test "a folder can be both collections" with scenarios {
  files = [("books/one.txt", "the sea\n"), ("books/two.txt", "the whale\n")]
  with_files(files, () => {
    ran = run_command("books books")
    expect ran.exit_code == 0 and ran.stdout.count("    4          3  books\n") == 2
  })
}

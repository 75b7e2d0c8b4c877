// The warnings for text that isn't UTF-8 or has zero bytes.
import server/scenarios { run_command, write_file }
import ../main { with_files }
import ./helpers { compare, land, samples }

const has_zeros = "has zero bytes, so it may be UTF-16 or not text"

test "text that isn't UTF-8 is counted, with a warning" with scenarios {
  with_files(samples, () => {
    write_file("old", concat(["na", [0xef], "ve ", [0xff], " text"]))
    ran = run_command("sea old")
    expect ran.exit_code == 1 and ran.stdout.contains("3          3  old\n")
    expect ran.stderr == "tally: old: some bytes aren't UTF-8, and were read as spaces\n"
  })
}

test "UTF-16 is counted as single letters, with a warning" with scenarios {
  with_files([], () => {
    ran = compare("T\0h\0e\0 \0w\0h\0a\0l\0e\0\n\0", "The whale\n", "-n 3 -m 2")
    expect ran.exit_code == 1 and ran.stderr == "tally: a: {has_zeros}\n"
    expect ran.stdout.contains("    8          6  a\n")
    expect ran.stdout == compare("T h e w h a l e", "The whale\n", "-n 3 -m 2").stdout
  })
}

test "a zero byte gets a warning at the end of a file in a folder" with scenarios {
  files = [("books/one.txt", "the sea\n"), ("books/two.txt", "the whale\0"), ("land", land)]
  with_files(files, () => {
    ran = run_command("books land")
    expect ran.exit_code == 1 and ran.stderr == "tally: books/two.txt: {has_zeros}\n"
    expect ran.stdout.contains("    4          3  books\n")
  })
}

test "zero bytes get a warning in standard input" with scenarios {
  with_files(samples, () => {
    ran = run_command("land -", input: "\0whale\0whale sea\n")
    expect ran.exit_code == 1 and ran.stderr == "tally: standard input: {has_zeros}\n"
    expect ran.stdout.contains("    3          2  standard input\n")
  })
}

test "the warning for zero bytes follows the one for bytes that aren't UTF-8" with scenarios {
  with_files([], () => {
    expect compare(concat(["\0a ", [0xff]]), "", "").stderr
      == "tally: a: some bytes aren't UTF-8, and were read as spaces\ntally: a: {has_zeros}\n"
  })
}

test "the warning for zero bytes is one line, whatever the file's name" with scenarios {
  files = [("books/my\nbook", "\0"), ("land", land)]
  with_files(files, () => {
    expect run_command("books land").stderr == "tally: books/my\\x0abook: {has_zeros}\n"
  })
}

test "zero bytes get one warning in a file that's in both collections" with scenarios {
  with_files([], () => {
    write_file("wide", "a\0b\0")
    ran = run_command("wide wide")
    expect ran.exit_code == 1 and ran.stderr == "tally: wide: {has_zeros}\n"
  })
}

test "each warning is given once, without quotes, for a file that's in both collections"
    with scenarios {
  with_files([], () => {
    write_file("books/my book", concat(["a\0", [0xff]]))
    write_file("books/other", concat(["b", [0xff]]))
    ran = run_command("books books")
    expect ran.exit_code == 1 and ran.stderr == """
      tally: books/my book: some bytes aren't UTF-8, and were read as spaces
      tally: books/my book: {has_zeros}
      tally: books/other: some bytes aren't UTF-8, and were read as spaces

      """
  })
}

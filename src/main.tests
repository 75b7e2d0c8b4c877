// These tests run the real main on a simulated machine.
import server/scenarios { CommandResult, run_command, start_command, write_file }

const sea = "The whale! The whale, the sea and the ship’s incomprehensibilities.\n"
const land = "The farm and the field, and the farm.\n"

fn with_tool(scene: fn()) {
  scenarios.run(main, autostart: false, files: [("sea", sea), ("land", land)], scene)
}

const sample_report = """
  Words read
  words  different  collection
     10          6  sea
      8          4  land

  Commonest in sea
  count   share  word
      4  40.00%  the
      2  20.00%  whale
      1  10.00%  and

  Commonest in land
  count   share  word
      3  37.50%  the
      2  25.00%  and
      2  25.00%  farm

  Distinctive of sea (minimum count 2)
  here  there  times as often  word
     2      0            3.20  whale
     4      3            1.07  the

  Distinctive of land (minimum count 2)
  here  there  times as often  word
     2      0            5.00  farm
     2      1            2.50  and

  Tables for sea
  entries  bytes  bytes per entry  word size
        5    256             51.2  1-8
        0    384                -  9-16
        1    512            512.0  17-24
        0    512                -  25+
        6  1,664            277.3  all

  Tables for land
  entries  bytes  bytes per entry  word size
        4    256             64.0  1-8
        0    384                -  9-16
        0    512                -  17-24
        0    512                -  25+
        4  1,664            416.0  all

  """

test "a whole report" with scenarios {
  with_tool(() => {
    expect run_command("sea land -n 3 -m 2") == CommandResult { stdout: sample_report }
  })
}

test "either collection can be standard input" with scenarios {
  with_tool(() => {
    expect run_command("- land", input: sea).stdout.contains("10          6  standard input\n")
    expect run_command("sea -", input: land).stdout.contains("8          4  standard input\n")
  })
}

test "a folder is all the files below it, apart from hidden ones" with scenarios {
  files = [
    ("books/a", "one"),
    ("books/more/b", "two three"),
    ("books/.hidden", "four"),
    ("books/more/.git/c", "five"),
    ("land", land),
  ].map(((name, text)) => (name, text.bytes))
  scenarios.run(main, autostart: false, files: files, () => {
    ran = run_command("books land")
    expect ran.exit_code == 0 and ran.stdout.contains("3          3  books\n")
  })
}

test "text that isn't UTF-8 is counted, with a warning" with scenarios {
  with_tool(() => {
    write_file("old", concat(["na", [0xef], "ve ", [0xff], " text"]))
    ran = run_command("sea old")
    expect ran.exit_code == 1 and ran.stdout.contains("3          3  old\n")
    expect ran.stderr == "tally: old: some bytes aren't UTF-8, and were read as spaces\n"
  })
}

test "a collection may be empty" with scenarios {
  with_tool(() => {
    write_file("empty", "")
    ran = run_command("empty sea -m 1")
    expect ran.exit_code == 0
    expect ran.stdout.contains("Commonest in empty\n(none)\n")
    expect ran.stdout.contains("Distinctive of sea (minimum count 1)\n(none)\n")
  })
}

test "a mistake in the command gives no report" with scenarios {
  with_tool(() => {
    expect run_command("sea x")
      == CommandResult { exit_code: 2, stderr: "tally: \"x\": no such file or folder\n" }
    expect run_command("x y").stderr == "tally: \"x\": no such file or folder\n"
    for arguments in ["sea", "- -", "sea land -n 0", "sea land -m 0", "sea land sea"] {
      ran = run_command(arguments)
      expect ran.exit_code == 2 and ran.stdout == ""
    }

    expect run_command("--help").stdout.contains("--min-count")
  })
}

test "a reader that goes away ends the tool with 141" with scenarios {
  with_tool(() => {
    process = start_command("sea land")
    process.close_output()
    expect process.wait_for_exit(1m) == 141
  })
}

test "a reader that goes away doesn't hide a warning" with scenarios {
  with_tool(() => {
    write_file("old", concat(["na", [0xef], "ve"]))
    process = start_command("sea old")
    process.close_output()
    expect process.wait_for_exit(1m) == 141
    expect process.stderr() == "tally: old: some bytes aren't UTF-8, and were read as spaces\n"
  })
}

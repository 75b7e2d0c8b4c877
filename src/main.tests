// These tests run the real main on a simulated machine, and try its command line and its output.
// Those in end_to_end/ do the same for each other subject.
import server/scenarios { CommandResult, run_command, start_command, write_file }
import ./end_to_end/helpers { compare, samples }

// Runs a scene on a machine that has the tool and these files. Each is a path and its text.
pub fn with_files(files: [(Str, Str)], scene: fn()) {
  contents = files.map(((path, text)) => (path, text.bytes))
  scenarios.run(main, autostart: false, files: contents, scene)
}

test "a mistake in the command gives no report" with scenarios {
  with_files(samples, () => {
    expect run_command("sea x")
      == CommandResult { exit_code: 2, stderr: "tally: \"x\": no such file or folder\n" }
    expect run_command("x y").stderr == "tally: \"x\": no such file or folder\n"
    for arguments in ["sea", "- -", "sea land -n 0", "sea land -m 0", "sea land sea"] {
      ran = run_command(arguments)
      expect ran.exit_code == 2 and ran.stdout == ""
    }

    expect run_command("--help").stdout.contains("--min-count")
  })
}

test "a collection that's missing, or a second -, is named as the mistake" with scenarios {
  (arguments, complaint) = each(("land missing", "missing"), ("- -", "only one"))
  with_files([("land", "the farm\n")], () => {
    ran = run_command(arguments, input: "the farm\n")
    expect ran.exit_code == 2 and ran.stdout == "" and ran.stderr.contains(complaint)
  })
}

test "the minimum of documents is at least 1" with scenarios {
  with_files(samples, () => {
    ran = run_command("sea sea -d 0")
    expect ran.exit_code == 2 and ran.stdout == "" and ran.stderr.contains("at least 1")
  })
}

test "a divider can't have a line break" with scenarios {
  line = each("one\ntwo", "one\r", "\n")
  with_files(samples, () => {
    ran = run_command("sea sea --divider '{line}'")
    expect ran.exit_code == 2 and ran.stdout == "" and ran.stderr.contains("line break")
  })
}

test "a divider may look like an option" with scenarios {
  line = each("---", "--", "-", "-d")
  with_files([], () => {
    ran = compare("sea\n{line}\nsea\n", "farm", "--divider {line}")
    expect ran.exit_code == 0 and ran.stdout.contains("    2          1          2  a\n")
  })
}

test "a reader that goes away ends the tool with 141" with scenarios {
  with_files(samples, () => {
    process = start_command("sea land")
    process.close_output()
    expect process.wait_for_exit(1m) == 141
  })
}

test "a reader that goes away doesn't hide a warning" with scenarios {
  with_files(samples, () => {
    write_file("old", concat(["na", [0xef], "ve"]))
    process = start_command("sea old")
    process.close_output()
    expect process.wait_for_exit(1m) == 141
    expect process.stderr() == "tally: old: some bytes aren't UTF-8, and were read as spaces\n"
  })
}

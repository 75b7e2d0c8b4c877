// The report's sections, and which words get on its lists.
import server/scenarios { CommandResult, run_command, write_file }
import ../main { with_files }
import ./helpers { samples }

const sample_report = """
  Words read
  words  different  collection
     10          6  sea
      8          4  land

  Commonest in sea
  count   share  word
      4  40.00%  the
      2  20.00%  whale
      1  10.00%  and

  Commonest in land
  count   share  word
      3  37.50%  the
      2  25.00%  and
      2  25.00%  farm

  Distinctive of sea (minimum count 2)
  here  there  times as often  word
     2      0            3.20  whale
     4      3            1.07  the

  Distinctive of land (minimum count 2)
  here  there  times as often  word
     2      0            5.00  farm
     2      1            2.50  and

  Tables for sea
  entries  bytes  bytes per entry  word size
        5    256             51.2  1-8
        0    384                -  9-16
        1    512            512.0  17-24
        0    512                -  25+
        6  1,664            277.3  all

  Tables for land
  entries  bytes  bytes per entry  word size
        4    256             64.0  1-8
        0    384                -  9-16
        0    512                -  17-24
        0    512                -  25+
        4  1,664            416.0  all

  """

test "a whole report" with scenarios {
  with_files(samples, () => {
    expect run_command("sea land -n 3 -m 2") == CommandResult { stdout: sample_report }
  })
}

test "a collection may be empty" with scenarios {
  with_files(samples, () => {
    write_file("empty", "")
    ran = run_command("empty sea -m 1")
    expect ran.exit_code == 0
    expect ran.stdout.contains("Commonest in empty\n(none)\n")
    expect ran.stdout.contains("Distinctive of sea (minimum count 1)\n(none)\n")
  })
}

// Noticing what other programs do to a collection during the count. ../reading.tests changes
// files between reads, and test/changes.py does so on a real disk.
import file_details
import io
import sim
import tasks
import server/scenarios { CommandResult, main_host, run_command, write_file }
import ../main { with_files }
import ./helpers { expect_report, land }

test "a folder that nothing touches gets no warning, whatever is hidden in it" with scenarios {
  files = [
    ("c/a/aaaa", "a\n"),
    ("c/a/aaab", "a\n"),
    ("c/b/aaaa", "b\n"),
    ("c/new/deep/aaaa", "a\n"),
    ("c/.swap", "hidden\n"),
    ("c/.old/aaaa", "hidden\n"),
    ("land", "the farm\n"),
  ]

  lists = """
    Words read
    words  different  collection
        4          2  c
        2          2  land

    Commonest in c
    count   share  word
        3  75.00%  a
        1  25.00%  b

    Commonest in land
    count   share  word
        1  50.00%  farm
        1  50.00%  the

    Distinctive of c (minimum count 1)
    here  there  times as often  word
       3      0            3.00  a

    Distinctive of land (minimum count 1)
    here  there  times as often  word
       1      0            4.00  farm
       1      0            4.00  the

    """

  with_files(files, () => expect_report("c land -m 1", lists))
}

test "standard input that nothing touches is divided with no warning" with scenarios {
  files = [("land", "the farm\n")]
  lists = """
    Words read
    words  different  documents  collection
        5          2          2  standard input
        2          2          1  land

    Commonest in standard input
    count   share  documents  word
        3  60.00%          2  whale
        2  40.00%          2  sea

    Commonest in land
    count   share  documents  word
        1  50.00%          1  farm
        1  50.00%          1  the

    Distinctive of standard input (minimum count 1, minimum documents 1)
    here  there  times as often  documents here  documents there  word
       3      0            2.40               2                0  whale
       2      0            1.60               2                0  sea

    Distinctive of land (minimum count 1, minimum documents 1)
    here  there  times as often  documents here  documents there  word
       1      0            5.00               1                0  farm
       1      0            5.00               1                0  the

    """

  input = "whale sea\n---\nwhale sea\nwhale\n"
  with_files(files, () => expect_report("- land -m 1 --divider ---", lists, input))
}

// Runs the tool, and has another program meddle just before one of its file operations. Returns
// none if the tool ended first.
fn run_meddled(
  arguments: Str,
  operation: Int,
  meddle: concurrent fn() fails io.Error,
) -> CommandResult? {
  (ran, meddled) = sim.pause_at_file_operation(
    operation,
    1m,
    () => run_command(arguments),
    _ => {
      _ = tasks.sleep(1s)
      main_host().run_function(() => {
        meddle() catch e { panic("the fake disk has no faults, but gave {e}") }
      })
    },
  )

  if meddled is none { none } else { ran }
}

fn tells_of_change(ran: CommandResult) -> Bool {
  match ran.exit_code {
    1 => ran.stderr.ends_with(": changed during the count, so its counts may be wrong\n")
    2 => ran.stdout == "" and ran.stderr != ""
    else => false
  }
}

// No command in these tests has this many file operations.
const max_operations = 40

const folder_files = [
  ("c/a/1", "one"),
  ("c/a/2", "two"),
  ("c/b/deep/3", "three"),
  ("c/4", "four"),
  ("land", land),
]

const taken_names: List<Text> = ["4", "a", "a/1", "a/2", "b", "b/deep", "b/deep/3"]

const free_names: List<Text> = ["new", "a/new", "b/new", "b/deep/new"]

// If both names are taken, they're swapped. So all of the text stays in the folder.
fn move(from: Str, to: Str, restores_times: Bool) {
  folder = io.Folder.open_to_edit("c")
  time = file_details.metadata_of(folder).modified
  if folder.exists(to) { _ = folder.swap(from, to) } else { folder.rename(from, to) }

  // A sync tool does this.
  if restores_times {
    file_details.set_metadata(folder, modified: time)
    for entry in folder.walk("", _ => true) {
      if entry.stat.kind == :folder {
        file_details.set_metadata(folder, entry.name, modified: time)
      }
    }
  }
}

test "text that stays in its folder is counted once under whatever name, or I'm told"
    with scenarios {
  (from, to) = (each(taken_names), each(taken_names + free_names))
  if to.starts_with(from) or from.starts_with(to) or (taken_names.has(to) and to < from) { return }
  (restores_times, operation) = (each(false, true), each(1..=max_operations))
  with_files(folder_files, () => {
    untouched = run_command("c land")
    ran = run_meddled("c land", operation, () => move(from, to, restores_times)) else return
    expect operation < max_operations and (ran == untouched or tells_of_change(ran))
  })
}

fn add_hidden_file(folder: Str) { io.Folder.open_to_edit(".").save("{folder}/.swap", "") }

test "a folder that changes as it's listed is named in a warning, unless it's hidden"
    with scenarios {
  // A change needs no warning before the listing or after it. The first three file operations look
  // at the operands, and the next four list c, c/a, c/b and c/b/deep.
  (folder, operation) = (each("c", "c/b/deep", "c/.git"), each(4..=7))
  with_files(folder_files, () => {
    write_file("c/.git/index", "hidden")
    untouched = run_command("c land")
    expect untouched.exit_code == 0

    warning = "tally: {folder}: changed during the count, so its counts may be wrong\n"
    warned = CommandResult { ..untouched, exit_code: 1, stderr: warning }
    expect run_meddled("c land", operation, () => add_hidden_file(folder))
      == if folder == "c/.git" { untouched } else { warned }
  })
}

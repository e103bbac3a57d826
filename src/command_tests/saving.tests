// Tests of saving a plan or a drawing when the output is lost, the disk fails, the program crashes
// or another run saves too.
import server/scenarios {
  CommandResult, check_all_or_nothing, check_concurrent, read_file_bytes, run_command,
  start_command, write_file,
}
import /src/main { build_plan, with_garden, with_hall }

test "a count that's lost after the plan was saved has its own exit code" with scenarios {
  with_hall(() => {
    process = start_command("build hall.txt -o new")
    process.close_output()
    expect process.wait_for_exit(1m) == 3
    expect read_file_bytes("new") == read_file_bytes("hall")
  })
}

test "a list that's lost after the drawing was saved has its own exit code" with scenarios {
  with_hall(() => {
    expect run_command("draw hall -o wanted").exit_code == 0
    process = start_command("draw hall -o new")
    process.close_output()
    expect process.wait_for_exit(1m) == 3
    expect read_file_bytes("new") == read_file_bytes("wanted")
  })
}

test "a save that fails once the new plan is in place isn't reported as a refusal" with scenarios {
  with_garden(() => {
    // The first sync is the new file's. The second is the folder's, which comes after the rename.
    scenarios.main_host().edit_disk(disk => disk.syncs_before_failure = 1)
    outcome = run_command("import hall garden -o hall")
    expect run_command("count hall").stdout.contains("Folding chair")
    expect outcome == CommandResult {
      exit_code: 4,
      stderr: "floorplan: hall: it may have been saved, so look at it before you try again: the system reported an error\n",
    }
  })
}

table Saving | arguments: Str {
  build      | "build garden.txt"
  bring      | "import hall garden"
  explode    | "explode hall 1"
  swap       | "swap hall chair tent"
  purge      | "purge hall"
  layers     | "layers hall --show rain"
}

// A run makes fewer calls to the disk than this.
const most_disk_calls = 60

fn check_failing_disk(arguments: Str, out: Str) {
  failures = each(1, 1000)
  expect run_command("{arguments} -o wanted").exit_code == 0
  before = read_file_bytes(out)
  wanted = read_file_bytes("wanted")
  good_calls = each(0..=most_disk_calls)
  host = scenarios.main_host()
  host.edit_disk(disk => disk.failing_calls = [good_calls] + List.filled(failures - 1, 0))
  exit_code = run_command("{arguments} -o {out}").exit_code
  host.edit_disk(disk => disk.failing_calls = [])

  after = read_file_bytes(out)
  expect match exit_code {
    0 => after == wanted
    1 => after == before
    4 => after == before or after == wanted
    else => false
  }

  // It's only in doubt about a file that it hasn't changed if it can't look at it either.
  if exit_code == 4 and failures == 1 { expect after == wanted }
  if good_calls == most_disk_calls { expect exit_code == 0 }
}

test "whichever call to the disk fails, the exit code says what became of the plan" with scenarios {
  set_time_limit(120s)
  saving = each(Saving.all)
  out = each("hall", "new")
  with_garden(() => check_failing_disk(saving.arguments, out))
}

test "whichever call to the disk fails, the exit code says what became of the drawing"
    with scenarios {
  set_time_limit(120s)
  out = each("old", "new")
  with_garden(() => {
    expect run_command("draw garden -o old").exit_code == 0
    check_failing_disk("draw hall", out)
  })
}

test "whatever fails, the saved plan is the old one or the new one" with scenarios {
  with_hall(() => {
    write_file("other.txt", "furniture stool round 300\nplace stool")
    check_all_or_nothing("build other.txt -o hall")
  })
}

test "whatever fails, the saved drawing is the old one or the new one" with scenarios {
  with_garden(() => {
    expect run_command("draw garden -o room.svg").exit_code == 0
    check_all_or_nothing("draw hall -o room.svg")
  })
}

table Concurrent | arguments: Str {
  import_garden  | "import hall garden -o hall"
  import_itself  | "import hall hall --at 9,9 -o hall"
  explode        | "explode hall 1 -o hall"
  swap           | "swap hall chair tent -o hall"
  show_rain      | "layers hall --show rain -o hall"
  add_late       | "layers hall --add late --hide late -o hall"
  count          | "count hall"
}

test "two commands on one plan act as if one ran after the other" (
  first: Concurrent,
  second: Concurrent,
) with scenarios {
  with_garden(() => check_concurrent(first.arguments, second.arguments))
}

test "empty text doesn't replace a plan that another run has just saved" with scenarios {
  out = each("blank", "new")
  with_hall(() => {
    _ = build_plan("blank", "")
    check_concurrent("build blank.txt -o {out}", "build hall.txt -o {out}")
  })
}

test "a plan can be imported into itself while another run replaces it" with scenarios {
  with_garden(() => check_concurrent("import hall hall -o hall", "import hall garden -o hall"))
}

test "a drawing doesn't replace a plan that another run has just saved" with scenarios {
  other = each("build garden.txt -o new", "draw garden -o new", "layers hall --show rain -o hall")
  with_garden(() => check_concurrent("draw hall -o new", other))
}

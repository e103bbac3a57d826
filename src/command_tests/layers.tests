// Tests of `floorplan layers`.
import server/scenarios { CommandResult, read_file_bytes, run_command }
import /src/main { build_plan, expect_unchanged, hall_sheet, refusal, with_hall }

test "showing a layer counts what's on it, and hiding it again restores the plan" with scenarios {
  with_hall(() => {
    expect run_command("layers hall --show rain -o wet").stdout == """
      Count  Furniture   Size
          2  Gold chair  450 x 450 mm
          1  Tent        6000 x 6000 mm

      """
    expect run_command("layers wet --hide rain -o dry") == CommandResult { stdout: hall_sheet }
    expect read_file_bytes("dry") == read_file_bytes("hall")
    expect run_command("layers hall --hide rian -o hall")
      == refusal("hall: there's no layer named 'rian'")
    expect run_command("layers hall --hide rain --show rain -o hall").exit_code == 2
  })
}

test "one command hides some layers and shows others, and leaves the rest" with scenarios {
  with_hall(() => {
    _ = build_plan(
      "all",
      "layer a\nlayer b\nlayer c hidden\nlayer d hidden\nlayer e\nlayer f hidden",
    )
    expect run_command("layers all --hide a --show c --hide b --show d -o all").exit_code == 0
    after = "layer a hidden\nlayer b hidden\nlayer c\nlayer d\nlayer e\nlayer f hidden\n"
    expect run_command("show all").stdout == after

    // One wrong name refuses the whole command.
    expect run_command("layers all --hide e --show g -o all")
      == refusal("all: there's no layer named 'g'")
    expect run_command("show all").stdout == after
  })
}

test "a layer is added before any is hidden or shown, and one that's there stays as it is"
    with scenarios {
  options =
    each("--add late --add rain --hide late", "--hide late --add late --add rain --add late")
  with_hall(() => {
    expect run_command("layers hall {options} -o hall")
      == CommandResult { stdout: hall_sheet.replace("rain", "late, rain") }
  })
}

test "a new layer is shown, and a purge removes it while nothing uses it" with scenarios {
  with_hall(() => {
    expect run_command("layers hall --add late -o new") == CommandResult { stdout: hall_sheet }
    expect run_command("show new").stdout.starts_with("layer rain hidden\nlayer late\nfurniture")
    expect run_command("purge new -o new")
      == CommandResult { stdout: hall_sheet, stderr: "removed the layer 'late'\n" }
    expect read_file_bytes("new") == read_file_bytes("hall")
  })
}

test "no layer is added by a command that has a wrong name in it" with scenarios {
  with_hall(() => {
    expect_unchanged(["hall"], () => {
      expect run_command("layers hall --add late --{each("hide", "show")} ltae -o hall")
        == refusal("hall: there's no layer named 'ltae'")
      expect run_command("layers hall --add late --hide late --show late -o hall").exit_code == 2
      for name in ["", " ", "a\nb"] {
        expect run_command("layers hall --add late --add '{name}' -o hall").exit_code == 2
      }
    })
  })
}

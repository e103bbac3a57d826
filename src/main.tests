// Runs the real main on a simulated machine. This has the set-up that the tests in command_tests/
// share, and the tests of the command line itself.
import server/scenarios { CommandResult, read_file_bytes, run_command, write_file }

pub const hall = """
  layer rain hidden
  furniture chair 450x450 'Gold chair'
  furniture tent 6000x6000 Tent
  symbol pair
    place chair at -300,0
    place chair at 300,0 mirror
  end
  place pair at 1000,2000 turn 90
  place tent on rain
  """

pub const hall_sheet = """
  Count  Furniture   Size
      2  Gold chair  450 x 450 mm
  Hidden layers, not counted: rain

  """

// Runs the scene on a machine that has these files, and no others.
pub fn with_files(files: [(Str, [u8])], scene: fn()) {
  scenarios.run(main, autostart: false, files: files, scene)
}

// Runs the scene on a machine that has this text as hall.txt, and the plan `hall` that's built from
// it. `sheet` is the count that the build has to print.
pub fn with_hall_from(text: Str, sheet: Str, scene: fn()) {
  with_files([("hall.txt", text)], () => {
    expect run_command("build hall.txt -o hall") == CommandResult { stdout: sheet }
    scene()
  })
}

pub fn with_hall(scene: fn()) { with_hall_from(hall, hall_sheet, scene) }

// Also builds the plan `garden`, whose chair and pair differ from the hall's.
pub fn with_garden(scene: fn()) {
  with_hall(() => {
    _ = build_plan("garden", hall.replace("450x450 'Gold chair'", "400x400 'Folding chair'"))
    scene()
  })
}

// Saves the text as NAME.txt, builds the plan NAME from it, and returns the count that's printed.
pub fn build_plan(name: Str, text: Str) -> Text {
  write_file("{name}.txt", text)
  outcome = run_command("build {name}.txt -o {name}")
  expect outcome.exit_code == 0 and outcome.stderr == ""
  outcome.stdout
}

pub fn file_built_from(text: Str) -> List<u8> { plan_file.encode(source.parse(text)) }

// The commands have to leave each of these files as it was, or still missing.
pub fn expect_unchanged(files: [Str], commands: fn()) {
  before = files.map(file => read_file_bytes(file))
  commands()
  expect files.map(file => read_file_bytes(file)) == before
}

pub fn refusal(message: Str) -> CommandResult {
  CommandResult { exit_code: 1, stderr: "floorplan: {message}\n" }
}

test "an option that takes one value can't be given twice" with scenarios {
  (option, arguments) = each(
    ("--symbol", "import hall garden --symbol pair --symbol chair -o hall"),
    ("--at", "import hall garden --at 1,1 --at 2,2 -o hall"),
    ("--turn", "import hall garden --turn 90 --turn 90 -o hall"),
    ("--out", "explode hall 1 --out new --out hall"),
  )

  with_garden(() => {
    expect_unchanged(["hall", "new"], () => {
      expect run_command(arguments) == CommandResult {
        exit_code: 2,
        stderr: "floorplan: {option} was given twice (see --help)\n",
      }
    })
  })
}

test "a flag that's given twice counts once" with scenarios {
  with_garden(() => {
    expect run_command("import hall garden --symbol pair --mirror --mirror -o hall").exit_code == 0
    expect run_command("show hall").stdout.ends_with("place pair-2 at 0,0 mirror  # 3\n")
  })
}

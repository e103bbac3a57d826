// These run the real main on a simulated machine.
import server/scenarios {
  CommandResult, check_all_or_nothing, check_concurrent, read_file, read_file_bytes, run_command,
  start_command, write_file,
}
import ./model { Standing }
import ./plan { Visibility }

pub const hall = """
  layer rain hidden
  furniture chair 450x450 'Gold chair'
  furniture tent 6000x6000 Tent
  symbol pair
    place chair at -300,0
    place chair at 300,0 mirror
  end
  place pair at 1000,2000 turn 90
  place tent on rain
  """

pub const hall_sheet = """
  Count  Furniture   Size
      2  Gold chair  450 x 450 mm
  Hidden layers, not counted: rain

  """

// Runs the scene on a machine that has these files, and no others.
pub fn with_files(files: [(Str, [u8])], scene: fn()) {
  scenarios.run(main, autostart: false, files: files, scene)
}

// Runs the scene on a machine that has this text as hall.txt, and the plan `hall` that's built from
// it. `sheet` is the count that the build has to print.
pub fn with_hall_from(text: Str, sheet: Str, scene: fn()) {
  with_files([("hall.txt", text)], () => {
    expect run_command("build hall.txt -o hall") == CommandResult { stdout: sheet }
    scene()
  })
}

pub fn with_hall(scene: fn()) { with_hall_from(hall, hall_sheet, scene) }

// Also builds the plan `garden`, whose chair and pair differ from the hall's.
pub fn with_garden(scene: fn()) {
  with_hall(() => {
    _ = build_plan("garden", hall.replace("450x450 'Gold chair'", "400x400 'Folding chair'"))
    scene()
  })
}

// Saves the text as NAME.txt, builds the plan NAME from it, and returns the count that's printed.
pub fn build_plan(name: Str, text: Str) -> Text {
  write_file("{name}.txt", text)
  outcome = run_command("build {name}.txt -o {name}")
  expect outcome.exit_code == 0 and outcome.stderr == ""
  outcome.stdout
}

pub fn file_built_from(text: Str) -> List<u8> { plan_file.encode(source.parse(text)) }

// The commands have to leave each of these files as it was, or still missing.
pub fn expect_unchanged(files: [Str], commands: fn()) {
  before = files.map(file => read_file_bytes(file))
  commands()
  expect files.map(file => read_file_bytes(file)) == before
}

pub fn refusal(message: Str) -> CommandResult {
  CommandResult { exit_code: 1, stderr: "floorplan: {message}\n" }
}

test "an option that takes one value can't be given twice" with scenarios {
  (option, arguments) = each(
    ("--symbol", "import hall garden --symbol pair --symbol chair -o hall"),
    ("--at", "import hall garden --at 1,1 --at 2,2 -o hall"),
    ("--turn", "import hall garden --turn 90 --turn 90 -o hall"),
    ("--out", "explode hall 1 --out new --out hall"),
  )

  with_garden(() => {
    expect_unchanged(["hall", "new"], () => {
      expect run_command(arguments) == CommandResult {
        exit_code: 2,
        stderr: "floorplan: {option} was given twice (see --help)\n",
      }
    })
  })
}

test "a flag that's given twice counts once" with scenarios {
  with_garden(() => {
    expect run_command("import hall garden --symbol pair --mirror --mirror -o hall").exit_code == 0
    expect run_command("show hall").stdout.ends_with("place pair-2 at 0,0 mirror  # 3\n")
  })
}

const banquet = """
  layer rain hidden
  furniture chair 450x450 'Gold chair'
  furniture top 1800x750 'Banquet table'
  symbol table
    place top
    place chair at -450,-650
    place chair at 450,-650
  end
  place table at 1000,2000
  place table at 4000,2000
  place table at 7000,2000 on rain
  """

fn banquet_sheet(hidden: Str) -> Text {
  """
    Count  Furniture      Size
        2  Banquet table  1800 x 750 mm
        4  Gold chair     450 x 450 mm
    Hidden layers, not counted: {hidden}

    """
}

test "a plan outlasts empty text and a mistyped layer, and then takes a layer of its own"
    with scenarios {
  with_hall_from(banquet, banquet_sheet("rain"), () => {
    write_file("empty.txt", "")
    write_file("comments.txt", "# The main hall\n\n   # place table\n")
    expect_unchanged(["hall"], () => {
      for text in ["empty.txt", "comments.txt"] {
        expect run_command("build {text} -o hall")
          == refusal("{text}: the text is empty, so it won't replace hall")
      }

      expect run_command("build empty.txt -o blank")
        == CommandResult { stdout: "No furniture is needed.\n" }
      expect run_command("import hall hall --symbol table --at 0,5000 --on rian -o hall")
        == refusal("hall: neither plan has a layer named 'rian'")
    })

    expect run_command("layers hall --hide late --add late --add rain -o hall")
      == CommandResult { stdout: banquet_sheet("late, rain") }
    expect run_command("import blank hall --symbol table --on late -o blank") == CommandResult {
      stdout: "No furniture is needed.\nHidden layers, not counted: late\n",
      stderr: "added the layer 'late', which is hidden\n",
    }

    last = run_command("import hall hall --symbol table --at 0,5000 --on late -o hall")
    expect last.exit_code == 0 and last.stdout == banquet_sheet("late, rain")
  })
}

type Step =
  | bring(model.PartRecipe)
  | explode(model.Choice)
  | swap(model.Choice, model.Choice)
  | purge
  | toggle(model.Choice)
  | add(model.Choice)

type Steps = List<Step> where it.size <= 5

// What a plan should hold, with no symbols in it.
data Venue { pieces: List<Standing>, settings: Map<Name, Visibility> }

fn saved_plan() -> Plan {
  plan_file.decode(read_file_bytes("plan") else panic("it's been built"))
}

// Takes the step on the file `plan` and on the venue. `other` is what the file `other` holds.
fn take_step(step: Step, other: Plan, edit venue: Venue) -> CommandResult {
  before = saved_plan()
  match step {
    :bring(part) => {
      added = model.flatten(
        other.symbols,
        other.placements,
        model.matrix_of(part.pose()),
        part.layer_names(),
      )
      venue.pieces.extend(added)
      for name, setting in other.layers { _ = venue.settings.get_or_insert(name, setting) }
      var options = "--at {part.x},{part.y} --turn {part.turns * 90}"
      if part.is_mirrored { options.add(" --mirror") }
      for layer in part.layer_names() { options.add(" --on {layer}") }
      run_expecting(true, "import plan other {options}", "plan")
    }
    :explode(at) => {
      has_parts = before.placements.get(at) is some(placement)
        and before.symbols[placement.symbol].body is :group(_)
      run_expecting(has_parts, "explode plan {at + 1}", "plan")
    }
    :swap(first, second) => {
      // A purge may have left no symbols.
      if before.symbols.is_empty() { return run_expecting(false, "swap plan p q", "plan") }
      (old_id, new_id) = (first % before.symbols.size, second % before.symbols.size)
      (old_name, new_name) = (before.symbols[old_id].name, before.symbols[new_id].name)
      is_allowed = not model.contains(before.symbols, new_id, old_id)
      outcome = run_expecting(is_allowed, "swap plan {old_name} {new_name}", "plan")
      if is_allowed {
        venue.pieces = model.pieces_after_swap(before, old_id, new_id)
        placed = before.symbols.flat_map(symbol => copy symbol.body.parts()) + before.placements
        expect outcome.stderr
          == if old_id != new_id and placed.any(placement => placement.symbol == old_id) {
            "swapped '{old_name}' for '{new_name}'\n"
          } else {
            "nothing to swap\n"
          }
      }

      outcome
    }
    :purge => run_expecting(true, "purge plan", "plan")
    :toggle(choice) => {
      name: Name = if choice % 2 == 0 { "a" } else { "b" }
      hides = venue.settings.get(name) != :hidden
      venue.settings[name] = if hides { :hidden } else { :shown }
      run_expecting(
        before.layers.has(name),
        "layers plan {if hides { "--hide" } else { "--show" }} {name}",
        "plan",
      )
    }
    :add(choice) => {
      names: List<Name> = ["a", "b", "c"]
      name = names[choice % names.size]
      _ = venue.settings.get_or_insert(name, :shown)
      outcome = run_expecting(true, "layers plan --add {name}", "plan")
      expect saved_plan().layers == venue.settings
      outcome
    }
  }
}

// Runs a command that saves over the plan `out`. If it's refused, it has to leave that as it was.
fn run_expecting(is_allowed: Bool, arguments: Str, out: Str) -> CommandResult {
  before = read_file_bytes(out) else panic("it's been built")
  outcome = run_command("{arguments} -o {out}")
  expect outcome.exit_code == if is_allowed { 0 } else { 1 }
  if not is_allowed {
    expect outcome.stdout == "" and read_file_bytes(out) == before
  }

  outcome
}

// The crew's sheet for these descriptions and sizes, with one space between words.
fn Venue.sheet_lines(self) -> List<Text> {
  visible = @pieces.filter(standing => standing.layers.all(layer => @settings[layer] == :shown))
  var lines = List<Text>()
  for description in ["Gold", "White"] {
    for is_round in [true, false] {
      number = visible.count(standing => {
        standing.piece.description == description
          and (standing.piece.shape is :round(_)) == is_round
      })

      size = if is_round { "4 mm round" } else { "4 x 5 mm" }
      if number > 0 { lines.push("{number.with_commas()} {description} {size}") }
    }
  }

  lines.insert(0, if lines.is_empty() { "No furniture is needed." } else { "Count Furniture Size" })
  hidden = @settings.keys().filter(layer => @settings[layer] == :hidden).sorted()
  if not hidden.is_empty() {
    lines.push("Hidden layers, not counted: {hidden.join(", ")}")
  }

  lines
}

test "after any commands, the saved plan and the printed count are the model's" (
  ours: model.Recipe,
  theirs: model.Recipe,
  steps: Steps,
) with scenarios {
  (our_file, their_file) = (plan_file.encode(ours.plan()), plan_file.encode(theirs.plan()))
  with_files([("plan", our_file), ("other", their_file)], () => {
    var venue = Venue { pieces: model.all_pieces(ours.plan()), settings: ours.plan().layers }
    for step in steps {
      outcome = take_step(step, theirs.plan(), edit venue)
      saved = saved_plan()
      expect model.all_pieces(saved) == venue.pieces

      // Which layers a plan keeps is tested with each command. Here they only have to be set right.
      venue.settings.retain((name, _) => saved.layers.has(name))
      expect saved.layers == venue.settings

      printed = run_command("count plan").stdout
      expect printed.lines().map(line => line.words().list().join(" ")) == venue.sheet_lines()
      if outcome.exit_code == 0 { expect outcome.stdout == printed }
    }

    expect read_file_bytes("other") == their_file
  })
}

const hall_with_a_row = """
  layer rain hidden
  layer late
  layer spare
  furniture chair 450x450 'Gold chair'
  furniture top 1800x750 'Banquet table'
  furniture stool round 300 Stool
  symbol table
    place top
    place chair at -450,-650
    place chair at 450,-650 on rain
  end
  symbol row
    place table
    place table at 2000,0 turn 180
  end
  place row at 1000,2000 mirror turn 90 on late

  """

// It places symbols before it defines them, and shows the layer that the hall hides.
const garden_in_any_order = """
  place table at 3000,500
  place board at 0,1000 on rain
  symbol table
    place board
    place chair at 0,-650
  end
  furniture board 1800x750 'Banquet table'
  furniture chair 400x420 'Folding chair'
  layer rain

  """

const hidden_loop = """
  layer rain hidden
  furniture chair 450x450
  symbol row
    place table
  end
  symbol table
    place chair
    place row on rain
  end
  place chair

  """

test "a mirrored import is broken up and purged, and outlasts text that contains itself"
    with scenarios {
  with_files([("loop.txt", hidden_loop)], () => {
    expect build_plan("hall", hall_with_a_row) == """
      Count  Furniture      Size
          2  Banquet table  1800 x 750 mm
          2  Gold chair     450 x 450 mm
      Hidden layers, not counted: rain

      """
    expect build_plan("garden", garden_in_any_order.replace("\n", "\r\n")) == """
      Count  Furniture      Size
          2  Banquet table  1800 x 750 mm
          1  Folding chair  400 x 420 mm

      """

    both = """
      Count  Furniture      Size
          3  Banquet table  1800 x 750 mm
          1  Folding chair  400 x 420 mm
          2  Gold chair     450 x 450 mm
      Hidden layers, not counted: rain

      """
    imported = run_command("import hall garden --mirror --turn 90 --at 10000,0 -o hall")
    expect imported.exit_code == 0 and imported.stdout == both
    expect imported.stderr.contains("the layer 'rain' stays hidden")
    expect run_command("explode hall 1 -o hall") == CommandResult { stdout: both }
    expect run_command("purge hall -o hall") == CommandResult {
      stdout: both,
      stderr: "removed the symbol 'stool'\nremoved the symbol 'row'\nremoved the layer 'spare'\n",
    }

    expect run_command("show hall") == CommandResult {
      stdout: """
        layer rain hidden
        layer late
        furniture chair 450x450 'Gold chair'
        furniture top 1800x750 'Banquet table'
        symbol table
          place top at 0,0
          place chair at -450,-650
          place chair at 450,-650 on rain
        end
        furniture chair-2 400x420 'Folding chair'
        symbol table-2
          place top at 0,0
          place chair-2 at 0,-650
        end
        place table at 1000,2000 mirror turn 90 on late  # 1
        place table at 1000,0 mirror turn 270 on late  # 2
        place table-2 at 9500,-3000 mirror turn 90  # 3
        place top at 9000,0 mirror turn 90 on rain  # 4

        """,
    }

    expect_unchanged(["hall"], () => {
      expect run_command("build loop.txt -o hall")
        == refusal("loop.txt: the symbol 'row' contains itself: row > table > row")
    })

    expect run_command("count hall") == CommandResult { stdout: both }
  })
}

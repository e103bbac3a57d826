// Runs generated series of commands on one plan, and compares each step with the model.
import server/scenarios { CommandResult, read_file_bytes, run_command }
import /src/main { with_files }
import /src/model { Standing }
import /src/plan { Name, Plan, Visibility }
import /src/plan_file

type Step =
  | bring(model.PartRecipe)
  | explode(model.Choice)
  | swap(model.Choice, model.Choice)
  | purge
  | toggle(model.Choice)
  | add(model.Choice)

type Steps = List<Step> where it.size <= 5

// What a plan should hold, with no symbols in it.
data Venue { pieces: List<Standing>, settings: Map<Name, Visibility> }

fn saved_plan() -> Plan {
  plan_file.decode(read_file_bytes("plan") else panic("it's been built"))
}

// Takes the step on the file `plan` and on the venue. `other` is what the file `other` holds.
fn take_step(step: Step, other: Plan, edit venue: Venue) -> CommandResult {
  before = saved_plan()
  match step {
    :bring(part) => {
      added = model.flatten(
        other.symbols,
        other.placements,
        model.matrix_of(part.pose()),
        part.layer_names(),
      )
      venue.pieces.extend(added)
      for name, setting in other.layers { _ = venue.settings.get_or_insert(name, setting) }
      var options = "--at {part.x},{part.y} --turn {part.turns * 90}"
      if part.is_mirrored { options.add(" --mirror") }
      for layer in part.layer_names() { options.add(" --on {layer}") }
      run_expecting(true, "import plan other {options}", "plan")
    }
    :explode(at) => {
      has_parts = before.placements.get(at) is some(placement)
        and before.symbols[placement.symbol].body is :group(_)
      run_expecting(has_parts, "explode plan {at + 1}", "plan")
    }
    :swap(first, second) => {
      // A purge may have left no symbols.
      if before.symbols.is_empty() { return run_expecting(false, "swap plan p q", "plan") }
      (old_id, new_id) = (first % before.symbols.size, second % before.symbols.size)
      (old_name, new_name) = (before.symbols[old_id].name, before.symbols[new_id].name)
      is_allowed = not model.contains(before.symbols, new_id, old_id)
      outcome = run_expecting(is_allowed, "swap plan {old_name} {new_name}", "plan")
      if is_allowed {
        venue.pieces = model.pieces_after_swap(before, old_id, new_id)
        placed = before.symbols.flat_map(symbol => copy symbol.body.parts()) + before.placements
        expect outcome.stderr
          == if old_id != new_id and placed.any(placement => placement.symbol == old_id) {
            "swapped '{old_name}' for '{new_name}'\n"
          } else {
            "nothing to swap\n"
          }
      }

      outcome
    }
    :purge => run_expecting(true, "purge plan", "plan")
    :toggle(choice) => {
      name: Name = if choice % 2 == 0 { "a" } else { "b" }
      hides = venue.settings.get(name) != :hidden
      venue.settings[name] = if hides { :hidden } else { :shown }
      run_expecting(
        before.layers.has(name),
        "layers plan {if hides { "--hide" } else { "--show" }} {name}",
        "plan",
      )
    }
    :add(choice) => {
      names: List<Name> = ["a", "b", "c"]
      name = names[choice % names.size]
      _ = venue.settings.get_or_insert(name, :shown)
      outcome = run_expecting(true, "layers plan --add {name}", "plan")
      expect saved_plan().layers == venue.settings
      outcome
    }
  }
}

// Runs a command that saves over the plan `out`. If it's refused, it has to leave that as it was.
fn run_expecting(is_allowed: Bool, arguments: Str, out: Str) -> CommandResult {
  before = read_file_bytes(out) else panic("it's been built")
  outcome = run_command("{arguments} -o {out}")
  expect outcome.exit_code == if is_allowed { 0 } else { 1 }
  if not is_allowed {
    expect outcome.stdout == "" and read_file_bytes(out) == before
  }

  outcome
}

// The crew's sheet for these descriptions and sizes, with one space between words.
fn Venue.sheet_lines(self) -> List<Text> {
  visible = @pieces.filter(standing => standing.layers.all(layer => @settings[layer] == :shown))
  var lines = List<Text>()
  for description in ["Gold", "White"] {
    for is_round in [true, false] {
      number = visible.count(standing => {
        standing.piece.description == description
          and (standing.piece.shape is :round(_)) == is_round
      })

      size = if is_round { "4 mm round" } else { "4 x 5 mm" }
      if number > 0 { lines.push("{number.with_commas()} {description} {size}") }
    }
  }

  lines.insert(0, if lines.is_empty() { "No furniture is needed." } else { "Count Furniture Size" })
  hidden = @settings.keys().filter(layer => @settings[layer] == :hidden).sorted()
  if not hidden.is_empty() {
    lines.push("Hidden layers, not counted: {hidden.join(", ")}")
  }

  lines
}

test "after any commands, the saved plan and the printed count are the model's" (
  ours: model.Recipe,
  theirs: model.Recipe,
  steps: Steps,
) with scenarios {
  (our_file, their_file) = (plan_file.encode(ours.plan()), plan_file.encode(theirs.plan()))
  with_files([("plan", our_file), ("other", their_file)], () => {
    var venue = Venue { pieces: model.all_pieces(ours.plan()), settings: ours.plan().layers }
    for step in steps {
      outcome = take_step(step, theirs.plan(), edit venue)
      saved = saved_plan()
      expect model.all_pieces(saved) == venue.pieces

      // Which layers a plan keeps is tested with each command. Here they only have to be set right.
      venue.settings.retain((name, _) => saved.layers.has(name))
      expect saved.layers == venue.settings

      printed = run_command("count plan").stdout
      expect printed.lines().map(line => line.words().list().join(" ")) == venue.sheet_lines()
      if outcome.exit_code == 0 { expect outcome.stdout == printed }
    }

    expect read_file_bytes("other") == their_file
  })
}

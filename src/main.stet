// Runs the commands, and does all reading and writing of files.
import cli
import io
import system
import ./command_line { Command, Draw, Import, LayerChanges }
import ./drawing
import ./explode
import ./geometry { Pose }
import ./layers
import ./listing
import ./merge
import ./plan { Plan }
import ./plan_file
import ./purge
import ./room { Room }
import ./sheet
import ./source
import ./swapping

// A new plan, and what the user should know about how it was made.
data Outcome { floor: Plan, notes: List<Text> = [] }

// A file to save, and what to print once it's saved.
data Product { file: List<u8>, summary: Text, notes: List<Text> = [] }

table ProductKind | summary: Str {
  plan            | "count"
  drawing         | "list"
}

data Failure { message: Text, exit_code: u8 = 1 }

fn failure_in(file: cli.File, problem: Str) -> Failure {
  Failure { message: "{file.text()}: {problem}" }
}

fn main() -> u8 {
  // A run writes at most one file, once, by a call that replaces it whole or not at all.
  claim never uses files except [files.read, io.update]
  claim io.update.calls.size <= 1

  command = cli.read<Command>("floorplan", reject_repeats: true) catch e { return cli.report(e) }
  run(command) catch failure {
    return io.report(failure.exit_code, "floorplan: {system.unquoted_line(failure.message)}")
  }

  0
}

fn run(command: Command) {
  claim if command is :show(_) | :count(_) { io.update never called }

  match command {
    :build(text, output) => {
      // `save` may call its closure twice, and text from a pipe can only be read once.
      floor = build(text)
      save(output.out, existing => {
        // Any line but a blank one or a comment adds something, so only empty text gives this plan.
        if floor.is_empty() and existing is some(file) and not plan_file.has_nothing_to_lose(file) {
          fail failure_in(text, "the text is empty, so it won't replace {output.out.text()}")
        }

        Outcome { floor }
      })
    }
    :merge(file, other, options) => {
      (ours, theirs) = (Input(file), Input(other))
      save(options.out, _ => import_into(ours, theirs, options))
    }
    :explode(file, number, output) => {
      input = Input(file)
      save(output.out, _ => {
        floor = input.plan()
        Outcome { floor: explode.explode(floor, number) catch e { fail failure_in(file, "{e}") } }
      })
    }
    :swap(file, old_name, new_name, output) => {
      input = Input(file)
      save(output.out, _ => swap_symbol(input, old_name, new_name))
    }
    :purge(file, output) => {
      input = Input(file)
      save(output.out, _ => {
        before = input.plan()
        after = purge.purge(before)
        Outcome { notes: purge.notes(before, after), floor: after }
      })
    }
    :layers(file, changes) => {
      input = Input(file)
      save(changes.out, _ => change_layers(input, changes))
    }
    :show(file) => print(listing.text(load(file)))
    :count(file) => print(count_sheet(load(file)))
    :draw(file, options) => {
      input = Input(file)
      produce(options.out, :drawing, existing => draw(input, options, existing))
    }
  }
}

fn draw(input: Input, options: Draw, existing: [u8]?) -> Product {
  // A drawing never takes the place of a plan, even a damaged one, and can itself be replaced.
  claim if existing is some(file) and plan_file.has_signature(file) { fails }
  claim if succeeds { drawing.has_signature(result.file) }

  if existing is some(file) and not file.is_empty() and not drawing.has_signature(file) {
    fail failure_in(options.out, "it isn't a drawing from this command, so it won't be replaced")
  }

  floor = input.plan()
  shown = Room(floor, options.allow) catch e { fail failure_in(input.file, "{e}") }
  Product { file: drawing.encode(shown), summary: shown.list() }
}

fn build(file: cli.File) -> Plan {
  text = io.read_text(file.path()) catch e { fail failure_in(file, "{e.reason}") }
  source.parse(text) catch e { fail failure_in(file, "{e}") }
}

fn import_into(base: Input, imported: Input, options: Import) -> Outcome {
  other = imported.file

  // This is asked during our turn at the output. Before that, another run could replace the file
  // between two looks at it, and one file would seem to be two.
  if is_same_file(options.out, other) and not is_same_file(base.file, other) {
    fail failure_in(other, "it's the plan that's imported from, so it won't be replaced")
  }

  (ours, theirs) = (base.plan(), imported.plan())
  pose = Pose {
    x: options.at?.x else 0,
    y: options.at?.y else 0,
    turns: options.turn?.turns else 0,
    is_mirrored: options.mirror,
  }

  request = merge.Request { symbol: options.symbol, pose, layers: options.on }
  merged = merge.merge(ours, theirs, request) catch e { fail failure_in(other, "{e}") }
  var notes = merged.notes
  if options.symbol is none and theirs.placements.is_empty() {
    notes.push("{other.text()} places nothing. To import one of its symbols, use --symbol")
  }

  Outcome { floor: merged.floor, notes }
}

fn swap_symbol(input: Input, old_name: Str, new_name: Str) -> Outcome {
  before = input.plan()
  after = swapping.swap_symbol(before, old_name, new_name) catch e {
    fail failure_in(input.file, "{e}")
  }

  note = if after == before { "nothing to swap" } else { "swapped '{old_name}' for '{new_name}'" }
  Outcome { floor: after, notes: [note] }
}

fn change_layers(input: Input, changes: LayerChanges) -> Outcome {
  added = layers.add(input.plan(), changes.add)
  after = layers.set(layers.set(added, changes.hide, :hidden), changes.show, :shown) catch e {
    fail failure_in(input.file, "{e}")
  }

  Outcome { floor: after }
}

fn is_same_file(first: cli.File, second: cli.File) -> Bool {
  io.is_same_file(first.path(), second.path()) catch e {
    fail Failure { message: "{e.unquoted()}" }
  }
}

// A plan that `produce`'s closure reads. That may be called twice, so a plan that comes from a pipe
// is read beforehand. One in a file is read each time, since another run may have just changed it.
type Input { file: cli.File, piped: Plan? }

fn Input.new(file: cli.File) -> Input {
  found = io.stat(file.path()) catch e { fail failure_in(file, "{e.reason}") }
  is_pipe = found is some(stat) and stat.kind is not :file
  Input { file, piped: if is_pipe { load(file) } else { none } }
}

fn Input.plan(self) -> Plan { @piped else load(@file) }

fn load(file: cli.File) -> Plan {
  contents = io.read(file.path()) catch e { fail failure_in(file, "{e.reason}") }
  plan_file.decode(contents) catch e { fail failure_in(file, "{e}") }
}

fn count_sheet(floor: Plan) -> Text {
  sheet.text(floor) catch e { fail Failure { message: "{e}" } }
}

fn print(text: Str) {
  io.write_stdout(text) catch e { fail Failure { message: "can't print: {e.reason}" } }
}

// Saves the plan that `make` returns, and prints its count.
fn save(out: cli.File, make: readonly fn([u8]?) -> Outcome fails Failure) {
  produce(out, :plan, existing => {
    if existing is some(file) and not file.is_empty() and not plan_file.has_signature(file) {
      fail failure_in(out, "it isn't a floor plan file, so it won't be replaced")
    }

    outcome = make(existing)
    summary = count_sheet(outcome.floor)
    Product { file: plan_file.encode(outcome.floor), summary, notes: outcome.notes }
  })
}

// Saves the file that `make` returns, and prints its summary. `make` reads its inputs while this
// run has its turn at `out`, so two runs that change one plan in place both take effect. It's given
// what `out` holds then.
fn produce(out: cli.File, kind: ProductKind, make: readonly fn([u8]?) -> Product fails Failure) {
  var summary = "", notes = List<Text>()
  var replaced: List<u8>? = none, is_made = false
  io.update(out.path(), existing => {
    product = make(existing)
    summary = take product.summary
    notes = take product.notes
    replaced = existing.map(file => copy file)
    is_made = true
    take product.file
  }) catch io.Error(e) {
    // An update can fail after the new file has taken the old one's place.
    if is_made and not still_holds(out, replaced) {
      doubt = "it may have been saved, so look at it before you try again: {e.reason}"
      fail Failure { ..failure_in(out, doubt), exit_code: 4 }
    }

    fail failure_in(out, "can't save it: {e.reason}")
  }

  for note in notes { io.print_error(note) }

  // This has its own exit code, because running the command again might change the plan twice.
  io.write_stdout(summary) catch e {
    fail Failure {
      message: "the {kind.name} was saved, but its {kind.summary} wasn't printed: {e.reason}",
      exit_code: 3,
    }
  }
}

// Whether the file is known to have these contents, or to be missing if they're none.
fn still_holds(file: cli.File, contents: List<u8>?) -> Bool {
  now = io.read(file.path()) catch e { return e.reason is :missing and contents is none }
  contents == now
}

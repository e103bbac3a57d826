// Runs the commands.
part storage

import cli
import io
import system
import ./command_line { Command, Draw, Import, LayerChanges }
import ./drawing
import ./explode
import ./geometry { Pose }
import ./layers
import ./listing
import ./merge
import ./plan { Plan }
import ./plan_file
import ./purge
import ./room { Room }
import ./sheet
import ./source
import ./swapping

data Failure { message: Text, exit_code: u8 = 1 }

fn failure_in(file: cli.File, problem: Str) -> Failure {
  Failure { message: "{file.text()}: {problem}" }
}

fn main() -> u8 {
  // A run writes at most one file, once, by a call that replaces it whole or not at all.
  claim never uses files except [files.read, io.update]
  claim io.update.calls.size <= 1

  command = cli.read<Command>("floorplan", reject_repeats: true) catch e { return cli.report(e) }
  run(command) catch failure {
    return io.report(failure.exit_code, "floorplan: {system.unquoted_line(failure.message)}")
  }

  0
}

fn run(command: Command) {
  claim if command is :show(_) | :count(_) { io.update never called }

  match command {
    :build(text, output) => {
      // `save` may call its closure twice, and text from a pipe can only be read once.
      floor = build(text)
      save(output.out, existing => {
        // Any line but a blank one or a comment adds something, so only empty text gives this plan.
        if floor.is_empty() and existing is some(file) and not plan_file.has_nothing_to_lose(file) {
          fail failure_in(text, "the text is empty, so it won't replace {output.out.text()}")
        }

        Outcome { floor }
      })
    }
    :merge(file, other, options) => {
      (ours, theirs) = (Input(file), Input(other))
      save(options.out, _ => import_into(ours, theirs, options))
    }
    :explode(file, number, output) => {
      input = Input(file)
      save(output.out, _ => {
        floor = input.plan()
        Outcome { floor: explode.explode(floor, number) catch e { fail failure_in(file, "{e}") } }
      })
    }
    :swap(file, old_name, new_name, output) => {
      input = Input(file)
      save(output.out, _ => swap_symbol(input, old_name, new_name))
    }
    :purge(file, output) => {
      input = Input(file)
      save(output.out, _ => {
        before = input.plan()
        after = purge.purge(before)
        Outcome { notes: purge.notes(before, after), floor: after }
      })
    }
    :layers(file, changes) => {
      input = Input(file)
      save(changes.out, _ => change_layers(input, changes))
    }
    :show(file) => print(listing.text(load(file)))
    :count(file) => print(count_sheet(load(file)))
    :draw(file, options) => {
      input = Input(file)
      produce(options.out, :drawing, existing => draw(input, options, existing))
    }
  }
}

fn draw(input: Input, options: Draw, existing: [u8]?) -> Product {
  // A drawing never takes the place of a plan, even a damaged one, and can itself be replaced.
  claim if existing is some(file) and plan_file.has_signature(file) { fails }
  claim if succeeds { drawing.has_signature(result.file) }

  if existing is some(file) and not file.is_empty() and not drawing.has_signature(file) {
    fail failure_in(options.out, "it isn't a drawing from this command, so it won't be replaced")
  }

  floor = input.plan()
  shown = Room(floor, options.allow) catch e { fail failure_in(input.file, "{e}") }
  Product { file: drawing.encode(shown), summary: shown.list() }
}

fn build(file: cli.File) -> Plan {
  text = read_text(file)
  source.parse(text) catch e { fail failure_in(file, "{e}") }
}

fn import_into(base: Input, imported: Input, options: Import) -> Outcome {
  other = imported.file

  // This is asked during our turn at the output. Before that, another run could replace the file
  // between two looks at it, and one file would seem to be two.
  if is_same_file(options.out, other) and not is_same_file(base.file, other) {
    fail failure_in(other, "it's the plan that's imported from, so it won't be replaced")
  }

  (ours, theirs) = (base.plan(), imported.plan())
  pose = Pose {
    x: options.at?.x else 0,
    y: options.at?.y else 0,
    turns: options.turn?.turns else 0,
    is_mirrored: options.mirror,
  }

  request = merge.Request { symbol: options.symbol, pose, layers: options.on }
  merged = merge.merge(ours, theirs, request) catch e { fail failure_in(other, "{e}") }
  var notes = merged.notes
  if options.symbol is none and theirs.placements.is_empty() {
    notes.push("{other.text()} places nothing. To import one of its symbols, use --symbol")
  }

  Outcome { floor: merged.floor, notes }
}

fn swap_symbol(input: Input, old_name: Str, new_name: Str) -> Outcome {
  before = input.plan()
  after = swapping.swap_symbol(before, old_name, new_name) catch e {
    fail failure_in(input.file, "{e}")
  }

  note = if after == before { "nothing to swap" } else { "swapped '{old_name}' for '{new_name}'" }
  Outcome { floor: after, notes: [note] }
}

fn change_layers(input: Input, changes: LayerChanges) -> Outcome {
  added = layers.add(input.plan(), changes.add)
  after = layers.set(layers.set(added, changes.hide, :hidden), changes.show, :shown) catch e {
    fail failure_in(input.file, "{e}")
  }

  Outcome { floor: after }
}

// The work of each command, from the files that it names to what it saves and prints.
part of main

import ./command_line { Draw, Import, LayerChanges }
import ./drawing
import ./explode
import ./geometry { Pose }
import ./layers
import ./listing
import ./merge
import ./purge
import ./room { Room }
import ./source
import ./swapping

fn run_build(text: cli.File, out: cli.File) {
  // `save` may call its closure twice, and text from a pipe can only be read once.
  floor = parse_file(text)
  save(out, existing => {
    if is_emptying(floor, existing) {
      fail failure_in(text, "the text is empty, so it won't replace {out.text()}")
    }

    Outcome { floor }
  })
}

fn parse_file(file: cli.File) -> Plan {
  text = read_text(file)
  source.parse(text) catch e { fail failure_in(file, "{e}") }
}

// Whether a plan that was built from empty text would replace a file that has something to lose.
// Any line but a blank one or a comment adds something, so only empty text gives an empty plan.
fn is_emptying(built: Plan, existing: [u8]?) -> Bool {
  built.is_empty() and existing is some(file) and not plan_file.has_nothing_to_lose(file)
}

fn run_import(file: cli.File, other: cli.File, options: Import) {
  (base, imported) = (Input(file), Input(other))
  save(options.out, _ => import_into(base, imported, options))
}

fn import_into(base: Input, imported: Input, options: Import) -> Outcome {
  other = imported.file

  // This is asked during our turn at the output. Before that, another run could replace the file
  // between two looks at it, and one file would seem to be two.
  if is_same_file(options.out, other) and not is_same_file(base.file, other) {
    fail failure_in(other, "it's the plan that's imported from, so it won't be replaced")
  }

  (ours, theirs) = (base.plan(), imported.plan())
  pose = Pose {
    x: options.at?.x else 0,
    y: options.at?.y else 0,
    turns: options.turn?.turns else 0,
    is_mirrored: options.mirror,
  }

  request = merge.Request { symbol: options.symbol, pose, layers: options.on }
  merged = merge.merge(ours, theirs, request) catch e { fail failure_in(other, "{e}") }
  var notes = merged.notes
  if options.symbol is none and theirs.placements.is_empty() {
    notes.push("{other.text()} places nothing. To import one of its symbols, use --symbol")
  }

  Outcome { floor: merged.floor, notes }
}

fn run_explode(file: cli.File, number: Int, out: cli.File) {
  change_plan(file, out, before => {
    after = explode.explode(before, number) catch e { fail failure_in(file, "{e}") }
    Outcome { floor: after }
  })
}

fn run_swap(file: cli.File, old_name: Str, new_name: Str, out: cli.File) {
  change_plan(file, out, before => {
    after = swapping.swap_symbol(before, old_name, new_name) catch e {
      fail failure_in(file, "{e}")
    }

    note = if after == before { "nothing to swap" } else { "swapped '{old_name}' for '{new_name}'" }
    Outcome { floor: after, notes: [note] }
  })
}

fn run_purge(file: cli.File, out: cli.File) {
  change_plan(file, out, before => {
    after = purge.purge(before)
    Outcome { notes: purge.notes(before, after), floor: after }
  })
}

fn run_layers(file: cli.File, changes: LayerChanges) {
  change_plan(file, changes.out, before => {
    added = layers.add(before, changes.add)
    after = layers.set(layers.set(added, changes.hide, :hidden), changes.show, :shown) catch e {
      fail failure_in(file, "{e}")
    }

    Outcome { floor: after }
  })
}

fn run_count(file: cli.File) { print(count_sheet(load(file))) }

fn run_show(file: cli.File) { print(listing.text(load(file))) }

fn run_draw(file: cli.File, options: Draw) {
  input = Input(file)
  produce(options.out, :drawing, existing => draw(input, options, existing))
}

fn draw(input: Input, options: Draw, existing: [u8]?) -> Product {
  // A drawing never takes the place of a plan, even a damaged one, and can itself be replaced.
  claim if existing is some(file) and plan_file.has_signature(file) { fails }
  claim if succeeds { drawing.has_signature(result.file) }

  if existing is some(file) and not file.is_empty() and not drawing.has_signature(file) {
    fail failure_in(options.out, "it isn't a drawing from this command, so it won't be replaced")
  }

  floor = input.plan()
  shown = Room(floor, options.allow) catch e { fail failure_in(input.file, "{e}") }
  Product { file: drawing.encode(shown), summary: shown.list() }
}

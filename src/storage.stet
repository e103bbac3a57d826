// Reads the commands' inputs, saves their files safely and prints their results.
part of main

import ./plan { Plan }
import ./plan_file
import ./sheet

// A plan that `produce`'s closure reads. That may be called twice, so a plan that comes from a pipe
// is read beforehand. One in a file is read each time, since another run may have just changed it.
type Input { file: cli.File, piped: Plan? }

fn Input.new(file: cli.File) -> Input {
  found = io.stat(file.path()) catch e { fail failure_in(file, "{e.reason}") }
  is_pipe = found is some(stat) and stat.kind is not :file
  Input { file, piped: if is_pipe { load(file) } else { none } }
}

fn Input.plan(self) -> Plan { @piped else load(@file) }

fn load(file: cli.File) -> Plan {
  contents = io.read(file.path()) catch e { fail failure_in(file, "{e.reason}") }
  plan_file.decode(contents) catch e { fail failure_in(file, "{e}") }
}

fn read_text(file: cli.File) -> Text {
  io.read_text(file.path()) catch e { fail failure_in(file, "{e.reason}") }
}

fn is_same_file(first: cli.File, second: cli.File) -> Bool {
  io.is_same_file(first.path(), second.path()) catch e {
    fail Failure { message: "{e.unquoted()}" }
  }
}

fn count_sheet(floor: Plan) -> Text {
  sheet.text(floor) catch e { fail Failure { message: "{e}" } }
}

fn print(text: Str) {
  io.write_stdout(text) catch e { fail Failure { message: "can't print: {e.reason}" } }
}

// A new plan, and what the user should know about how it was made.
data Outcome { floor: Plan, notes: List<Text> = [] }

// Saves what `change` makes of the plan in `file`, and prints its count.
fn change_plan(file: cli.File, out: cli.File, change: readonly fn(Plan) -> Outcome fails Failure) {
  input = Input(file)
  save(out, _ => change(input.plan()))
}

// Saves the plan that `make` returns, and prints its count.
fn save(out: cli.File, make: readonly fn([u8]?) -> Outcome fails Failure) {
  produce(out, :plan, existing => {
    if existing is some(file) and not file.is_empty() and not plan_file.has_signature(file) {
      fail failure_in(out, "it isn't a floor plan file, so it won't be replaced")
    }

    outcome = make(existing)
    summary = count_sheet(outcome.floor)
    Product { file: plan_file.encode(outcome.floor), summary, notes: outcome.notes }
  })
}

// A file to save, and what to print once it's saved.
data Product { file: List<u8>, summary: Text, notes: List<Text> = [] }

table ProductKind | summary: Str {
  plan            | "count"
  drawing         | "list"
}

// Saves the file that `make` returns, and prints its summary. `make` reads its inputs while this
// run has its turn at `out`, so two runs that change one plan in place both take effect. It's given
// what `out` holds then.
fn produce(out: cli.File, kind: ProductKind, make: readonly fn([u8]?) -> Product fails Failure) {
  var summary = "", notes = List<Text>()
  var replaced: List<u8>? = none, is_made = false
  io.update(out.path(), existing => {
    product = make(existing)
    summary = take product.summary
    notes = take product.notes
    replaced = existing.map(file => copy file)
    is_made = true
    take product.file
  }) catch io.Error(e) {
    // An update can fail after the new file has taken the old one's place.
    if is_made and not still_holds(out, replaced) {
      doubt = "it may have been saved, so look at it before you try again: {e.reason}"
      fail Failure { ..failure_in(out, doubt), exit_code: 4 }
    }

    fail failure_in(out, "can't save it: {e.reason}")
  }

  for note in notes { io.print_error(note) }

  // This has its own exit code, because running the command again might change the plan twice.
  io.write_stdout(summary) catch e {
    fail Failure {
      message: "the {kind.name} was saved, but its {kind.summary} wasn't printed: {e.reason}",
      exit_code: 3,
    }
  }
}

// Whether the file is known to have these contents, or to be missing if they're none.
fn still_holds(file: cli.File, contents: List<u8>?) -> Bool {
  now = io.read(file.path()) catch e { return e.reason is :missing and contents is none }
  contents == now
}

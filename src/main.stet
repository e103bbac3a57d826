// Reads the command line, runs the command and reports any failure. Only this module, with its two
// parts, does any input or output.
part commands, storage

import cli
import io
import system
import ./command_line { Command }

data Failure { message: Text, exit_code: u8 = 1 }

fn failure_in(file: cli.File, problem: Str) -> Failure {
  Failure { message: "{file.text()}: {problem}" }
}

fn main() -> u8 {
  // A run writes at most one file, once, by a call that replaces it whole or not at all.
  claim never uses files except [files.read, io.update]
  claim io.update.calls.size <= 1

  command = cli.read<Command>("floorplan", reject_repeats: true) catch e { return cli.report(e) }
  run(command) catch failure {
    return io.report(failure.exit_code, "floorplan: {system.unquoted_line(failure.message)}")
  }

  0
}

fn run(command: Command) {
  claim if command is :show(_) | :count(_) { io.update never called }

  match command {
    :build(text, output) => run_build(text, output.out)
    :merge(file, other, options) => run_import(file, other, options)
    :explode(file, number, output) => run_explode(file, number, output.out)
    :swap(file, old_name, new_name, output) => run_swap(file, old_name, new_name, output.out)
    :purge(file, output) => run_purge(file, output.out)
    :layers(file, changes) => run_layers(file, changes)
    :count(file) => run_count(file)
    :show(file) => run_show(file)
    :draw(file, options) => run_draw(file, options)
  }
}

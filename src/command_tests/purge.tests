// Tests of `floorplan purge`.
import server/scenarios { CommandResult, run_command }
import /src/main { hall_sheet, with_hall }

test "purge removes a symbol once nothing places it" with scenarios {
  with_hall(() => {
    expect run_command("purge hall -o hall") == CommandResult { stdout: hall_sheet }
    expect run_command("explode hall 1 -o hall").exit_code == 0
    expect run_command("purge hall -o hall")
      == CommandResult { stdout: hall_sheet, stderr: "removed the symbol 'pair'\n" }
    expect not run_command("show hall").stdout.contains("pair")
  })
}

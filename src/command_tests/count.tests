// Tests of `floorplan count`.
import server/scenarios { CommandResult, run_command }
import /src/main { hall_sheet, with_hall }

test "a plan that was built can be counted" with scenarios {
  with_hall(() => expect run_command("count hall") == CommandResult { stdout: hall_sheet })
}

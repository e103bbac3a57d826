// Tests of `floorplan explode`.
import server/scenarios { CommandResult, run_command }
import /src/main { hall_sheet, refusal, with_hall }

test "explode saves the parts, and prints the same count" with scenarios {
  with_hall(() => {
    expect run_command("explode hall 1 -o new") == CommandResult { stdout: hall_sheet }
    expect run_command("show new").stdout.ends_with("""
      place chair at 1000,1700 turn 90  # 1
      place chair at 1000,2300 mirror turn 90  # 2
      place tent at 0,0 on rain  # 3

      """)
    expect run_command("explode hall 2 -o hall")
      == refusal("hall: 'tent' is a single piece of furniture, so it has no parts")
    expect run_command("explode hall 3 -o hall")
      == refusal("hall: there's no placement 3: the plan has 2 placements")
  })
}

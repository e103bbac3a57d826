// Tests of `floorplan show`.
import server/scenarios { run_command }
import /src/main { with_hall }

test "show prints the plan, and numbers its placements" with scenarios {
  with_hall(
    () => expect run_command("show hall").stdout == """
      layer rain hidden
      furniture chair 450x450 'Gold chair'
      furniture tent 6000x6000 Tent
      symbol pair
        place chair at -300,0
        place chair at 300,0 mirror
      end
      place pair at 1000,2000 turn 90  # 1
      place tent at 0,0 on rain  # 2

      """
  )
}

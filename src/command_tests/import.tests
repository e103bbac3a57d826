// Tests of `floorplan import`.
import server/scenarios { CommandResult, run_command }
import /src/main {
  build_plan, expect_unchanged, hall_sheet, refusal, with_files, with_garden, with_hall,
}
import /src/samples { white_hall }

test "import merges what matches, renames what clashes and prints the new count" with scenarios {
  with_garden(
    () => expect run_command("import hall garden -o both") == CommandResult {
      stdout: """
        Count  Furniture      Size
            2  Folding chair  400 x 400 mm
            2  Gold chair     450 x 450 mm
        Hidden layers, not counted: rain

        """,
      stderr: """
        renamed 'chair' to 'chair-2'
        merged 'tent' with the matching 'tent'
        renamed 'pair' to 'pair-2'

        """,
    }
  )
}

test "import places one symbol where it's told to" with scenarios {
  with_garden(() => {
    expect run_command("layers hall --add late -o hall").exit_code == 0
    options = "--symbol pair --at -5,7 --turn -90 --mirror --on late --on rain"
    expect run_command("import hall garden {options} -o hall").exit_code == 0
    expect run_command("show hall").stdout
      .ends_with("place pair-2 at -5,7 mirror turn 270 on late on rain  # 3\n")
  })
}

test "import refuses what it can't do, and says when there was nothing to place" with scenarios {
  with_garden(() => {
    expect run_command("import hall garden --symbol sofa -o hall")
      == refusal("garden: there's no symbol named 'sofa'")
    expect run_command("import hall garden -o ./garden")
      == refusal("garden: it's the plan that's imported from, so it won't be replaced")
    expect run_command("import hall garden --at {Int.max_value()},0 -o hall")
      == refusal("garden: a part's position wouldn't fit in a 64-bit number")
    expect run_command("import hall garden --turn 45 -o hall").exit_code == 2
    expect run_command("import hall garden --at 5 -o hall").exit_code == 2

    _ = build_plan("stock", "furniture stool round 300")
    expect run_command("import hall stock -o hall") == CommandResult {
      stdout: hall_sheet,
      stderr: "stock places nothing. To import one of its symbols, use --symbol\n",
    }
  })
}

test "a mistyped layer refuses the import" with scenarios {
  with_garden(() => {
    expect_unchanged(["hall"], () => {
      expect run_command("import hall garden --on rian -o hall")
        == refusal("garden: neither plan has a layer named 'rian'")
    })
  })
}

test "a plan can be imported into itself, in place" with scenarios {
  with_hall(() => {
    expect run_command("import hall ./hall --at 9,9 -o hall").exit_code == 0
    expect run_command("count hall").stdout == hall_sheet.replace("2  Gold", "4  Gold")
  })
}

const gold_wing = """
  furniture guest-2 450x450 'Gold chair'
  furniture guest 450x450 'Gold chair'
  furniture vip 450x450 'Gold chair'
  furniture throne 700x700 Throne
  place guest-2 at 0,0
  place guest at 1000,0
  place vip at 2000,0
  place throne at 3000,0
  """

// The crew's sheet for the white hall, once it has this many of the wing's pieces.
fn sheet_with_wing(gold_chairs: Int, thrones: Int) -> Text {
  """
    Count  Furniture    Size
        {gold_chairs}  Gold chair   450 x 450 mm
        2  Screen       3000 x 50 mm
        1  Seat pad     400 x 400 mm
        {thrones}  Throne       700 x 700 mm
        3  White chair  450 x 450 mm
    Hidden layers, not counted: rain

    """
}

test "a wing that's imported twice keeps its symbols apart, so a swap finds both VIP seats"
    with scenarios {
  with_files([], () => {
    expect build_plan("hall", white_hall) == """
      Count  Furniture    Size
          2  Screen       3000 x 50 mm
          1  Seat pad     400 x 400 mm
          3  White chair  450 x 450 mm
      Hidden layers, not counted: rain

      """
    expect build_plan("wing", gold_wing) == """
      Count  Furniture   Size
          3  Gold chair  450 x 450 mm
          1  Throne      700 x 700 mm

      """
    expect run_command("import hall wing --at 10000,4000 -o hall") == CommandResult {
      stdout: sheet_with_wing(3, 1),
      stderr: "renamed 'guest' to 'guest-3'\nrenamed 'vip' to 'vip-2'\n",
    }

    expect run_command("import hall wing --at 10000,6000 -o hall") == CommandResult {
      stdout: sheet_with_wing(6, 2),
      stderr: """
        merged 'guest-2' with the matching 'guest-2'
        merged 'guest' with the matching 'guest-3'
        merged 'vip' with the matching 'vip-2'
        merged 'throne' with the matching 'throne'

        """,
    }

    expect run_command("show hall").stdout == """
      layer rain hidden
      furniture guest 450x450 'White chair'
      furniture vip 450x450 'White chair'
      furniture pad 400x400 'Seat pad'
      furniture screen 3000x50 Screen
      symbol spare
        place guest at 0,0 on rain
      end
      furniture guest-2 450x450 'Gold chair'
      furniture guest-3 450x450 'Gold chair'
      furniture vip-2 450x450 'Gold chair'
      furniture throne 700x700 Throne
      place guest at 1000,500  # 1
      place guest at 1010,500  # 2
      place vip at 25000,500  # 3
      place pad at 25000,500  # 4
      place screen at 7000,13500  # 5
      place screen at 19000,13500 turn 180  # 6
      place guest-2 at 10000,4000  # 7
      place guest-3 at 11000,4000  # 8
      place vip-2 at 12000,4000  # 9
      place throne at 13000,4000  # 10
      place guest-2 at 10000,6000  # 11
      place guest-3 at 11000,6000  # 12
      place vip-2 at 12000,6000  # 13
      place throne at 13000,6000  # 14

      """
    expect run_command("swap hall vip-2 throne -o hall")
      == CommandResult { stdout: sheet_with_wing(4, 4), stderr: "swapped 'vip-2' for 'throne'\n" }

    // The spare is never placed, and its guest is hidden, but it would still contain itself.
    expect_unchanged(["hall"], () => {
      expect run_command("swap hall guest spare -o hall")
        == refusal("hall: 'spare' contains 'guest', so the swap would make it contain itself")
    })
  })
}

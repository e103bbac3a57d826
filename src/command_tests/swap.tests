// Tests of `floorplan swap`.
import server/scenarios { CommandResult, read_file_bytes, run_command, write_file }
import /src/main { expect_unchanged, file_built_from, refusal, with_hall, with_hall_from }
import /src/samples { doublings }

const reception = """
  layer rain hidden
  furniture chair 450x450 'Gold chair'
  furniture throne 450x450 'Gold chair'
  furniture ring round 1200 'Round table'
  symbol pair
    place chair at -900,0 turn 270
    place chair at 900,0 turn 90
  end
  symbol table
    place ring
    place pair
  end
  furniture white 400x420 'White chair'
  furniture top 1800x750 'Long table'
  furniture parasol round 300 Parasol
  symbol long
    place top
    place white at 500,-600
    place parasol at 1200,0 on rain
  end
  place table at 2000,2000
  place table at 6000,2000 mirror turn 90
  place chair at 0,5000 on rain
  place throne at 4000,5000 turn 180
  """

const reception_sheet = """
  Count  Furniture    Size
      5  Gold chair   450 x 450 mm
      2  Round table  1200 mm round
  Hidden layers, not counted: rain

  """

fn with_reception(scene: fn()) { with_hall_from(reception, reception_sheet, scene) }

test "swap changes every chair, hidden or not, and then has nothing to swap" with scenarios {
  dry = """
    Count  Furniture    Size
        1  Gold chair   450 x 450 mm
        2  Round table  1200 mm round
        4  White chair  400 x 420 mm
    Hidden layers, not counted: rain

    """

  with_reception(() => {
    expect run_command("swap hall chair white -o white")
      == CommandResult { stdout: dry, stderr: "swapped 'chair' for 'white'\n" }
    expect read_file_bytes("hall") == file_built_from(reception)
    expect run_command("layers white --show rain -o wet").stdout == """
      Count  Furniture    Size
          1  Gold chair   450 x 450 mm
          2  Round table  1200 mm round
          5  White chair  400 x 420 mm

      """

    expect_unchanged(["white"], () => {
      expect run_command("swap white chair throne -o white")
        == CommandResult { stdout: dry, stderr: "nothing to swap\n" }
    })

    expect run_command("purge white -o white").stderr.starts_with("removed the symbol 'chair'\n")
  })
}

test "a group that's swapped in stands where the old one stood" with scenarios {
  with_reception(() => {
    expect run_command("swap hall table long -o hall") == CommandResult {
      stdout: """
        Count  Furniture    Size
            1  Gold chair   450 x 450 mm
            2  Long table   1800 x 750 mm
            2  White chair  400 x 420 mm
        Hidden layers, not counted: rain

        """,
      stderr: "swapped 'table' for 'long'\n",
    }

    expect run_command("draw hall -o hall.svg").stdout == """
      Piece     X     Y  Faces  Furniture    Size
          1  4000  5000  down   Gold chair   450 x 450 mm
          2  2000  2000  up     Long table   1800 x 750 mm
          3  6000  2000  left   Long table   1800 x 750 mm
          4  6600  1500  left   White chair  400 x 420 mm
          5  2500  1400  up     White chair  400 x 420 mm
      Hidden layers, not counted: rain

      """
  })
}

test "a swap that leaves the count the same is still a swap" with scenarios {
  (old_name, new_name) = each(("chair", "throne"), ("parasol", "ring"))
  with_reception(
    () => expect run_command("swap hall {old_name} {new_name} -o hall") == CommandResult {
      stdout: reception_sheet,
      stderr: "swapped '{old_name}' for '{new_name}'\n",
    }
  )
}

test "with nothing to swap, the plan is still saved" with scenarios {
  out = each("hall", "new")
  with_reception(() => {
    expect run_command("swap hall {each("table table", "long table")} -o {out}")
      == CommandResult { stdout: reception_sheet, stderr: "nothing to swap\n" }
    expect read_file_bytes(out) == file_built_from(reception)
  })
}

test "a swap that's refused says why, and changes no file" with scenarios {
  out = each("hall", "new")
  with_reception(() => {
    expect_unchanged([out, "hall.txt"], () => {
      for names, message in Map.of_pairs([
        ("chair White", "there's no symbol named 'White'"),
        ("'Gold chair' white", "there's no symbol named 'Gold chair'"),
        ("sofa sofa", "there's no symbol named 'sofa'"),
        ("chair ''", "there's no symbol named ''"),
        ("chair table", "'table' contains 'chair', so the swap would make it contain itself"),
      ]) {
        expect run_command("swap hall {names} -o {out}") == refusal("hall: {message}")
      }

      expect run_command("swap hall chair white -o hall.txt")
        == refusal("hall.txt: it isn't a floor plan file, so it won't be replaced")
      expect run_command("swap hall chair -o {out}").exit_code == 2
      expect run_command("swap hall chair white").exit_code == 2
    })
  })
}

test "a swap that would make a plan too large to count isn't saved" with scenarios {
  text = "furniture peg 1x1\nfurniture stool round 300\nplace stool\n{doublings("place peg", 63)}"
  with_hall(() => {
    write_file("huge", file_built_from(text))
    expect run_command("swap huge stool s63 -o huge")
      == refusal("something is placed more than 9,223,372,036,854,775,807 times")
    expect read_file_bytes("huge") == file_built_from(text)
    expect run_command("swap huge stool s62 -o huge").exit_code == 0
  })
}

// Takes one plan through several commands, as its owner would.
import server/scenarios { CommandResult, run_command, write_file }
import /src/main { build_plan, expect_unchanged, refusal, with_files, with_hall_from }

const banquet = """
  layer rain hidden
  furniture chair 450x450 'Gold chair'
  furniture top 1800x750 'Banquet table'
  symbol table
    place top
    place chair at -450,-650
    place chair at 450,-650
  end
  place table at 1000,2000
  place table at 4000,2000
  place table at 7000,2000 on rain
  """

fn banquet_sheet(hidden: Str) -> Text {
  """
    Count  Furniture      Size
        2  Banquet table  1800 x 750 mm
        4  Gold chair     450 x 450 mm
    Hidden layers, not counted: {hidden}

    """
}

test "a plan outlasts empty text and a mistyped layer, and then takes a layer of its own"
    with scenarios {
  with_hall_from(banquet, banquet_sheet("rain"), () => {
    write_file("empty.txt", "")
    write_file("comments.txt", "# The main hall\n\n   # place table\n")
    expect_unchanged(["hall"], () => {
      for text in ["empty.txt", "comments.txt"] {
        expect run_command("build {text} -o hall")
          == refusal("{text}: the text is empty, so it won't replace hall")
      }

      expect run_command("build empty.txt -o blank")
        == CommandResult { stdout: "No furniture is needed.\n" }
      expect run_command("import hall hall --symbol table --at 0,5000 --on rian -o hall")
        == refusal("hall: neither plan has a layer named 'rian'")
    })

    expect run_command("layers hall --hide late --add late --add rain -o hall")
      == CommandResult { stdout: banquet_sheet("late, rain") }
    expect run_command("import blank hall --symbol table --on late -o blank") == CommandResult {
      stdout: "No furniture is needed.\nHidden layers, not counted: late\n",
      stderr: "added the layer 'late', which is hidden\n",
    }

    last = run_command("import hall hall --symbol table --at 0,5000 --on late -o hall")
    expect last.exit_code == 0 and last.stdout == banquet_sheet("late, rain")
  })
}

const hall_with_a_row = """
  layer rain hidden
  layer late
  layer spare
  furniture chair 450x450 'Gold chair'
  furniture top 1800x750 'Banquet table'
  furniture stool round 300 Stool
  symbol table
    place top
    place chair at -450,-650
    place chair at 450,-650 on rain
  end
  symbol row
    place table
    place table at 2000,0 turn 180
  end
  place row at 1000,2000 mirror turn 90 on late

  """

// It places symbols before it defines them, and shows the layer that the hall hides.
const garden_in_any_order = """
  place table at 3000,500
  place board at 0,1000 on rain
  symbol table
    place board
    place chair at 0,-650
  end
  furniture board 1800x750 'Banquet table'
  furniture chair 400x420 'Folding chair'
  layer rain

  """

const hidden_loop = """
  layer rain hidden
  furniture chair 450x450
  symbol row
    place table
  end
  symbol table
    place chair
    place row on rain
  end
  place chair

  """

test "a mirrored import is broken up and purged, and outlasts text that contains itself"
    with scenarios {
  with_files([("loop.txt", hidden_loop)], () => {
    expect build_plan("hall", hall_with_a_row) == """
      Count  Furniture      Size
          2  Banquet table  1800 x 750 mm
          2  Gold chair     450 x 450 mm
      Hidden layers, not counted: rain

      """
    expect build_plan("garden", garden_in_any_order.replace("\n", "\r\n")) == """
      Count  Furniture      Size
          2  Banquet table  1800 x 750 mm
          1  Folding chair  400 x 420 mm

      """

    both = """
      Count  Furniture      Size
          3  Banquet table  1800 x 750 mm
          1  Folding chair  400 x 420 mm
          2  Gold chair     450 x 450 mm
      Hidden layers, not counted: rain

      """
    imported = run_command("import hall garden --mirror --turn 90 --at 10000,0 -o hall")
    expect imported.exit_code == 0 and imported.stdout == both
    expect imported.stderr.contains("the layer 'rain' stays hidden")
    expect run_command("explode hall 1 -o hall") == CommandResult { stdout: both }
    expect run_command("purge hall -o hall") == CommandResult {
      stdout: both,
      stderr: "removed the symbol 'stool'\nremoved the symbol 'row'\nremoved the layer 'spare'\n",
    }

    expect run_command("show hall") == CommandResult {
      stdout: """
        layer rain hidden
        layer late
        furniture chair 450x450 'Gold chair'
        furniture top 1800x750 'Banquet table'
        symbol table
          place top at 0,0
          place chair at -450,-650
          place chair at 450,-650 on rain
        end
        furniture chair-2 400x420 'Folding chair'
        symbol table-2
          place top at 0,0
          place chair-2 at 0,-650
        end
        place table at 1000,2000 mirror turn 90 on late  # 1
        place table at 1000,0 mirror turn 270 on late  # 2
        place table-2 at 9500,-3000 mirror turn 90  # 3
        place top at 9000,0 mirror turn 90 on rain  # 4

        """,
    }

    expect_unchanged(["hall"], () => {
      expect run_command("build loop.txt -o hall")
        == refusal("loop.txt: the symbol 'row' contains itself: row > table > row")
    })

    expect run_command("count hall") == CommandResult { stdout: both }
  })
}

// Tests of `floorplan draw`. Those of a crash, a failing disk or another run are in saving.tests.
import server/scenarios { CommandResult, read_file_bytes, run_command, write_file }
import /src/main {
  build_plan, expect_unchanged, file_built_from, hall, refusal, with_files, with_garden, with_hall,
  with_hall_from,
}
import /src/samples { white_hall }
import /src/svg

const ballroom = """
  layer rain hidden
  furniture chair 450x450 'Gold chair'
  furniture top 1800x750 'Banquet table'
  furniture ring round 1500 'Round table'
  furniture cake round 901 'Cake & <gifts>'
  furniture floor 4000x4000 'Dance floor'
  symbol pair
    place ring
    place chair at 900,0 turn 90
    place chair at 0,-901
  end
  symbol head
    place top
    place chair at -450,650 turn 180
  end
  place pair at 5000,1000 mirror
  place head at 0,3000 mirror turn 90
  place top at 0,1200 turn 270
  place cake at 700,4250
  place cake at -825,1200
  place floor at 5000,1000 on rain
  place floor at 2000000,0 on rain
  """

const ballroom_sheet = """
  Count  Furniture       Size
      2  Banquet table   1800 x 750 mm
      2  Cake & <gifts>  901 mm round
      3  Gold chair      450 x 450 mm
      1  Round table     1500 mm round
  Hidden layers, not counted: rain

  """

const ballroom_rows = """
  Piece     X     Y  Faces  Furniture       Size
      1     0  3000  left   Banquet table   1800 x 750 mm
      2     0  1200  right  Banquet table   1800 x 750 mm
      3   700  4250  -      Cake & <gifts>  901 mm round
      4  -825  1200  -      Cake & <gifts>  901 mm round
      5  -650  3450  right  Gold chair      450 x 450 mm
      6  4100  1000  right  Gold chair      450 x 450 mm
      7  5000    99  up     Gold chair      450 x 450 mm
      8  5000  1000  -      Round table     1500 mm round
  Hidden layers, not counted: rain

  """

test "a room is listed with its overlaps, and is drawn the same once it's broken up"
    with scenarios {
  with_hall_from(ballroom, ballroom_sheet, () => {
    expect run_command("draw hall -o room.svg")
      == CommandResult { stdout: "{ballroom_rows}Overlapping pieces: 2, 4, 6, 7, 8\n" }
    strict = read_file_bytes("room.svg")

    tucked = CommandResult { stdout: "{ballroom_rows}Overlapping pieces: 6, 8\n" }
    expect run_command("draw hall --allow 74 -o room.svg") == tucked
    expect read_file_bytes("room.svg") != strict
    expect run_command("draw hall -o hall")
      == refusal("hall: it isn't a drawing from this command, so it won't be replaced")

    expect run_command("explode hall 2 -o parts") == CommandResult { stdout: ballroom_sheet }
    expect run_command("draw parts --allow 74 -o parts.svg") == tucked
    expect read_file_bytes("parts.svg") == read_file_bytes("room.svg")
    expect run_command("draw hall --allow 75 -o room.svg").stdout == ballroom_rows
  })
}

test "a hall has six readable numbers, and screens that visibly face opposite ways" with scenarios {
  with_files([("hall", file_built_from(white_hall))], () => {
    expect run_command("draw hall -o hall.svg") == CommandResult {
      stdout: """
        Piece      X      Y  Faces  Furniture    Size
            1   7000  13500  up     Screen       3000 x 50 mm
            2  19000  13500  down   Screen       3000 x 50 mm
            3  25000    500  up     Seat pad     400 x 400 mm
            4   1000    500  up     White chair  450 x 450 mm
            5   1010    500  up     White chair  450 x 450 mm
            6  25000    500  up     White chair  450 x 450 mm
        Hidden layers, not counted: rain
        Overlapping pieces: 3, 4, 5, 6

        """,
    }

    elements = svg.elements(read_file_bytes("hall.svg") else panic("it's been drawn"))
    numbers = elements.filter(one => one.group == "numbers")
    expect numbers.size == 6 and numbers.all(one => one.number("font-size") >= 2.0)
    expect numbers.all(one => {
      numbers.count(other => other.number_area().meets(one.number_area().inset(-0.3))) == 1
    })

    // The page's y runs down.
    large = elements.filter(one => one.is_arrow() and one.area().width > 3.0)
    rises =
      large.sorted_by(one => one.area().left).map(one => one.corners()[0].1 - one.corners()[1].1)
    expect rises is [first, second] and first > 1.5 and second < -1.5
  })
}

test "furniture overlaps a marquee, but not in a copy that hides it" with scenarios {
  text = "{hall}\nlayer marquee\nplace tent on marquee"
  with_files([("party", file_built_from(text))], () => {
    expect run_command("layers party --hide marquee -o copy").exit_code == 0
    expect run_command("draw copy -o copy.svg").stdout.ends_with("not counted: marquee, rain\n")
    expect run_command("draw party -o party.svg").stdout.ends_with("Overlapping pieces: 1, 2, 3\n")
  })
}

test "a plan with too many pieces, or one too far out, isn't drawn" with scenarios {
  var arena = "furniture s0 450x450 'Gold chair'\nplace s4\nplace s0 at -1000,0\n"
  for level, (x, y) in [(500, 0), (5000, 0), (0, 1000), (0, 10000)] {
    parts = List.filled_by(10, i => "place s{level} at {i * x},{i * y}\n")
    arena.add("symbol s{level + 1}\n{parts.join("")}end\n")
  }

  with_hall(() => {
    expect build_plan("arena", arena)
      == " Count  Furniture   Size\n10,001  Gold chair  450 x 450 mm\n"
    _ = build_plan("far", "furniture ring round 3\nplace ring at 0,-999999")
    expect run_command("draw hall -o old.svg").exit_code == 0

    out = each("old.svg", "new.svg")
    expect_unchanged([out], () => {
      expect run_command("draw arena -o {out}")
        == refusal("arena: it has more than 10000 pieces, which is too many to draw")
      expect run_command("draw far -o {out}") == refusal(
        "far: a piece reaches more than 1000000 mm from 0,0 along x or y, which is too far to draw"
      )
    })
  })
}

test "the allowance is a whole number from 0 to 1000000, given at most once" with scenarios {
  with_hall(() => {
    for value in ["-1", "1000001", "7.5", "75mm", "''", "", "0 --allow 0", "1 --allow 2"] {
      outcome = run_command("draw hall -o new --allow {value}")
      expect outcome.exit_code == 2 and outcome.stdout == ""
    }

    expect run_command("draw hall").exit_code == 2 and read_file_bytes("new") is none
    expect run_command("draw hall -o new --allow {each(0, 1_000_000)}").exit_code == 0
  })
}

test "a drawing replaces only an empty file or a drawing, and no plan replaces it" with scenarios {
  with_garden(() => {
    write_file("logo.svg", "<?xml version=\"1.0\" encoding=\"UTF-8\"?>\n<svg></svg>\n")
    write_file("torn", "VENUEFP1 and no more")
    write_file("blank", "\n")
    for out in ["hall", "garden", "hall.txt", "logo.svg", "torn", "blank"] {
      expect_unchanged([out], () => {
        expect run_command("draw hall -o {out}")
          == refusal("{out}: it isn't a drawing from this command, so it won't be replaced")
      })
    }

    write_file("empty", "")
    expect run_command("draw hall -o wanted").exit_code == 0
    expect run_command("draw garden -o empty").exit_code == 0
    expect run_command("draw hall -o empty").exit_code == 0
    expect run_command("build hall.txt -o empty")
      == refusal("empty: it isn't a floor plan file, so it won't be replaced")
    expect read_file_bytes("empty") == read_file_bytes("wanted")
  })
}

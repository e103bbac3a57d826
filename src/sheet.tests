import ./source

test "rows are sorted by description and then by size, and hidden layers are named" {
  floor = source.parse("""
    layer rain hidden
    layer dinner
    layer band hidden
    furniture tent 6000x6000
    furniture large round 1800 Table
    furniture small round 900 Table
    furniture chair 450x400
    place tent on rain
    place large
    place small
    place chair on dinner
    place chair
    """)

  expect text(floor) == """
    Count  Furniture  Size
        2  chair      450 x 400 mm
        1  Table      900 mm round
        1  Table      1800 mm round
    Hidden layers, not counted: band, rain

    """
}

expect text(source.parse("")) == "No furniture is needed.\n"

import ./source

test "rows are sorted by description and then by size, and hidden layers are named" {
  floor = source.parse("""
    layer rain hidden
    layer dinner
    layer band hidden
    furniture tent 6000x6000
    furniture large round 1800 Table
    furniture small round 900 Table
    furniture chair 450x400
    place tent on rain
    place large
    place small
    place chair on dinner
    place chair
    """)

  expect text(floor) == """
    Count  Furniture  Size
        2  chair      450 x 400 mm
        1  Table      900 mm round
        1  Table      1800 mm round
    Hidden layers, not counted: band, rain

    """
}

test "a large count is printed in full, and pieces that differ only in case get a row each" {
  floor = source.parse(
    "furniture c 1x1 chair\nfurniture C 1x1 Chair\nplace C\n{"place c\n".repeat(1234)}"
  )
  expect text(floor) == """
    Count  Furniture  Size
        1  Chair      1 x 1 mm
    1,234  chair      1 x 1 mm

    """
}

expect text(source.parse("")) == "No furniture is needed.\n"

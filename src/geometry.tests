const part = Pose { x: 3, y: 1, turns: 1 }

test "a turn is counterclockwise, and comes before the shift" {
  expect Pose { x: 100, y: 200 }.around(part) == Pose { x: 103, y: 201, turns: 1 }
  expect Pose { x: 100, y: 200, turns: 1 }.around(part) == Pose { x: 99, y: 203, turns: 2 }
  expect Pose { turns: 2 }.around(part) == Pose { x: -3, y: -1, turns: 3 }
  expect Pose { turns: 3 }.around(part) == Pose { x: 1, y: -3, turns: 0 }
}

test "a mirror comes before the turn, and reverses the turns inside it" {
  mirror = Pose { is_mirrored: true }
  expect mirror.around(part) == Pose { x: -3, y: 1, turns: 3, is_mirrored: true }
  expect Pose { ..mirror, turns: 1 }.around(part) == Pose { x: -1, y: -3, is_mirrored: true }
  expect mirror.around(mirror) == Pose {}
}

test "a position that's out of range is refused, and one that comes back into range isn't" {
  expect Pose { x: Int.max_value() }.around(Pose { x: 1 }) is none
  expect Pose { turns: 2 }.around(Pose { y: Int.min_value() }) is none
  expect Pose { y: -1, turns: 2 }.around(Pose { y: Int.min_value() })
    == Pose { y: Int.max_value(), turns: 2 }
}

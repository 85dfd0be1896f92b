test "each press takes a corner of the grid to the next one, clockwise" {
  corners = [(0, 0), (14, 0), (14, 14), (0, 14)].map(((x, y)) => Point { x, y })
  (start, quarters) = (each(0..4), each(0..9))
  expect Rotation { quarters }.place(corners[start]) == corners[(start + quarters) % 4]
}

test "an arrow that points up and to the right goes round with the board" {
  expect [0, 1, 2, 3, 4].map(quarters => Rotation { quarters }.heading(:up_right).arrow)
    == ["↗", "↘", "↙", "↖", "↗"]
}

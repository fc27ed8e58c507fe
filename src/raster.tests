import ./fixtures { paste, rim_of }

test "a window that's made from rims has every cell in its place" {
  (side, margin) = (8, each(0..=8))
  var window = Window(side, margin)
  for direction in 0..9 {
    (south, west) = (direction / 3 * side, direction % 3 * side)
    levels =
      List.filled_by(side * side, cell => u16(100 * (south + cell / side) + west + cell % side))
    paste(edit window, direction, levels)
    if direction == grid.middle { expect window.rim() == rim_of(side, margin, levels) }
  }

  for row in -margin..side + margin {
    for column in -margin..side + margin {
      expect window.at(row, column) == 100 * (row + side) + column + side
    }
  }
}

expect rim_of(4, 1, List.filled_by(16, cell => u16(cell)))
  == [0, 1, 2, 3, 4, 7, 8, 11, 12, 13, 14, 15]

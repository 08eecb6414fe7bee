test "a field has berries, and rocks that keep apart, and clear homes" (seed: Int) {
  field = grow(seed)
  rocks = squares.filter(square => field.is_rock[square.index()])
  expect rocks.size == 8 and field.berries.sum() > 0
  for rock in rocks {
    expect field.berries[rock.index()] == 0 and 0 < rock.y < 8
    expect rocks.count(other => (other.x - rock.x).abs() < 2 and (other.y - rock.y).abs() < 2) == 1
  }

  for home in squares.filter(square => square.x is 0 | 14) {
    expect not field.is_rock[home.index()] and field.berries[home.index()] == 0
  }
}

expect grow(1) == grow(1) and grow(1) != grow(2)

test "the east team's compass is turned round" {
  corner = Square { x: 14, y: 8 }
  expect corner.is_home_of(:east) and not corner.is_home_of(:west)
  expect corner.moved(:east, Offset { east: 2, south: 1 }) == Square { x: 12, y: 7 }
  expect corner.moved(:west, Offset { east: -2, south: -1 }) == Square { x: 12, y: 7 }
  expect corner.moved(:east, Offset { east: -1, south: 0 }) is none
  expect corner.moved(:west, Offset { east: 0, south: 1 }) is none
}

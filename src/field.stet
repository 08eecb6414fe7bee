// The field that a match is played on, and how it looks from each side.
import random
import ./senses { Offset }

pub const width = 15
pub const height = 9
pub const area = width * height

const rock_count = 8
const bush_count = 6

// A team's home is the whole edge on its side.
pub type Side = west | east

pub type Column = Int where 0 <= it < width
pub type Row = Int where 0 <= it < height
pub data Square { x: Column, y: Row }

pub fn square_at(x: Int, y: Int) -> Square? { Square { x: try Column.of(x), y: try Row.of(y) } }

pub fn Square.index(self) -> Int { @y * width + @x }

// Each team sees its home in the west, so the east team sees the field turned half way round.
// Turning is its own inverse, so this also takes a team's square back to the field's.
pub fn Square.seen_from(self, side: Side) -> Square {
  if side is :west { self } else { Square { x: width - 1 - @x, y: height - 1 - @y } }
}

pub fn Square.is_home_of(self, side: Side) -> Bool { @seen_from(side).x == 0 }

// The square that far away by that side's compass, unless it's past the edge.
pub fn Square.moved(self, side: Side, offset: Offset) -> Square? {
  seen = @seen_from(side)
  square_at(seen.x + offset.east, seen.y + offset.south)?.seen_from(side)
}

pub type Berries = Int where 0 <= it <= 3

// Both lists are by `Square.index`.
pub data Field { is_rock: [Bool; area], berries: [Berries; area] }

// The two halves differ, which is why a match is played from both sides.
pub fn grow(seed: Int) -> Field {
  var rng = random.new(seed), field = Field { is_rock: [false; area], berries: [0; area] }

  // Rocks never touch each other or an edge, so every open square can be reached.
  for _ in 0..rock_count {
    spots = inland.filter(spot => around(spot).all(near => not field.is_rock[near.index()]))
    rock = rng.choice(spots) else panic("seven rocks can't crowd out an eighth")
    field.is_rock[rock.index()] = true
  }

  for _ in 0..bush_count {
    middle = rng.choice(inland) else panic("the field has an inland")
    for square in around(middle) {
      if not field.is_rock[square.index()] { field.berries[square.index()] = rng.below(4) }
    }
  }

  field
}

pub const squares: List<Square> =
  List.filled_by(area, at => Square { x: at % width, y: at / width })

// Far enough in that a bush around one of these stays out of the homes.
const inland: List<Square> =
  squares.filter(square => 2 <= square.x < width - 2 and 1 <= square.y < height - 1)

// A square and those that touch it.
fn around(middle: Square) -> List<Square> {
  [-1, 0, 1].flat_map(south => {
    [-1, 0, 1].filter_map(east => square_at(middle.x + east, middle.y + south))
  })
}

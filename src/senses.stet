// All that a robot knows when it decides, as seen from its own team's side.
import ./language { Direction, Number, Thing }

pub const sight = 2  // squares in every direction
const view_width = 2 * sight + 1
const view_size = view_width * view_width
const thing_count = Thing.all.size

pub type Memory = [Number; 4]            // by Slot
pub type Chalk = Int where 0 <= it <= 9  // 0 is no mark.
pub type Distance = Int where -sight <= it <= sight

// Where a square is from the robot.
pub data Offset { east: Distance, south: Distance }

pub const here = Offset { east: 0, south: 0 }

pub table offset_of(direction: Direction) -> Offset {
  :north => Offset { east: 0, south: -1 }
  :east  => Offset { east: 1, south: 0 }
  :south => Offset { east: 0, south: 1 }
  :west  => Offset { east: -1, south: 0 }
}

pub fn Offset.steps(self) -> Int { @east.abs() + @south.abs() }

pub type Occupant = nobody | itself | friend | rival

// What a robot sees on one square. A wall is a rock, or anywhere past the field's edge.
pub data Sighting {
  is_wall: Bool = false,
  is_home: Bool = false,
  has_berry: Bool = false,
  occupant: Occupant = :nobody,
  chalk: Chalk = 0,
}

pub fn Sighting.is_a(self, thing: Thing) -> Bool {
  match thing {
    :berry => @has_berry
    :wall => @is_wall
    :home => @is_home
    :friend => @occupant is :friend
    :rival => @occupant is :rival
    :chalk => @chalk > 0
    :free => not @is_wall and @occupant is :nobody
  }
}

// The squares in sight, in reading order.
pub const in_sight: List<Offset> = List.filled_by(view_size, index => {
  Offset { east: index % view_width - sight, south: index / view_width - sight }
})

const others_by_distance: List<Offset> =
  in_sight.filter(offset => offset != here).sorted_by(offset => offset.steps())

// `nearest_of` is by Thing. It's worked out once, since a program can ask thousands of times a
// turn.
pub type View { squares: [Sighting; view_size], nearest_of: [Offset?; thing_count] }

pub fn View.new(look: fn(Offset) -> Sighting) -> View {
  var view = View { squares: [Sighting {}; view_size], nearest_of: [none; thing_count] }
  for index, offset in in_sight { view.squares[index] = look(offset) }
  for thing in Thing.all {
    view.nearest_of[Int(thing)] = others_by_distance.first_where(at => view.at(at).is_a(thing))
  }

  view
}

pub fn View.at(self, offset: Offset) -> Sighting {
  @squares[(offset.south + sight) * view_width + offset.east + sight]
}

// Leaves out the robot's own square. A tie goes to the first in reading order.
pub fn View.nearest(self, thing: Thing) -> Offset? { @nearest_of[Int(thing)] }

// This picks among the ways that a robot could step. One to four ways divide it evenly.
pub type Luck = Int where 0 <= it < 12

pub data Senses {
  view: View,
  memory: Memory = [0; 4],
  carrying: Number = 0,
  turn: Number = 1,
  robot: Number = 1,
  was_bumped: Bool = false,
  dice: Number = 1,
  luck: Luck = 0,
}

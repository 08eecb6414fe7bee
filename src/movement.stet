// Moves all the robots at once.
import ./field { Square }

pub spec fn are_apart(squares: [Square]) -> Bool {
  every i in 0..squares.size {
    every j in 0..squares.size {
      if i != j { squares[i] != squares[j] }
    }
  }
}

// Returns where each robot ends. It gets the square that it wishes for only if no other robot
// started there or wishes for it too, so the order of the robots never matters.
pub fn settle(starts: [Square], wishes: [Square]) -> List<Square> {
  require starts.size == wishes.size

  claim result.size == starts.size
  claim if are_apart(starts) { are_apart(result) }
  claim every i in 0..starts.size {
    if every j in 0..starts.size {
      j == i or (starts[j] != wishes[i] and wishes[j] != wishes[i])
    } {
      result[i] == wishes[i]
    } else {
      result[i] == starts[i]
    }
  }

  List.filled_by(starts.size, robot => {
    if is_contested(starts, wishes, robot) { starts[robot] } else { wishes[robot] }
  })
}

fn is_contested(starts: [Square], wishes: [Square], robot: Size) -> Bool {
  require robot < starts.size, starts.size == wishes.size

  for other in 0..starts.size {
    wants_it = starts[other] == wishes[robot] or wishes[other] == wishes[robot]
    if other != robot and wants_it { return true }
  }

  false
}

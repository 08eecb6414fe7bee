// Says how many pairs can be made, for classes too large to try every pairing. It uses algebra and
// no search, so it shares nothing with the graph library.
import random

const prime = 2_147_483_647

// Give each link a random weight one way, and the opposite weight the other. That matrix's rank is
// twice the size of a maximum matching (Tutte and Lovász), but for a chance of count / prime.
pub fn most_pairs(count: Size, are_linked: fn(Size, Size) -> Bool) -> Int {
  var rng = random.new(1), matrix = List.filled(count, List.filled(count, 0))
  for one in 0..count {
    for other in 0..one {
      if are_linked(one, other) {
        matrix[one][other] = rng.between(1, prime - 1)
        matrix[other][one] = prime - matrix[one][other]
      }
    }
  }

  rank(matrix) / 2
}

fn rank(take rows: List<List<Int>>) -> Int {
  size = rows.size
  for column in 0..size {
    pivot = rows.swap_remove(rows.find_where(row => row[column] != 0) else continue)
    for edit row in rows {
      factor = row[column]
      if factor == 0 { continue }
      for at in column..size {
        row[at] = (row[at] * pivot[column] - pivot[at] * factor) % prime
      }
    }
  }

  size - rows.size
}

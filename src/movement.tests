// Settles robots that are all in one row.
fn in_a_row(starts: [field.Column], wishes: [field.Column]) -> List<Int> {
  settle(starts.map(x => Square { x, y: 0 }), wishes.map(x => Square { x, y: 0 })).map(end => end.x)
}

expect in_a_row([0, 5], [1, 4]) == [1, 4]
expect in_a_row([0, 2], [1, 1]) == [0, 2]  // Both want one square.
expect in_a_row([0, 1], [1, 0]) == [0, 1]  // They can't pass through each other.
expect in_a_row([0, 1], [1, 2]) == [0, 2]  // A square that's being left is still taken.
expect in_a_row([0, 1, 3], [1, 2, 2]) == [0, 1, 3]
expect in_a_row([], []).is_empty()

// Why saving a pairing gives each student one seat in the index that `State.rules` counts.
part of nights

spec fn are_distinct(students: [Text]) -> Bool {
  every one in 0..students.size {
    every other in 0..students.size { one == other or students[one] != students[other] }
  }
}

// That night's matches are these pairs of students, and no others.
spec fn has_pairs(matches: Matches, night: Int, students: [Text], pairs: [(Id, Id)]) -> Bool {
  every place, pair in pairs {
    matches.row((night, place)) is some(row)
      and students.get(pair.0) == row.students[0]
      and students.get(pair.1) == row.students[1]
  }
    and every key: MatchKey {
      matches.row(key) is none or key.0 != night or 0 <= key.1 < pairs.size
    }
}

spec fn is_seated(matches: Matches, key: MatchKey, student: Text) -> Bool {
  matches.row(key) is some(row) and (row.students[0] == student or row.students[1] == student)
}

proof fn counts_no_seat(matches: Matches, student: Text, night: Int) {
  require every key: MatchKey { key.0 != night or not is_seated(matches, key, student) }

  claim if matches.count_by(it => it.seats, (student, night)) returns count { count == 0 }
}

proof fn counts_one_seat(matches: Matches, student: Text, only: MatchKey) {
  require is_seated(matches, only, student)
  require every key: MatchKey {
    key.0 != only.0 or key == only or not is_seated(matches, key, student)
  }

  claim if matches.count_by(it => it.seats, (student, only.0)) returns count { count == 1 }
}

proof fn counts_the_seat(matches: Matches, night: Int, students: [Text], drawn: Pairing, id: Id) {
  require are_distinct(students), id < students.size, drawn.seats_for(id) == 1
  require has_pairs(matches, night, students, drawn.pairs)

  claim if matches.count_by(it => it.seats, (students[id], night)) returns count {
    count == if drawn.bye == id { 0 } else { 1 }
  }

  match drawn.place_of(id) {
    some(place) => counts_one_seat(matches, students[id], (night, place))
    none => counts_no_seat(matches, students[id], night)
  }
}

proof fn seats_add_up(matches: Matches, night: Int, students: [Text], drawn: Pairing) {
  require are_distinct(students), drawn.seats_everyone(students.size)
  require has_pairs(matches, night, students, drawn.pairs)

  claim every id, student in students {
    if matches.count_by(it => it.seats, (student, night)) returns count {
      count == if drawn.bye == id { 0 } else { 1 }
    }
  } by {
    counts_the_seat(matches, night, students, drawn, id)
  }
}

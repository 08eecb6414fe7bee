// The rules that every change to the stored data follows, by what they're about.
//
// Most are enforced twice. `tx.keeps_rule` has the running server refuse a change that breaks the
// rule, and the `proved require` below it has `stet prove` refuse a route or a job that could. That
// line never runs, so it can't make the call itself. A helper could hold both lines, but then a
// failed proof and `stet review` wouldn't say which rule they meant.
part of state

fn student_rules(before: State, after: State, edit tx: Tx) {
  is_by_right_person = after.students.all_changes(before.students, (id, _, now) => {
    if now is none { tx.role >= teacher_role } else { id == tx.user_id }
  })

  kept_enrollment = tx.keeps_rule(
    "students enroll themselves, and only the teacher removes them",
    is_by_right_person,
  )
  proved require kept_enrollment

  // This isn't proved, since it's how a join to a full class is refused.
  has_room = after.students.size() <= max_students
  tx.guard_rule("a class has at most 100 students", has_room, message: "The class is full.")
}

fn program_rules(before: State, after: State, edit tx: Tx) {
  State { students, programs, .. } = after

  is_own = programs.all_changes(before.programs, (id, _, now) => match now {
    some(stored) => id == tx.user_id and stored.owner == id
    none => id == tx.user_id or not students.has(id)
  })

  kept_own = tx.keeps_rule("only its student changes a program, until they're removed", is_own)
  proved require kept_own

  // A night enters every program, so one that outlived its student would go on playing.
  is_in_class = stays_in_class(
    before,
    after,
    before.programs,
    programs,
    is_enrolled: id => students.has(id),
    has_rows: id => programs.has(id),
  )

  kept_in_class = tx.keeps_rule("only someone in the class has a program", is_in_class)
  proved require kept_in_class
}

// Whether a table's rows still belong to students in the class. A change could break that by saving
// a row for someone who isn't enrolled, or by removing a student who has rows.
fn stays_in_class<K: store.SavedKey, V: Copy + Equal + Owned>(
  before: State,
  after: State,
  rows_before: store.Table<K, V>,
  rows: store.Table<K, V>,
  is_enrolled: fn(K) -> Bool,
  has_rows: fn(Text) -> Bool,
) -> Bool {
  rows.all_changes(rows_before, (key, _, now) => now is none or is_enrolled(key))
    and after.students.all_changes(
      before.students,
      (id, _, now) => now is not none or not has_rows(id),
    )
}

fn night_rules(before: State, after: State, edit tx: Tx) {
  State { programs, nights, matches, entries, .. } = after

  is_history_kept = nights.all_old_rows(before.nights, _ => false)
    and entries.all_old_rows(before.entries, _ => false)
    and matches.all_changes(before.matches, (key, was, now) => match was {
      none => not before.nights.has(key.0) and now?.progress is some(:due(_))
      some(row) => is_first_scoring(row, now)
    })

  kept_history = tx.keeps_rule("a night is drawn once, and a match is scored once", is_history_kept)
  proved require kept_history

  is_in_turn = nights.all_changes(before.nights, (_, _, _) => not before.is_playing())
  kept_in_turn = tx.keeps_rule("a night waits for every earlier match's score", is_in_turn)
  proved require kept_in_turn

  is_everyone_drawn = nights.all_changes(before.nights, (number, _, night) => {
    programs.all().keys().all(student => {
      byes = if night?.bye == student { 1 } else { 0 }
      entries.get((number, student)) == programs.get(student)
        and matches.count_by(it => it.seats, (student, number)) + byes == 1
    })
  })

  tx.guard_rule("each program is entered, and gets one match or the bye", is_everyone_drawn)

  // That rule's proof needs to know that a new night has no matches yet, which `is_valid` gives.
  if not tx.skips_proof {
    proved require if before.is_valid() { is_everyone_drawn }
  }
}

fn is_first_scoring(was: Match, now: Match?) -> Bool {
  was.progress is :due(_)
    and now is some(row)
    and row.students == was.students
    and row.seed == was.seed
}

fn practice_rules(before: State, after: State, edit tx: Tx) {
  State { students, practices, .. } = after

  is_own = practices.all_changes(before.practices, (key, was, now) => match now {
    some(stored) => was is none and key.0 == tx.user_id and stored.owner == key.0
    none => not students.has(key.0) or practices.has((key.0, key.1 + practices_kept))
  })

  kept_own = tx.keeps_rule(
    "only its student adds a practice, and it stays as it is until they have 20 newer ones",
    is_own,
  )
  proved require kept_own

  is_in_class = stays_in_class(
    before,
    after,
    before.practices,
    practices,
    is_enrolled: key => students.has(key.0),
    has_rows: id => practices.count_under(id) > 0,
  )

  kept_in_class = tx.keeps_rule("only someone in the class has practices", is_in_class)
  proved require kept_in_class

  is_apart = practices.all_changes(
    before.practices,
    (_, _, now) => now is none or changes_only_practices(before, after),
  )

  kept_apart = tx.keeps_rule("practising changes nothing else", is_apart)
  proved require kept_apart
}

fn changes_only_practices(before: State, after: State) -> Bool {
  State {
    students,
    programs,
    nights,
    matches,
    entries,
    practices: _,
    showcase,
    teacher_password_hash,
  } = after

  students.all_changes(before.students, (_, _, _) => false)
    and programs.all_changes(before.programs, (_, _, _) => false)
    and nights.all_changes(before.nights, (_, _, _) => false)
    and matches.all_changes(before.matches, (_, _, _) => false)
    and entries.all_changes(before.entries, (_, _, _) => false)
    and showcase == before.showcase
    and teacher_password_hash == before.teacher_password_hash
}

fn showcase_rules(before: State, after: State, edit tx: Tx) {
  // Starting an extra night doesn't count as the teacher's changing the showcase.
  may_change =
    tx.role >= teacher_role and after.nights.all_changes(before.nights, (_, _, _) => false)
  is_allowed = if draws_showcase(before, after) {
    after.showcase is none
  } else {
    after.showcase == before.showcase or may_change
  }

  kept_allowed = tx.keeps_rule(
    "a showcase ends when its match is drawn, and otherwise only the teacher changes it",
    is_allowed,
  )
  proved require kept_allowed

  is_in_class = after.is_showcase_enrolled() or not before.is_showcase_enrolled()
  kept_in_class = tx.keeps_rule("a showcase's students are in the class", is_in_class)
  proved require kept_in_class
}

// Whether a change adds a match between the two students who were waiting for one.
fn draws_showcase(before: State, after: State) -> Bool {
  claim result
    == (before.showcase is some(waiting)
      and history.adds_match(before.matches, after.matches, waiting.students()))

  picked = before.showcase else return false
  meetings = after.matches.all_with_key(it => it.meetings, (picked.one, picked.other))
  meetings.keys().any(key => not before.matches.has(key))
}

fn State.is_showcase_enrolled(self) -> Bool {
  picked = @showcase else return true
  @students.has(picked.one) and @students.has(picked.other)
}

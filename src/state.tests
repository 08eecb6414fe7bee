// These tests break each rule in `State.rules` on purpose. The routes never do, so nothing else
// would notice if a rule were weakened or removed.

// Returns whether the rules let `user_id` make this edit to a class that has Ann and Bo in it.
fn is_allowed(user_id: Str, make_edit: fn(edit State)) -> Bool {
  var before = State {}
  for name in ["ann", "bo"] { enroll(edit before, name) }
  before.programs.put("ann", program_of("ann"))

  role = if user_id == "teacher" { teacher_role } else { 0 }
  var after = copy before, tx = saved_state.fake_tx(user_id, Moment.epoch(), role)
  make_edit(edit after)
  saved_state.run_rules(before, after, edit tx)
  tx.broken_rule is none
}

fn enroll(edit state: State, name: Str) { state.students.put(name, Student { name }) }

fn program_of(owner: Str, source: Source = "always wait") -> Private<Submission> {
  Private(owner, Submission { source })
}

test "students enroll themselves, and only the teacher removes them" {
  expect is_allowed("cy", state => enroll(edit state, "cy"))
  expect not is_allowed("bo", state => enroll(edit state, "cy"))
  expect is_allowed("teacher", state => state.students.remove("ann"))
  expect not is_allowed("bo", state => state.students.remove("ann"))
}

test "a class has at most 100 students" {
  is_full = each(false, true)
  var before = State {}, tx = saved_state.fake_tx("last", Moment.epoch())
  for number in 0..if is_full { 100 } else { 99 } { enroll(edit before, "student {number}") }

  var after = copy before
  enroll(edit after, "last")
  saved_state.run_rules(before, after, edit tx)
  expect (tx.broken_rule is not none) == is_full
}

test "only its student changes a program, until they're removed" {
  expect is_allowed("bo", state => state.programs.put("bo", program_of("bo")))
  expect is_allowed("ann", state => state.programs.remove("ann"))
  expect not is_allowed("bo", state => state.programs.put("bo", program_of("ann")))

  other = each("bo", "teacher", "")
  expect not is_allowed(other, state => state.programs.put("ann", program_of("ann", "")))
  expect not is_allowed(other, state => state.programs.remove("ann"))
}

// These tests break each rule in `State.rules` on purpose. The routes never do, so nothing else
// would notice if a rule were weakened or removed.
import ./contest { Showing }

// Returns whether the rules let `user_id` make this edit to a class of Ann and Bo, whose first
// match has been played and whose second is due. Bo has practised once.
fn is_allowed(user_id: Str, make_edit: fn(edit State)) -> Bool {
  is_allowed_after(unplayed, user_id, make_edit)
}

fn is_allowed_between_nights(make_edit: fn(edit State)) -> Bool {
  is_allowed_after(played, "", make_edit)
}

fn is_allowed_after(second_match: Match, user_id: Str, make_edit: fn(edit State)) -> Bool {
  is_allowed_in(class_with(second_match), user_id, make_edit)
}

fn class_with(second_match: Match) -> State {
  var class = State {}
  for name in ["ann", "bo"] { enroll(edit class, name) }
  class.programs.put("ann", program_of("ann"))
  practise(edit class, "bo", 1)
  draw(edit class, 1, played)
  draw(edit class, 2, second_match)
  class
}

fn is_allowed_in(before: State, user_id: Str, make_edit: fn(edit State)) -> Bool {
  role = if user_id == "teacher" { teacher_role } else { 0 }
  var after = copy before, tx = saved_state.fake_tx(user_id, Moment.epoch(), role)
  make_edit(edit after)
  saved_state.run_rules(before, after, edit tx)
  tx.broken_rule is none
}

fn enroll(edit state: State, name: Str) { state.students.put(name, Student { name }) }

fn remove(edit state: State, name: Str) {
  state.students.remove(name)
  state.programs.remove(name)
}

fn practise(edit state: State, name: Str, number: Int, source: Source = "") {
  state.practices.put((name, number), Private(name, Practice([source, ""], :idle, 1)))
}

fn program_of(owner: Str, source: Source = "always wait") -> Private<Submission> {
  Private(owner, Submission { source })
}

test "students enroll themselves, and only the teacher removes them" {
  expect is_allowed("cy", state => enroll(edit state, "cy"))
  expect not is_allowed("bo", state => enroll(edit state, "cy"))
  expect is_allowed("teacher", state => remove(edit state, "ann"))
  expect not is_allowed("bo", state => remove(edit state, "ann"))
}

test "a class has at most 100 students" {
  is_full = each(false, true)
  var before = State {}, tx = saved_state.fake_tx("last", Moment.epoch())
  for number in 0..if is_full { 100 } else { 99 } { enroll(edit before, "student {number}") }

  var after = copy before
  enroll(edit after, "last")
  saved_state.run_rules(before, after, edit tx)
  expect (tx.broken_rule is not none) == is_full
}

test "only its student changes a program, until they're removed" {
  expect is_allowed("bo", state => state.programs.put("bo", program_of("bo")))
  expect is_allowed("ann", state => state.programs.remove("ann"))
  expect not is_allowed("bo", state => state.programs.put("bo", program_of("ann")))

  other = each("bo", "teacher", "")
  expect not is_allowed(other, state => state.programs.put("ann", program_of("ann", "")))
  expect not is_allowed(other, state => state.programs.remove("ann"))
}

test "only someone in the class has a program" {
  expect not is_allowed("teacher", state => state.students.remove("ann"))
  expect not is_allowed("cy", state => state.programs.put("cy", program_of("cy")))
}

const unplayed = Match { students: ["ann", "bo"], seed: 1, progress: :due(Moment.epoch()) }

const played = Match {
  ..unplayed,
  progress: :played([Showing { usage: [] }, Showing { usage: [] }]),
}

// Enters Ann in a night, and gives her this match or the bye, or both or neither.
fn draw(edit state: State, night: Int, row: Match?, bye: Text? = none) {
  state.nights.put(night, Night { started_at: Moment.epoch(), bye })
  state.entries.put((night, "ann"), program_of("ann"))
  if row is some(paired) { state.matches.put((night, 0), paired) }
}

test "each program is entered, and gets one match or the bye" {
  expect is_allowed_between_nights(state => draw(edit state, 3, unplayed))
  expect is_allowed_between_nights(state => draw(edit state, 3, none, bye: "ann"))
  expect not is_allowed_between_nights(state => draw(edit state, 3, none))
  expect not is_allowed_between_nights(state => draw(edit state, 3, unplayed, bye: "ann"))
  expect not is_allowed_between_nights(state => {
    draw(edit state, 3, unplayed)
    state.entries.put((3, "ann"), program_of("ann", "always pick"))
  })
}

test "a night waits for every earlier match's score" {
  expect is_allowed_between_nights(state => draw(edit state, 3, unplayed))
  expect not is_allowed(each("", "teacher"), state => draw(edit state, 3, unplayed))
}

test "a night is drawn once, and a match is scored once" {
  expect is_allowed("", state => state.matches.put((2, 0), played))
  expect not is_allowed("", state => state.matches.put((2, 0), Match { ..played, seed: 2 }))
  expect not is_allowed("", state => state.matches.put((1, 0), unplayed))
  expect not is_allowed_between_nights(state => draw(edit state, 3, played))
  expect not is_allowed("", state => state.matches.remove((2, 0)))
  expect not is_allowed("", state => state.entries.put((1, "ann"), program_of("ann", "")))
  expect not is_allowed("", state => state.nights.put(1, Night {
    started_at: Moment.epoch(),
    bye: "bo",
  }))

  expect not is_allowed("", state => state.matches.put((2, 1), Match {
    ..unplayed,
    students: ["cy", "di"],
  }))
}

test "only its student adds a practice, and it stays as it is until they have 20 newer ones" {
  expect is_allowed("bo", state => practise(edit state, "bo", 2))
  expect not is_allowed(each("ann", "teacher", ""), state => practise(edit state, "bo", 2))
  expect not is_allowed("bo", state => practise(edit state, "bo", 1, "always pick"))
  expect not is_allowed("bo", state => {
    state.practices.put(("bo", 2), Private("ann", Practice(["", ""], :idle, 1)))
  })

  for newest in [1, 20, 21] {
    expect (newest == 21) == is_allowed("bo", state => {
      for number in 2..=newest { practise(edit state, "bo", number) }
      state.practices.remove(("bo", 1))
    })
  }
}

test "only someone in the class has practices" {
  expect not is_allowed("cy", state => practise(edit state, "cy", 1))
  expect not is_allowed("teacher", state => remove(edit state, "bo"))
  expect is_allowed("teacher", state => {
    remove(edit state, "bo")
    state.practices.remove(("bo", 1))
  })
}

test "practising changes nothing else" {
  (touched, practises) = (each(0..5), each(false, true))
  before = if touched == 3 { unplayed } else { played }
  expect practises != is_allowed_after(before, "bo", state => {
    if practises { practise(edit state, "bo", 2) }
    match touched {
      0 => state.students.put("bo", Student { name: "Bo" })
      1 => state.programs.put("bo", program_of("bo"))
      2 => draw(edit state, 3, none, bye: "ann")
      3 => state.matches.put((2, 0), played)
      else => state.entries.put((2, "bo"), program_of("bo"))
    }
  })
}

// Nobody else may change the showcase at all, so this enrolls the teacher.
test "practising doesn't change the showcase" {
  practises = each(false, true)
  var class = class_with(played)
  enroll(edit class, "teacher")
  expect practises != is_allowed_in(class, "teacher", state => {
    if practises { practise(edit state, "teacher", 1) }
    state.showcase = Showcase("ann", "bo")
  })
}

fn class_awaiting(showcase: Showcase, second_match: Match = played) -> State {
  var class = class_with(second_match)
  enroll(edit class, "cy")
  class.showcase = showcase
  class
}

test "a showcase ends when its match is drawn, and not on any other night" {
  (rival, user_id, is_ended) = (each("bo", "cy"), each("", "teacher"), each(false, true))
  class = class_awaiting(each(Showcase("ann", rival), Showcase(rival, "ann")))
  expect (is_ended == (rival == "bo")) == is_allowed_in(class, user_id, state => {
    draw(edit state, 3, unplayed)
    if is_ended { state.showcase = none }
  })
}

test "scoring an earlier match between the two leaves their showcase waiting" {
  is_ended = each(false, true)
  expect is_ended != is_allowed_in(class_awaiting(Showcase("ann", "bo"), unplayed), "", state => {
    state.matches.put((2, 0), played)
    if is_ended { state.showcase = none }
  })
}

test "only the teacher picks, replaces or cancels a showcase" {
  (class, user_id) = (class_awaiting(Showcase("ann", "cy")), each("teacher", "ann", ""))
  may = user_id == "teacher"
  expect may == is_allowed(user_id, state => state.showcase = Showcase("ann", "bo"))
  expect may == is_allowed_in(class, user_id, state => state.showcase = Showcase("ann", "bo"))
  expect may == is_allowed_in(class, user_id, state => state.showcase = none)
}

test "a showcase's students are in the class" {
  showcase = each(Showcase("ann", "cy"), Showcase("cy", "ann"))
  expect not is_allowed("teacher", state => state.showcase = showcase)
  expect not is_allowed_in(class_awaiting(showcase), "teacher", state => remove(edit state, "cy"))
  expect is_allowed_in(class_awaiting(showcase), "teacher", state => {
    remove(edit state, "cy")
    state.showcase = none
  })
}

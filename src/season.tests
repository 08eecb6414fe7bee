// Plays whole seasons on the server, and checks each night against a plain list of what has
// happened, which is kept from the teacher's reports alone.
import random
import server/scenarios { TestClient, day, kill, start, wait }
import ./classroom {
  enroll, enter, id_of, log_in, play_night, remove, reports_of, submit, with_server, withdraw,
}
import ./samples { gatherer, idler, wanderer }
import ./tutte

data Pupil {
  id: Text,
  name: Text,
  client: TestClient,
  has_program: Bool = true,
  points: Int = 0,
  results: List<Text> = [],    // one for each night that they were entered in
  opponents: List<Text> = [],  // by id, since a name can be taken again
}

fn Pupil.is_stranger_to(self, other: Pupil) -> Bool { not @opponents.has(other.id) }

fn Pupil.matches_since_bye(self) -> Int { @results.reversed().find("bye") else @results.size }

// Every count of nights up to a season's 18 divides this, so that nothing is rounded.
const parts_of_a_point = 12_252_240

fn Pupil.points_a_night(self) -> Int {
  if @results.is_empty() { 0 } else { @points * parts_of_a_point / @results.size }
}

fn fewest_rematches(pupils: [Pupil]) -> Int {
  pupils.size / 2
    - tutte.most_pairs(pupils.size, (one, other) => pupils[one].is_stranger_to(pupils[other]))
}

fn others(pupils: [Pupil], pupil: Pupil) -> List<Pupil> {
  pupils.filter(each => each.id != pupil.id)
}

fn expect_fair_bye(entered: [Pupil], resting: Pupil) {
  fewest = fewest_rematches(entered)
  could_rest = entered.filter(pupil => fewest_rematches(others(entered, pupil)) == fewest)
  expect could_rest.all(pupil => turn_for_bye(resting) <= turn_for_bye(pupil))

  // Whatever the order, nobody sits out twice running so that someone else can play twice running.
  if resting.results.last() == "bye" {
    expect could_rest.all(pupil => pupil.results.is_empty() or pupil.results.last() == "bye")
  }
}

fn turn_for_bye(pupil: Pupil) -> (Bool, Int, Int) {
  (pupil.opponents.is_empty(), -pupil.matches_since_bye(), pupil.points_a_night())
}

// Whether a leader has the best opponent that lets the rest be paired with no rematch.
fn is_best_for_leader(waiting: [Pupil], leader: Pupil, opponent: Pupil) -> Bool {
  rivals = others(waiting, leader)
  rivals.all(rival => rival.points_a_night() <= leader.points_a_night())
    and not rivals.any(rival => {
      rival.points_a_night() > opponent.points_a_night()
        and leader.is_stranger_to(rival)
        and fewest_rematches(others(rivals, rival)) == 0
    })
}

// `seats` has each pair both ways round.
fn expect_fair_pairs(entered: [Pupil], take seats: List<(Pupil, Pupil)>) {
  rematches = seats.count(((one, other)) => not one.is_stranger_to(other)) / 2
  expect rematches == fewest_rematches(entered) and seats.size / 2 == entered.size / 2

  while rematches == 0 and not seats.is_empty() {
    waiting = seats.map(seat => seat.0)
    best = seats.filter(((one, other)) => is_best_for_leader(waiting, one, other))
    expect not best.is_empty()
    seats.retain(((one, other)) => one.id != best[0].0.id and other.id != best[0].0.id)
  }
}

// Checks a night's reports, and adds them to the class's records.
fn review(edit class: List<Pupil>, reports: [scenarios.Reply]) {
  entered = class.filter(pupil => pupil.has_program).sorted_by(pupil => pupil.name[..])
  expect reports.size == entered.size

  var seats = List<(Pupil, Pupil)>()
  for row, entrant in entered {
    expect reports[row].text_at("id") == entrant.id
    edit pupil = class.first_where(each => each.id == entrant.id) else panic("they're in the class")
    result = reports[row].text_at("result")
    pupil.results.push(result)
    if result == "bye" {
      expect_fair_bye(entered, entrant)
      pupil.points += 1
      continue
    }

    name = reports[row].text_at("opponent")
    opponent = entered.first_where(each => each.name == name) else panic("they weren't entered")
    seats.push((entrant, opponent))
    pupil.opponents.push(opponent.id)
    pupil.points += ["lost", "drew", "won"].find(result) else panic("the match wasn't played")
  }

  expect_fair_pairs(entered, seats)
}

// Someone joins, sits out, comes back or is removed.
fn change_class(edit class: List<Pupil>, teacher: TestClient, edit rng: random.Rng, names: Size) {
  (name, source) = ("student{rng.below(names)}", [gatherer, wanderer, idler][rng.below(3)])
  at = class.find_where(pupil => pupil.name == name) else {
    client = enter(name, source)
    return class.push(Pupil { id: id_of(teacher, name), name, client })
  }

  if rng.chance(0.1) {
    remove(teacher, class.remove(at).name)
  } else if class[at].has_program and rng.chance(0.3) {
    withdraw(class[at].client)
    class[at].has_program = false
  } else {
    submit(class[at].client, source)
    class[at].has_program = true
  }
}

test "a season is paired fairly as students join late, sit out and are removed" with scenarios {
  set_time_limit(5m)
  (names, seed) = (each(4, 7, 14), each(1..=3))
  with_server(() => {
    teacher = log_in("teacher")
    var rng = random.new(seed), class = List<Pupil>(), night = 0
    for _ in 0..names { change_class(edit class, teacher, edit rng, names) }

    for evening in 0..18 {
      for _ in 0..2 { change_class(edit class, teacher, edit rng, names) }
      if evening % 4 == 3 {
        kill()
        start([])
      }

      is_played = class.count(pupil => pupil.has_program) >= 2
      if evening % 6 == 5 { wait(day) } else if is_played { play_night(teacher) }
      if is_played {
        night += 1
        review(edit class, reports_of(teacher, night))
      }

      expect teacher.get("/nights").int_at("nights.size") == night
      standings = teacher.get("/standings")
      for row, pupil in class.sorted_by(each => (-each.points, each.name[..])) {
        expect standings.text_at("standings.{row}.name") == pupil.name
        expect standings.int_at("standings.{row}.points") == pupil.points
      }
    }
  })
}

test "a newcomer is spared the bye, though they're last and it would cause no rematch"
    with scenarios {
  with_server(() => {
    teacher = log_in("teacher")
    for name in ["ann", "bo", "cy", "di"] { _ = enter(name, idler) }
    play_night(teacher)

    eve = enter("eve", idler)
    play_night(teacher)
    expect eve.get("/results/2").text_at("result") == "drew"
  })
}

// Plays that many nights with an odd number of entrants, and returns who had each bye.
fn next_byes(teacher: TestClient, count: Size) -> List<Text> {
  List.filled_by(count, _ => {
    play_night(teacher)
    reports = reports_of(teacher, teacher.get("/nights").int_at("nights.0.night"))
    bye = reports.first_where(row => row.text_at("result") == "bye") else panic("no bye")
    bye.text_at("name")
  })
}

test "a late joiner has the bye no more often than the others" with scenarios {
  set_time_limit(2m)
  is_restarted = each(false, true)
  with_server(() => {
    teacher = log_in("teacher")
    (_, _, cy) = (enter("ann", idler), enter("bo", idler), enter("cy", idler))
    var byes = next_byes(teacher, 15)
    withdraw(cy)
    _ = enter("di", idler)
    byes += next_byes(teacher, 4)
    if is_restarted {
      kill()
      start([])
    }

    byes += next_byes(teacher, 8)
    nights = List.filled_by(27, at => at + 1)
    expect nights.filter(night => byes[night - 1] == "di") == [18, 21, 24, 27]
  })
}

test "nights sat out neither bring a student's bye nearer nor put it off" with scenarios {
  with_server(() => {
    teacher = log_in("teacher")
    for name in ["ann", "bo", "cy"] { _ = enter(name, idler) }
    [x, y, z] = next_byes(teacher, 3) else panic("three nights have three byes")

    absentee = log_in(x)
    withdraw(absentee)
    for _ in 0..3 { play_night(teacher) }
    submit(absentee, idler)
    expect next_byes(teacher, 3) == [y, z, x]
  })
}

// Plays nights in which only these two have programs. The second's is the idler.
fn arrange(teacher: TestClient, first: TestClient, source: Str, second: TestClient, nights: Size) {
  submit(first, source)
  submit(second, idler)
  for _ in 0..nights { play_night(teacher) }
  for student in [first, second] { withdraw(student) }
}

test "whoever has played most is passed over if their bye would make a rematch" with scenarios {
  with_server(() => {
    teacher = log_in("teacher")
    (ann, bo, cy, zed) = (enroll("ann"), enroll("bo"), enroll("cy"), enroll("zed"))
    arrange(teacher, ann, idler, zed, nights: 3)
    arrange(teacher, bo, gatherer, cy, nights: 1)

    for student in [ann, bo, cy] { submit(student, idler) }
    expect next_byes(teacher, 1) == ["cy"]
    expect ann.get("/results/5").text_at("opponent") == "bo"
  })
}

test "students are paired by points a night, though the standings go by points in all"
    with scenarios {
  set_time_limit(2m)
  with_server(() => {
    (teacher, zed) = (log_in("teacher"), enroll("zed"))
    records = [("ann", 4, 0), ("bo", 3, 3), ("cy", 2, 4), ("di", 1, 0)]
    students = records.map(((name, wins, losses)) => {
      student = enroll(name)
      arrange(teacher, student, gatherer, zed, wins)
      arrange(teacher, zed, gatherer, student, losses)
      student
    })

    standings = teacher.get("/standings")
    for row, (name, points) in [("zed", 14), ("ann", 8), ("bo", 6), ("cy", 4), ("di", 2)] {
      expect standings.text_at("standings.{row}.name") == name
      expect standings.int_at("standings.{row}.points") == points
    }

    for student in students { submit(student, idler) }
    play_night(teacher)
    opponents = students.map(student => student.get("/results/18").text_at("opponent"))
    expect opponents == ["di", "cy", "bo", "ann"]
  })
}

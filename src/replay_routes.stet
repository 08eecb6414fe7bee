// The routes for replays. Each handler only says who is asking for which game, and `find` checks
// access for them all.
import server/http { Request, SignedIn, Staff }
import server/verbs { Verbs }
import ./access
import ./contest { GameNumber }
import ./practice { MatchNumber }
import ./replays { Explanation, Recording, Replay, RobotNumber, TurnNumber }
import ./state { database, State }

// `:place` is a match's number, and `:number` is a game's. Clients see those names, in the 404 for
// a value that doesn't fit, so renaming them would change the API.
pub fn add_routes(edit router: http.Router<Text>) {
  router.read("GET /results/:night/games/:number", own_night_replay)
  router.read("GET /results/:night/games/:number/turns/:turn/robots/:robot", own_night_decision)
  router.read("GET /students/:student/results/:night/games/:number", student_night_replay)
  router.read(
    "GET /students/:student/results/:night/games/:number/turns/:turn/robots/:robot",
    student_night_decision,
  )

  router.read("GET /practice/:practice/matches/:place/games/:number", own_practice_replay)
  router.read(
    "GET /practice/:practice/matches/:place/games/:number/turns/:turn/robots/:robot",
    own_practice_decision,
  )
  router.read(
    "GET /students/:student/practice/:practice/matches/:place/games/:number",
    student_practice_replay,
  )
  router.read(
    "GET /students/:student/practice/:practice/matches/:place/games/:number/turns/:turn/robots/:robot",
    student_practice_decision,
  )
}

// A student asks for their own game, and the teacher for that of the student with this id.
type Asker = student(SignedIn<Text>) | teacher(Staff<Text>, Text)

type WhichGame = night(Int, GameNumber) | practice(Int, MatchNumber, GameNumber)

fn find(state: State, asker: Asker, which: WhichGame) -> Recording {
  viewer = match asker {
    :student(caller) => access.as_student(state, caller)
    :teacher(teacher, student) => access.as_teacher(state, teacher, student)
  }

  match which {
    :night(night, game) => replays.of_night(state, viewer, night, game)
    :practice(practice, match_number, game) =>
      replays.of_practice(viewer.practice(state, practice), match_number, game)
  }
}

fn replay(request: Request, asker: Asker, which: WhichGame) -> Replay {
  database.read(request, state => find(state, asker, which).replay())
}

fn decision(
  request: Request,
  asker: Asker,
  which: WhichGame,
  turn: TurnNumber,
  robot: RobotNumber,
) -> Explanation {
  database.read(request, state => find(state, asker, which).explanation(turn, robot))
}

// A handler takes just what its path has, and can't be generic, so each route needs its own.
fn own_night_replay(
  caller: SignedIn<Text>,
  request: Request,
  night: Int,
  number: GameNumber,
) -> Replay {
  replay(request, :student(caller), :night(night, number))
}

fn own_night_decision(
  caller: SignedIn<Text>,
  request: Request,
  night: Int,
  number: GameNumber,
  turn: TurnNumber,
  robot: RobotNumber,
) -> Explanation {
  decision(request, :student(caller), :night(night, number), turn, robot)
}

fn student_night_replay(
  teacher: Staff<Text>,
  request: Request,
  student: Str,
  night: Int,
  number: GameNumber,
) -> Replay {
  replay(request, :teacher(teacher, student), :night(night, number))
}

fn student_night_decision(
  teacher: Staff<Text>,
  request: Request,
  student: Str,
  night: Int,
  number: GameNumber,
  turn: TurnNumber,
  robot: RobotNumber,
) -> Explanation {
  decision(request, :teacher(teacher, student), :night(night, number), turn, robot)
}

fn own_practice_replay(
  caller: SignedIn<Text>,
  request: Request,
  practice: Int,
  place: MatchNumber,
  number: GameNumber,
) -> Replay {
  replay(request, :student(caller), :practice(practice, place, number))
}

fn own_practice_decision(
  caller: SignedIn<Text>,
  request: Request,
  practice: Int,
  place: MatchNumber,
  number: GameNumber,
  turn: TurnNumber,
  robot: RobotNumber,
) -> Explanation {
  decision(request, :student(caller), :practice(practice, place, number), turn, robot)
}

fn student_practice_replay(
  teacher: Staff<Text>,
  request: Request,
  student: Str,
  practice: Int,
  place: MatchNumber,
  number: GameNumber,
) -> Replay {
  replay(request, :teacher(teacher, student), :practice(practice, place, number))
}

fn student_practice_decision(
  teacher: Staff<Text>,
  request: Request,
  student: Str,
  practice: Int,
  place: MatchNumber,
  number: GameNumber,
  turn: TurnNumber,
  robot: RobotNumber,
) -> Explanation {
  decision(request, :teacher(teacher, student), :practice(practice, place, number), turn, robot)
}

// The routes for replays. Each handler only says who is asking for which game, and `find` checks
// access for them all.
import server/http { Request, SignedIn, Staff }
import server/verbs { Verbs }
import ./access
import ./contest { GameNumber }
import ./practice { MatchNumber }
import ./replays { Explanation, Recording, Replay, RobotNumber, TurnNumber }
import ./state { database, State }

pub fn add_routes(edit router: http.Router<Text>) {
  router.read("GET /results/:night/games/:game", own_night_replay)
  router.read("GET /results/:night/games/:game/turns/:turn/robots/:robot", own_night_decision)
  router.read("GET /students/:student/results/:night/games/:game", student_night_replay)
  router.read(
    "GET /students/:student/results/:night/games/:game/turns/:turn/robots/:robot",
    student_night_decision,
  )

  router.read("GET /practice/:practice/matches/:match_number/games/:game", own_practice_replay)
  router.read(
    "GET /practice/:practice/matches/:match_number/games/:game/turns/:turn/robots/:robot",
    own_practice_decision,
  )
  router.read(
    "GET /students/:student/practice/:practice/matches/:match_number/games/:game",
    student_practice_replay,
  )
  router.read(
    "GET /students/:student/practice/:practice/matches/:match_number/games/:game/turns/:turn/robots/:robot",
    student_practice_decision,
  )
}

// A student asks for their own game, and the teacher for that of the student with this id.
type Asker = student(SignedIn<Text>) | teacher(Staff<Text>, Text)

type WhichGame = night(Int, GameNumber) | practice(Int, MatchNumber, GameNumber)

fn find(state: State, asker: Asker, which: WhichGame) -> Recording {
  viewer = match asker {
    :student(caller) => access.as_student(state, caller)
    :teacher(teacher, student) => access.as_teacher(state, teacher, student)
  }

  match which {
    :night(night, game) => replays.of_night(state, viewer, night, game)
    :practice(practice, match_number, game) =>
      replays.of_practice(viewer.practice(state, practice), match_number, game)
  }
}

fn replay(request: Request, asker: Asker, which: WhichGame) -> Replay {
  database.read(request, state => find(state, asker, which).replay())
}

fn decision(
  request: Request,
  asker: Asker,
  which: WhichGame,
  turn: TurnNumber,
  robot: RobotNumber,
) -> Explanation {
  database.read(request, state => find(state, asker, which).explanation(turn, robot))
}

// A handler takes just what its path has, and can't be generic, so each route needs its own.
fn own_night_replay(
  caller: SignedIn<Text>,
  request: Request,
  night: Int,
  game: GameNumber,
) -> Replay {
  replay(request, :student(caller), :night(night, game))
}

fn own_night_decision(
  caller: SignedIn<Text>,
  request: Request,
  night: Int,
  game: GameNumber,
  turn: TurnNumber,
  robot: RobotNumber,
) -> Explanation {
  decision(request, :student(caller), :night(night, game), turn, robot)
}

fn student_night_replay(
  teacher: Staff<Text>,
  request: Request,
  student: Str,
  night: Int,
  game: GameNumber,
) -> Replay {
  replay(request, :teacher(teacher, student), :night(night, game))
}

fn student_night_decision(
  teacher: Staff<Text>,
  request: Request,
  student: Str,
  night: Int,
  game: GameNumber,
  turn: TurnNumber,
  robot: RobotNumber,
) -> Explanation {
  decision(request, :teacher(teacher, student), :night(night, game), turn, robot)
}

fn own_practice_replay(
  caller: SignedIn<Text>,
  request: Request,
  practice: Int,
  match_number: MatchNumber,
  game: GameNumber,
) -> Replay {
  replay(request, :student(caller), :practice(practice, match_number, game))
}

fn own_practice_decision(
  caller: SignedIn<Text>,
  request: Request,
  practice: Int,
  match_number: MatchNumber,
  game: GameNumber,
  turn: TurnNumber,
  robot: RobotNumber,
) -> Explanation {
  decision(request, :student(caller), :practice(practice, match_number, game), turn, robot)
}

fn student_practice_replay(
  teacher: Staff<Text>,
  request: Request,
  student: Str,
  practice: Int,
  match_number: MatchNumber,
  game: GameNumber,
) -> Replay {
  replay(request, :teacher(teacher, student), :practice(practice, match_number, game))
}

fn student_practice_decision(
  teacher: Staff<Text>,
  request: Request,
  student: Str,
  practice: Int,
  match_number: MatchNumber,
  game: GameNumber,
  turn: TurnNumber,
  robot: RobotNumber,
) -> Explanation {
  decision(
    request,
    :teacher(teacher, student),
    :practice(practice, match_number, game),
    turn,
    robot,
  )
}

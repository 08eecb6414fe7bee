// Each student's record, and the class's table.
import json { Json }
import server/http { Request, SignedIn }
import server/verbs { Verbs }
import ./contest { MatchResult }
import ./state { database, State }

pub fn add_routes(edit router: http.Router<Text>) { router.read("GET /standings", show) }

pub data Record { won: Int, drew: Int, lost: Int, byes: Int }

pub fn record_of(state: State, student: Str) -> Record {
  Record {
    won: count_results(state, student, :won),
    drew: count_results(state, student, :drew),
    lost: count_results(state, student, :lost),
    byes: state.nights.count_by(it => it.bye, student),
  }
}

fn count_results(state: State, student: Str, result: MatchResult) -> Int {
  state.matches.count_by(it => it.results, (student, result.name))
}

// A bye is worth a draw.
pub fn Record.points(self) -> Int { 2 * @won + @drew + @byes }

pub fn Record.matches(self) -> Int { @won + @drew + @lost }

data Standing is Json { name: Text, points: Int, won: Int, drew: Int, lost: Int, byes: Int }
data Standings is Json { standings: List<Standing> }

fn show(_: SignedIn<Text>, request: Request) -> Standings {
  database.read(request, state => {
    rows = state.students.all().to_list().map(((id, student)) => {
      record = record_of(state, id)
      Record { won, drew, lost, byes } = record
      Standing { name: student.name, points: record.points(), won, drew, lost, byes }
    })

    Standings { standings: rows.sorted_by(row => (-row.points, row.name[..])) }
  })
}

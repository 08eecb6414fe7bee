// A nightly tournament for a class's berry-gathering robots. NOTES.md lists the rules that must
// always hold, and README.md says what checks each of them.

import cores
import settings
import system
import tzdata
import zone { Zone }
import server/auth
import server/config
import server/http
import server/members
import server/private_rows
import server/saved_state
import ./access
import ./accounts { ClassCode }
import ./nights
import ./practice_routes
import ./programs
import ./replay_routes
import ./results
import ./showcases
import ./standings
import ./state { database, teacher_role }
import ./teacher

// A stored program can only be opened through these, which say for whom.
claim never uses private_rows.read_as except [
  access.as_student,
  access.as_teacher,
  access.contest_for,
]

fn add_routes(edit router: http.Router<Text>, local: Zone) {
  accounts.add_routes(edit router)
  programs.add_routes(edit router)
  nights.add_routes(edit router, local)
  showcases.add_routes(edit router)
  standings.add_routes(edit router)
  results.add_routes(edit router)
  practice_routes.add_routes(edit router)
  replay_routes.add_routes(edit router)
  router.health("/healthz", () => true)
}

fn sign_in(request: http.SignInRequest) -> auth.SignIn<Text> {
  members.identify_caller(request, database.members())
}

pub fn main() {
  system.private_file_modes()  // so that this machine's other users can't read what it saves
  host = settings.host("HOST") else "127.0.0.1"
  port = settings.port("PORT") else 8080
  local = settings.parsed("TIME_ZONE", name => tzdata.load(name), "a zone such as Europe/Berlin")
    else Zone.new_utc()
  class_code = ClassCode { hash: config.secret_hash("CLASS_CODE") }
  http_config = http.Config {
    max_body: 65_536,
    staff_role: teacher_role,
    logged_params: ["student"],
  }

  // Check the settings first, since opening the data may upgrade it, and that can't be undone.
  http_config.validate(host)
  with saved_state.Store = database.open(), settings.Given = settings.give(class_code) {
    teacher.set_up()
    cores.each(config.core_count(port), _ => {
      http.serve(
        host,
        port,
        http_config,
        sign_in,
        http.coded_errors,
        router => add_routes(edit router, local),
        store: database.upkeep(),
      )
    })
  }
}

// Starts the server on data that only an earlier release would have saved.
import settings
import zone { Zone }
import server/config
import server/http { Request, Response, SignedIn }
import server/members
import server/private_rows { Private }
import server/saved_state
import server/scenarios { start }
import server/verbs { Verbs }
import ./accounts { ClassCode }
import ./classroom { enter, log_in, play_night, practise, usual_settings }
import ./main
import ./nights
import ./replay_routes
import ./results
import ./samples { gatherer }
import ./state { database, Submission, teacher_role }

fn save_any_program(caller: SignedIn<Text>, request: Request, body: http.Body) -> Response {
  database.write(request, caller, (state, tx) => {
    submission = Submission { source: body.bytes.utf8_lossy() }
    state.programs.put(tx.user_id, Private(tx.user_id, submission))
    http.text(200, "saved")
  })
}

// As much of the earlier release as these scenes need.
fn earlier_main() {
  class_code = ClassCode { hash: config.secret_hash("CLASS_CODE") }
  with saved_state.Store = database.open(), settings.Given = settings.give(class_code) {
    members.add_admin_from_env("TEACHER_NAME", "TEACHER_PASSWORD", database, teacher_role)
    http.serve(
      "127.0.0.1",
      scenarios.port,
      http.Config { staff_role: teacher_role },
      request => members.identify_caller(request, database.members()),
      http.coded_errors,
      router => {
        router.write("PUT /program", save_any_program)
        accounts.add_routes(edit router)
        nights.add_routes(edit router, Zone.new_utc())
        results.add_routes(edit router)
        replay_routes.add_routes(edit router)
      },
      store: database.upkeep(),
    )
  }
}

fn either_main() -> u8 {
  if Env.get("RELEASE") == "this" { return main.main() }
  earlier_main() catch _ { return 1 }
  0
}

fn with_earlier_release(scene: fn()) { scenarios.run(either_main, settings: usual_settings, scene) }

test "an empty program that's already saved still shows, plays and replays" with scenarios {
  with_earlier_release(() => {
    (ann, _) = (enter("ann", ""), enter("bo", gatherer))
    play_night(log_in("teacher"))
    paths = ["/results/1", "/results/1/games/1", "/results/1/games/2"]
    before = paths.map(path => (200, ann.get(path).body))

    start(["RELEASE=this"])
    expect ann.get("/program").int_at("rule_count") == 0
    expect paths.map(path => ann.get(path)).map(reply => (reply.status(), copy reply.body))
      == before
    expect practise(ann, gatherer, "opponent=saved").int_at("won") == 10

    play_night(log_in("teacher"))
    for night in 1..=2 {
      result = ann.get("/results/{night}")
      expect result.text_at("opponent") == "bo" and result.text_at("result") == "lost"
    }
  })
}

test "of the teachers that earlier starts added, only the one who's named is left" with scenarios {
  (named, other) = each(("teacher", "tutor"), ("tutor", "teacher"))
  with_earlier_release(() => {
    start(["TEACHER_NAME=tutor", "TEACHER_PASSWORD=tutor password"])
    (ann, leaked) = (enter("ann", gatherer), log_in(other))

    start(["RELEASE=this", "TEACHER_NAME={named}", "TEACHER_PASSWORD={named} password"])
    expect leaked.get("/students").status() == 401
    expect classroom.ask_to_log_in(other, "{other} password").status() == 401
    expect log_in(named).get("/students").int_at("students.size") == 1
    expect ann.get("/program").text_at("source") == gatherer
  })
}

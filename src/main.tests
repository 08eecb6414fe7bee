// These tests find every route by themselves, including any that's added later.
import server/access_test { Customer }
import server/request_search
import server/scenarios
import ./classroom { enter, log_in, play_night, with_server }

fn set_up_student(name: Str) -> Customer {
  (student, spare, teacher) = (enter(name, "always {name}"), log_in(name), log_in("teacher"))
  _ = enter("{name}-rival", "")
  play_night(teacher)
  Customer {
    people: [student],
    staff: [teacher],
    staff_only: ["/students/*", "/nights/*"],
    leavers: [(spare, spare.new_request("POST", "/logout", ""))],
  }
}

test "each route keeps students apart" with scenarios {
  set_time_limit(5m)
  access_test.run(with_server, set_up_student, [:shared_reply("GET /standings")])
}

test "no sequence of requests breaks a rule" (seed: request_search.Seed) with scenarios {
  request_search.run(with_server, seed, set_up_student)
}

// These tests find every route by themselves, including any that's added later.
import server/access_test { Customer }
import server/request_search
import server/scenarios
import ./classroom { enroll, enter, log_in, play_night, with_server }

// The access test knows a leak by `secret`. Classmates are meant to see each other's names, so
// those who play have it only in their programs.
fn set_up_student(secret: Str) -> Customer {
  _ = enroll(secret)  // This one never plays, and gives the test a sign-up that it can vary.
  name = "student-{secret.first_bytes(2)}"
  (student, spare, teacher) = (enter(name, "always {secret}"), log_in(name), log_in("teacher"))
  _ = enter("{name}-rival", "always {secret}")
  play_night(teacher)
  Customer {
    people: [student],
    staff: [teacher],
    staff_only: ["/students/*", "/nights/*"],
    leavers: [(spare, spare.new_request("POST", "/logout", ""))],
  }
}

test "each route keeps students apart" with scenarios {
  set_time_limit(5m)

  // The class shares its standings, and its count of nights.
  access_test.run(with_server, set_up_student, [
    :shared_reply("GET /standings"),
    :shared_reply("GET /results"),
  ])
}

test "no sequence of requests breaks a rule" (seed: request_search.Seed) with scenarios {
  request_search.run(with_server, seed, set_up_student)
}

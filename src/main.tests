// These tests find every route by themselves, including any that's added later.
import server/access_test { Customer }
import server/request_search
import server/scenarios
import ./classroom { enroll, log_in, with_server }

fn set_up_student(name: Str) -> Customer {
  (student, spare) = (enroll(name), log_in(name))
  _ = student.put("/program", "always {name}", :text)
  Customer {
    people: [student],
    staff: [log_in("teacher")],
    staff_only: ["/students/*"],
    leavers: [(spare, spare.new_request("POST", "/logout", ""))],
  }
}

test "each route keeps students apart" with scenarios {
  set_time_limit(5m)
  access_test.run(with_server, set_up_student)
}

test "no sequence of requests breaks a rule" (seed: request_search.Seed) with scenarios {
  request_search.run(with_server, seed, set_up_student)
}

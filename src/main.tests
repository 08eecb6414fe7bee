// These tests find every route by themselves, including any that's added later.
import clock
import server/access_test { Customer }
import server/request_search
import server/scenarios
import ./classroom { enroll, enter, log_in, pick_showcase, play_night, practise, with_server }

// The access test knows a leak by `secret`. Classmates are meant to see each other's names, so
// those who play have it only in their programs.
fn set_up_student(secret: Str) -> Customer {
  _ = enroll(secret)  // This one never plays, and gives the test a sign-up that it can vary.
  name = "student-{secret.first_bytes(2)}"
  (student, spare, teacher) = (enter(name, "always {secret}"), log_in(name), log_in("teacher"))
  _ = enter("{name}-rival", "always {secret}")
  play_night(teacher)
  expect practise(student, "always {secret}", "opponent=saved&matches=1").status() == 201

  // The test reuses the ids that the teacher sends, even to remove them, so `student` isn't picked.
  pick_showcase(teacher, secret, "{name}-rival")
  Customer {
    people: [student],
    staff: [teacher],
    staff_only: ["/students/*", "/nights/*", "/showcase"],
    leavers: [(spare, spare.new_request("POST", "/logout", ""))],
  }
}

test "each route keeps students apart" with scenarios {
  set_time_limit(5m)

  // The class shares its standings, and its count of nights.
  access_test.run(with_server, set_up_student, [
    :shared_reply("GET /standings"),
    :shared_reply("GET /results"),
  ])
}

// These sit out the later nights, so that nothing another student does belongs in their results.
fn set_up_retired_student(secret: Str) -> Customer {
  name = "student-{secret.first_bytes(2)}"
  (student, rival) = (enter(name, "always {secret}"), enter("{name}-rival", "always {secret}"))
  play_night(log_in("teacher"))
  for each in [student, rival] { expect each.delete("/program").status() == 204 }
  Customer { people: [student] }
}

test "a student's list of results has nothing of anyone else's nights" with scenarios {
  set_time_limit(5m)

  // The test above covers the other routes.
  others: List<Text> = [
    "/join", "/login", "/logout", "/program", "/standings", "/students/*", "/nights/*",
    "/results/:night/*", "/practice/*", "/showcase",
  ]
  access_test.run(with_server, set_up_retired_student, others.map(path => :untested(path)))
}

// Ann's robots do the same in both, by other rules, with other numbers and chalk, and by forfeiting
// in place of waiting.
const plain = "if turn < 6 then move east\nalways wait"
const cunning = "# Ann's trick\nif turn < 6 then set a to 42, mark 7, move east\nalways fly"

// All that Bo is sent about a night against this program, on a new server with fixed luck.
// server/two_worlds would do this, but it runs out of memory once a student has a replay.
fn sent_to_bo(rival: Str) -> List<Text> {
  var bodies = List<Text>()
  with Random = clock.FakeRandom.new() {
    with_server(() => {
      _ = enter("ann", rival)
      bo = enter("bo", "if see chalk then wait\nif bumped then move north\nalways move east")
      play_night(log_in("teacher"))

      own_id = bo.get("/results/1").text_at("id")  // This has the time that he joined in it.
      bodies.push(bo.get("/standings").body)
      for path in ["", "/1", "/1/games/1", "/1/games/2", "/1/games/1/turns/12/robots/2"] {
        bodies.push(bo.get("/results{path}").body.replace(own_id, "bo"))
      }
    })
  }

  bodies
}

test "Bo can't tell which of two programs Ann played him with" with scenarios {
  sent = sent_to_bo(plain)
  expect sent == sent_to_bo(cunning) and not sent.any(body => body.contains(`"error"`))
}

test "no sequence of requests breaks a rule" (seed: request_search.Seed) with scenarios {
  set_time_limit(2m)  // It sends many practices, and each plays whole matches.
  request_search.run(with_server, seed, set_up_student)
}

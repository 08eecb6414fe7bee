import server/scenarios { kill, start }
import ./classroom { enroll, enter, id_of, log_in, practise, with_server }
import ./practice { forager }

test "a program is saved with its problems, replaced and withdrawn" with scenarios {
  with_server(() => {
    ann = enroll("ann")
    expect ann.get("/program").status() == 404

    checked = ann.put("/program", "# Mine\nif here is berry then pick\nalways fly", :text)
    expect checked.int_at("rule_count") == 1 and checked.int_at("problems.0.line") == 3
    expect checked.text_at("problems.0.message").ends_with(`but found "fly".`)

    expect ann.put("/program", "always wait", :text).int_at("problems.size") == 0
    kill()
    start([])
    expect ann.get("/program").text_at("source") == "always wait"

    expect ann.delete("/program").status() == 204
    expect ann.get("/program").status() == 404 and ann.delete("/program").status() == 404
  })
}

test "what's too long or isn't text is refused, and the last program stays" with scenarios {
  with_server(() => {
    ann = enroll("ann")
    expect ann.put("/program", "always wait".pad_end(8_000, '#'), :text).status() == 200
    expect ann.put("/program", "always wait\n".repeat(100), :text).status() == 200

    expect ann.put("/program", "#".repeat(8_001), :text).status() == 413
    expect ann.put("/program", "always wait\n".repeat(101), :text).status() == 413
    expect ann.call_with_bytes("PUT", "/program", [0xff]).status() == 400
    expect ann.get("/program").int_at("rule_count") == 100
  })
}

test "the teacher reads programs but has none, and a student reads only their own" with scenarios {
  with_server(() => {
    (teacher, ann, bo) = (log_in("teacher"), enroll("ann"), enroll("bo"))
    _ = ann.put("/program", "always pick", :text)
    id = id_of(teacher, "ann")

    expect teacher.get("/students/{id}/program").text_at("source") == "always pick"
    expect teacher.put("/program", "always pick", :text).status() == 403
    expect bo.get("/students/{id}/program").status() == 403

    expect teacher.delete("/students/{id}").status() == 204
    expect scenarios.stored_rows("programs").is_empty()
  })
}

// What the server is keeping for a day, so that it can answer a repeat of each write.
fn kept_replies() -> List<Size> {
  scenarios.stored_rows("kit_keys_used").map(row => row.value.size)
}

test "submitting over and over doesn't pile up copies of the program" with scenarios {
  with_server(() => {
    ann = enroll("ann")
    for attempt in 0..3 {
      keyed = ann.with_header("idempotency-key", "attempt-{attempt}")
      expect keyed.put("/program", "\u{1}".repeat(8_000), :text).int_at("problems.size") == 1
    }

    expect kept_replies().size == 3 and kept_replies().sum() < 3_000
  })
}

test "a write keeps little whatever was sent, and its repeat changes nothing" (
  line: Text,
  count: u8,
) with scenarios {
  source = "{line.replace("\n", " ").first_bytes(79)}\n".repeat(count % 101)
  with_server(() => {
    ann = enroll("ann")
    submitter = ann.with_header("idempotency-key", "submit")
    withdrawer = ann.with_header("idempotency-key", "withdraw")
    first = submitter.put("/program", source, :text)
    if source.cut('#').0.is_blank() {
      expect is_refused_for_no_rules(first) and kept_replies().is_empty()
      return
    }

    expect first.text_at("source") == source and withdrawer.delete("/program").status() == 204

    _ = ann.put("/program", "always pick", :text)
    expect submitter.put("/program", source, :text).body == first.body
    expect submitter.put("/program", "always drop", :text).text_at("error") == "key_reused"
    expect withdrawer.delete("/program").status() == 204
    expect ann.get("/program").text_at("source") == "always pick"
    expect kept_replies().size == 2 and kept_replies().all(size => size < 1_000)
  })
}

fn is_refused_for_no_rules(reply: scenarios.Reply) -> Bool {
  reply.status() == 400
    and reply.text_at("error") == "no_rules"
    and ["no rules were found", "--data-binary"].all(
      part => reply.text_at("message").contains(part)
    )
}

test "a body with no rules is refused, but one that can't be read is saved" with scenarios {
  slips: List<Text> = [
    "",
    forager.replace("\n", ""),
    forager.replace("\n", "\r"),
    "  \n\u{200b}\n# soon",
  ]
  with_server(() => {
    ann = enter("ann", forager)
    for slip in slips {
      expect is_refused_for_no_rules(ann.put("/program", slip, :text))
      expect is_refused_for_no_rules(practise(ann, slip))
    }

    expect ann.get("/program").text_at("source") == forager
    expect practise(ann, forager).int_at("practice") == 1

    unreadable = ann.put("/program", "always fly", :text)
    expect unreadable.status() == 200 and unreadable.int_at("rule_count") == 0
    expect unreadable.int_at("problems.size") == 1
  })
}

table LineKind | text: Str                | is_rule: Bool {
  empty        | ""                       | false
  spaces       | " \t\u{b}\r"             | false
  invisible    | "\u{feff}\u{a0}\u{200b}" | false
  comment      | "\u{3000}# always pick"  | false
  run_together | "# Mine\ralways pick"    | false
  rule         | "always pick # Mine"     | true
  typo         | "always fly"             | true
}

type FewLines = List<LineKind> where it.size <= 4

test "a body is saved or played just when it has a rule, readable or not" (
  lines: FewLines,
  is_from_windows: Bool,
) with scenarios {
  body = lines.map(line => line.text).join(if is_from_windows { "\r\n" } else { "\n" })
  has_rule = lines.any(line => line.is_rule)
  with_server(() => {
    ann = enter("ann", forager)
    for reply in [ann.put("/program", body, :text), practise(ann, body, "matches=1")] {
      expect is_refused_for_no_rules(reply) != has_rule
    }

    expect ann.get("/program").text_at("source") == if has_rule { body } else { forager }
    expect ann.get("/practice").int_at("practices.size") == if has_rule { 1 } else { 0 }
  })
}

test "a message names an invisible character wherever it's shown" with scenarios {
  message = "Expected set, mark, move, pick, drop, wait or again, but found \"wait\u{200b}\". "
    + "Rules can't use its character U+200B, so type that part again."
  with_server(() => {
    (ann, _, teacher) = (enroll("ann"), enter("bo", forager), log_in("teacher"))
    saved = ann.put("/program", "always wait\u{200b}", :text)
    classroom.play_night(teacher)
    result = ann.get("/results/1")
    for reply in [saved, ann.get("/program"), result, practise(ann, saved.text_at("source"))] {
      expect reply.int_at("problems.size") == 1 and reply.text_at("problems.0.message") == message
    }

    expect teacher.get("/nights/1").text_at("students.0.problems.0.message") == message
    expect ann.get("/results/1/games/1/turns/1/robots/1").text_at("steps.0.verdict")
      == "Can't be read. {message}"
    expect result.int_at("score.forfeited_turns") == 600
  })
}

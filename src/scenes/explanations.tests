// The answers behind a check.
import server/scenarios
import /src/main { with_server }
import ./helpers/client { behind, enter, send, start_interview }
import ./helpers/replies { reason_of }
import ./helpers/requests { confirm, explain, force_finish, status, unconfirm }
import ./helpers/surveys { homes, start_long_week }

with scenarios

test "a check is explained whether it's hard or soft, holds or not, and after the finish" {
  with_server(() => {
    start_long_week()
    for request in [status, force_finish] {
      _ = send(request)
      expect send(explain("long_week", "ann"))
        == `{"type":"explanation","answers":[{"question":"hours","person":"ann","code":90}]}`
      expect behind("too_long", "ann") == "ann.age=41 ann.years=-9"
      expect behind("two_heads", "") == "ann.relation=1"
    }
  })
}

test "an explanation lists each answer once, by question and then by person" {
  (condition, person, answers) = each(
    ("income - age > age", "ann", "ann.age=-7 ann.income=5"),
    ("age > 1 or tenure is own", "ann", "tenure=2 ann.age=-7"),
    ("count(member.tenure is own and tenure is own) > 0", "", "tenure=2"),
    ("count(member.income > age) > income", "ann", "ann.age=-7 bo.income=-9 ann.income=5"),
    ("0 < 1 - count(age is not refused)", "bo", "bo.age=9"),
    ("count(1 > 0) > 1", "", ""),
  )
  checks = `],"checks":[{"name":"x","conflict_if":"` + condition + `"}]`
  with_server(() => {
    start_interview(homes.replace("]", checks), `["bo","ann"]`)
    _ = enter("", "tenure=rent")
    _ = enter("ann", "age=refused income=5")
    _ = enter("bo", "age=9")
    expect behind("x", person) == answers
  })
}

test "a request about a check has to name one that's made" {
  with_server(() => {
    expect reason_of(send(explain("long_week", "ann"))) == "not_found"
    start_long_week()
    for (check, person, reason) in [
      ("nope", "ann", "not_found"),
      ("long_week", "bo", "not_found"),
      ("long_week", "", "bad_request"),
      ("two_heads", "ann", "bad_request"),
    ] {
      for request in [explain(check, person), confirm(check, person), unconfirm(check, person)] {
        expect reason_of(send(request)) == reason
      }
    }
  })
}

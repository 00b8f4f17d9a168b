// Defining a questionnaire, and defining it again.
import json
import server/scenarios
import /src/main { with_server }
import ./helpers/client { restart, send }
import ./helpers/replies { ok, reason_of }
import ./helpers/requests { define }
import ./helpers/surveys { ages, labor }

with scenarios

test "a questionnaire can be sent again but not changed, even after a power failure" {
  with_server(() => {
    expect send(define("ages", ages)) == ok
    restart()
    expect reason_of(send(define("ages", ages.replace("120", "99")))) == "exists"
    expect send(define("ages", ages)) == ok
  })
}

test "a questionnaire that differs in any part is refused under an id that's taken" {
  (part, other) = each(
    ("years > age", "years >= age"),
    ("worked_too_long", "too_long"),
    (`"years > age"`, `"years > age","soft":true`),
    (`{"name":"worked_too_long","conflict_if":"years > age"},`, ""),
    (`"checks"`, `"codes":{"refused":-8,"unknown":-7,"skipped":-1,"missing":-9},"checks"`),
    ("age >= 15", "age >= 16"),
    (`"own":1`, `"own":3`),
    (`"name":"childcare","scope":"household"`, `"name":"childcare"`),
  )
  with_server(() => {
    changed = labor.replace(part, other)
    expect send(define("labor", labor)) == ok
    expect reason_of(send(define("labor", changed))) == "exists"
    expect send(define("labor", labor)) == ok
    expect send(define("changed", changed)) == ok
  })
}

test "a mistake in a condition of several lines is reported with its line" {
  (gap, where_it_is) = each((`\n`, "line 3, column 1"), (" ", "column 25"))
  condition = "age > 1 and{gap}age < 5 and{gap}agee > 3"
  definition = ages.replace("]", `],"checks":[{"name":"x","conflict_if":"` + condition + `"}]`)
  with_server(() => {
    reply = send(define("ages", definition))
    expect reason_of(reply) == "bad_questionnaire"
    expect json.parse(reply).at("message").text()
      == "x: there's no earlier question agee, at {where_it_is} of its condition"
  })
}

test "the deepest condition is read back after a restart" {
  with_server(() => {
    nested = "age > 1 or age > 2 and (".repeat(15)
      + "count(age > 1 or age > 2 and age > 3) > 0"
      + ")".repeat(15)
    definition = ages.replace("]", `,{"name":"b","min":0,"max":1,"ask_if":"` + nested + `"}]`)
    expect send(define("deep", definition)) == ok
    restart()
    expect send(define("deep", definition)) == ok
  })
}

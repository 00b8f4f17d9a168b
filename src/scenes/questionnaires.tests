// Defining a questionnaire, and defining it again.
import json
import server/scenarios
import /src/main { with_server }
import ./helpers/client { enter, restart, send, start_interview }
import ./helpers/replies { field, ok, reason_of }
import ./helpers/requests { define }
import ./helpers/surveys { ages, labor, newcomers }

with scenarios

test "a questionnaire can be sent again but not changed, even after a power failure" {
  with_server(() => {
    expect send(define("ages", ages)) == ok
    restart()
    expect reason_of(send(define("ages", ages.replace("120", "99")))) == "exists"
    expect send(define("ages", ages)) == ok
  })
}

test "a questionnaire that differs in any part is refused under an id that's taken" {
  (part, other) = each(
    ("years > age", "years >= age"),
    ("worked_too_long", "too_long"),
    (`"years > age"`, `"years > age","soft":true`),
    (`{"name":"worked_too_long","conflict_if":"years > age"},`, ""),
    (`"checks"`, `"codes":{"refused":-8,"unknown":-7,"skipped":-1,"missing":-9},"checks"`),
    ("age >= 15", "age >= 16"),
    (`"own":1`, `"own":3`),
    (`"name":"childcare","scope":"household"`, `"name":"childcare"`),
  )
  with_server(() => {
    changed = labor.replace(part, other)
    expect send(define("labor", labor)) == ok
    expect reason_of(send(define("labor", changed))) == "exists"
    expect send(define("labor", labor)) == ok
    expect send(define("changed", changed)) == ok
  })
}

test "a questionnaire is the same if it's only laid out differently" {
  age = `{"name":"age","min":0,"max":120},`
  relaid = newcomers
    .replace(`"name":"age"`, `"name":"age","scope":"person"`)
    .replace(`"here":1,"abroad":2`, `"abroad":2,"here":1`)
    .replace("born is abroad", "( born  is abroad )")
  born_first = newcomers.replace(age, "").replace(`"abroad":2}},`, `"abroad":2}},` + age)
  with_server(() => {
    for same in [newcomers, relaid] { expect send(define("s", same)) == ok }
    for other in [born_first, newcomers.replace("born is abroad", "born == 2")] {
      expect reason_of(send(define("s", other))) == "exists"
    }
  })
}

test "questions can be called count and member" {
  definition = `
    {"questions":[{"name":"count","min":0,"max":120},{"name":"member","min":0,"max":120}],
     "checks":[{"name":"x","conflict_if":"count(member.member > count) > 0"}]}
    `.replace("\n", "")
  with_server(() => {
    start_interview(definition)
    _ = enter("ann", "count=1 member=0")
    expect field(enter("bo", "count=5 member=3"), "warnings")
      == `[{"type":"conflict","check":"x","person":"ann"}]`
  })
}

test "a mistake in a condition of several lines is reported with its line" {
  (gap, where_it_is) = each((`\n`, "line 3, column 1"), (" ", "column 25"))
  condition = "age > 1 and{gap}age < 5 and{gap}agee > 3"
  definition = ages.replace("]", `],"checks":[{"name":"x","conflict_if":"` + condition + `"}]`)
  with_server(() => {
    reply = send(define("ages", definition))
    expect reason_of(reply) == "bad_questionnaire"
    expect json.parse(reply).at("message").text()
      == "x: there's no earlier question agee, at {where_it_is} of its condition"
  })
}

test "the deepest condition is read back after a restart" {
  with_server(() => {
    nested = "age > 1 or age > 2 and (".repeat(15)
      + "count(age > 1 or age > 2 and age > 3) > 0"
      + ")".repeat(15)
    definition = ages.replace("]", `,{"name":"b","min":0,"max":1,"ask_if":"` + nested + `"}]`)
    expect send(define("deep", definition)) == ok
    restart()
    expect send(define("deep", definition)) == ok
  })
}

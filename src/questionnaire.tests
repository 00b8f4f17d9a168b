import json

fn define(definition: Str) -> Questionnaire {
  Questionnaire(json.decode_strict<Definition>(definition))
}

// Returns what's wrong with a questionnaire that has these questions.
fn mistake_in(questions: Str) -> Text {
  _ = define(`{"questions":[` + questions + "]}") catch Rejection(rejection) {
    return rejection.message
  }

  "nothing"
}

test "a question accepts its range or its choices" {
  definition = `
    {"questions":[
      {"name":"age","min":0,"max":120},
      {"name":"tenure","scope":"household","choices":{"own":1,"rent":3}}]}
    `
  [years, tenure] = define(definition).questions else panic("there are two questions")
  expect years.scope is :person and tenure.scope is :household
  expect years.accepts(each(0, 120)) and not years.accepts(each(-1, 121))
  expect tenure.accepts(each(1, 3)) and not tenure.accepts(each(0, 2, 4))
}

test "a mistake in a question is reported with its name" {
  expect mistake_in("") == "questions: there must be 1 to 1000"
  expect mistake_in(`{"name":"a","min":0,"max":1},{"name":"a","min":0,"max":1}`)
    == "a: two questions have this name"
  expect mistake_in(`{"name":"a","min":2,"max":1}`) == "a: its min is over its max"
  expect mistake_in(
    each(`{"name":"a"}`, `{"name":"a","min":0}`, `{"name":"a","min":0,"max":1,"choices":{"x":1}}`)
  ) == "a: it needs either a min and a max, or choices"
  expect mistake_in(`{"name":"a","choices":{}}`) == "a: it must have 1 to 1000 choices"
  expect mistake_in(`{"name":"a","choices":{"x":1,"y":1}}`) == "a: two choices have the code 1"
  expect mistake_in(`{"name":"a","choices":{"refused":1}}`) == "a: a choice can't be called refused"
}

test "a question can't accept a reserved code" {
  code = each(-1, -7, -8, -9)
  values =
    each("\"min\":{code},\"max\":{code}", "\"choices\":\{\"x\":{code}}", `"min":-100,"max":100`)
  expect mistake_in(`{"name":"profit",` + values + "}")
    == `profit: it accepts a number that's reserved in "codes"`
}

test "a questionnaire can choose its own codes, if they all differ" {
  questions = `{"questions":[{"name":"profit","min":-100,"max":100}],`
  expect define(
    questions + `"codes":{"refused":997,"unknown":998,"skipped":996,"missing":999}}`
  ).codes.skipped == 996
  expect define(
    questions + `"codes":{"refused":997,"unknown":998,"skipped":999,"missing":999}}`
  ) fails json.Error { .. }
}

const age = `{"name":"age","min":0,"max":120}`

fn asked_if(text: Str, scope: Str = "person") -> Text {
  "\{\"name\":\"b\",\"scope\":\"{scope}\",\"min\":0,\"max\":1,\"ask_if\":\"{text}\"}"
}

test "a skip rule can only look back" {
  expect mistake_in("{age},{asked_if("age > 1")}") == "nothing"
  expect mistake_in("{asked_if("age > 1")},{age}")
    == "b: there's no earlier question age, at column 1 of its condition"
  expect mistake_in(asked_if("1 < b"))
    == "b: there's no earlier question b, at column 5 of its condition"
}

test "however a condition is laid out, a mistake is reported where it is" (picks: [u8; 8]) {
  gaps: List<Text> = [" ", " ", "\t", "\n", "\r\n", "\n\n", " \n  "]
  words: List<Text> = ["", "age", ">", "age", "and", "age", "<", "age"]
  wrong = each(1, 3, 5, 7)
  var text = ""
  for at, word in words {
    text.add(if at == wrong { "agee" } else { word })
    text.add(gaps[picks[at] % gaps.size])
  }

  lines = text.lines()
  line = lines.find_where(each_line => each_line.contains("agee")) else panic("it's there")
  column = lines[line].cut_text("agee").0.size + 1
  place = if lines.size == 1 { "column {column}" } else { "line {line + 1}, column {column}" }
  written = json.encode(text)
  as_skip_rule = `,{"name":"b","min":0,"max":1,"ask_if":` + written + "}"
  as_check = `],"checks":[{"name":"b","conflict_if":` + written + "}"
  expect mistake_in(age + each(as_skip_rule, as_check))
    == "b: there's no earlier question agee, at {place} of its condition"
}

test "a line break at the end of a condition only matters to a mistake that's after it" {
  expect mistake_in("{age},{asked_if(`age > b\n`)}")
    == "b: there's no earlier question b, at column 7 of its condition"
  expect mistake_in("{age},{asked_if(`age >\n`)}")
    == "b: expected a question or a number, at line 2, column 1 of its condition"
}

test "a question for the household can depend on its members only through a count" {
  expect mistake_in("{age},{asked_if("count(member.age < 5) > 0", "household")}") == "nothing"
  expect mistake_in("{age},{asked_if("age < 5", "household")}")
    == "b: it's for the household, so it can't depend on one person's answer"
}

test "conditions that would take too long to evaluate are rejected" {
  counts = "count(age > 1) + ".repeat(499)
  expect mistake_in("{age},{asked_if("{counts}1 > 1")}") == "nothing"
  expect mistake_in("{age},{asked_if("{counts}count(age > 1) > 1")}")
    == "conditions: they have over 50000 terms in all"
}

test "a check needs a name of its own, and a condition that can be read" {
  check = `{"name":"old","conflict_if":"age > 110"}`
  checks = age + `],"checks":[` + check
  expect mistake_in(checks) == "nothing"
  expect mistake_in("{checks},{check}") == "old: two checks have this name"
  expect mistake_in(checks.replace(">", "is")).starts_with("old: expected a choice of age")
}

test "there can be a thousand questions, checks and choices, and no more" {
  size = each(1_000, 1_001)
  questions = List.filled_by(size, i => age.replace("age", "q{i}")).join(",")
  checks = List.filled_by(size, i => "\{\"name\":\"c{i}\",\"conflict_if\":\"age > 1\"}").join(",")
  choices = List.filled_by(size, i => "\"c{i}\":{i}").join(",")
  for (text, problem) in [
    (questions, "questions: there must be 1 to 1000"),
    (age + `],"checks":[` + checks, "checks: there can be 1000 at most"),
    (`{"name":"a","choices":{` + choices + "}}", "a: it must have 1 to 1000 choices"),
  ] {
    expect mistake_in(text) == if size == 1_000 { "nothing" } else { problem }
  }
}

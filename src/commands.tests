// An upgrade that judges conditions differently is played by changing the conditions themselves.
import json
import ./protocol { Reply }
import ./questionnaire { Definition }
import ./state { Case }

fn questionnaire_of(definition: Str) -> Frozen<Questionnaire> {
  Frozen.of(Questionnaire(json.decode_strict<Definition>(definition)))
}

fn field(reply: Reply, name: Str) -> Text { json.parse(reply.line()).at(name).json() }

test "a finished interview's records stay the same when `>=` is later judged as `>`" {
  definition = `
    {"questions":[
      {"name":"age","min":0,"max":120},
      {"name":"works","choices":{"yes":1,"no":2},"ask_if":"age >= 15"}]}
    `
  questionnaire = questionnaire_of(definition)
  var call = Interview("survey", ["ann"])
  call.enter(call.slot(questionnaire, "age", "ann"), :value(15))
  call.enter(call.slot(questionnaire, "works", "ann"), :value(1))
  finish_interview(questionnaire, edit call, force: false)

  upgraded = questionnaire_of(definition.replace(">=", ">"))
  finish_interview(upgraded, edit call, force: false)
  case = Case { questionnaire: upgraded, interview: call }
  records = `[{"person":"ann","codes":{"age":15,"works":1}}]`
  expect field(Outcome.finished(case).reply(), "records") == records
  expect field(Outcome.inspected(case).reply(), "draft") == records
}

import ./confirmation
import ./interview { Note, Topic }
import ./sample { questionnaire_of }
import ./state { Case }

const centenarians = `
  {"questions":[
    {"name":"age","min":0,"max":120},
    {"name":"works","choices":{"yes":1,"no":2},"ask_if":"age >= 15"}],
   "checks":[{"name":"odd","conflict_if":"age > 100","soft":true}]}
  `

test "the memory that's reserved for a reply allows for the longest note" {
  questionnaire = questionnaire_of(centenarians)
  var call = Interview("survey", ["ann"])
  call.enter(call.slot(questionnaire, "age", "ann"), :value(101))
  topic = Topic { check: "odd", person: "ann" }
  confirmation.confirm(questionnaire, edit call, topic, Note("\u{1}".repeat(500)))

  inspected = Outcome.inspected(Case { questionnaire, interview: call })
  expect of_reply_after(inspected) > 4 * inspected.reply().line().size
}

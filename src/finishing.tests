// An upgrade that judges conditions differently is played by changing the conditions themselves.
import json
import random { Rng }
import ./confirmation
import ./interview { Entry, Topic }
import ./outcome { Outcome }
import ./protocol { Reply }
import ./sample { questionnaire_of }
import ./state { Case }
import ./survey { Part, pick, Rule, Survey }

fn field(reply: Reply, name: Str) -> Text { json.parse(reply.line()).at(name).json() }

const young_workers = `
  {"questions":[
    {"name":"age","min":0,"max":120},
    {"name":"works","choices":{"yes":1,"no":2},"ask_if":"age >= 15"}],
   "checks":[{"name":"odd","conflict_if":"works is no","soft":true}]}
  `
const anns_work = Topic { check: "odd", person: "ann" }

test "a finished interview's records stay the same when `>=` is later judged as `>`" {
  questionnaire = questionnaire_of(young_workers)
  var call = Interview("survey", ["ann"])
  call.enter(call.slot(questionnaire, "age", "ann"), :value(15))
  call.enter(call.slot(questionnaire, "works", "ann"), :value(1))
  finish_interview(questionnaire, edit call, force: false)

  upgraded = questionnaire_of(young_workers.replace(">=", ">"))
  finish_interview(upgraded, edit call, force: false)
  case = Case { questionnaire: upgraded, interview: call }
  records = `[{"person":"ann","codes":{"age":15,"works":1}}]`
  expect field(Outcome.finished(case).reply(), "records") == records
  expect field(Outcome.inspected(case).reply(), "draft") == records
  expect field(Outcome.explained(case, call.site(upgraded, anns_work)).reply(), "answers")
    == `[{"question":"works","person":"ann","code":1}]`
}

test "a finished interview keeps its confirmations when their checks are later judged not to hold" {
  definition = young_workers.replace("works is no", "works is yes")
  questionnaire = questionnaire_of(definition)
  var call = Interview("survey", ["ann"])
  call.enter(call.slot(questionnaire, "age", "ann"), :value(15))
  call.enter(call.slot(questionnaire, "works", "ann"), :value(1))
  confirmation.confirm(questionnaire, edit call, anns_work, "A paper round")
  finish_interview(questionnaire, edit call, force: false)

  upgraded = questionnaire_of(definition.replace(">=", ">"))
  before = copy call
  finish_interview(upgraded, edit call, force: false)
  confirmation.drop_lapsed(upgraded, before, edit call)
  case = Case { questionnaire: upgraded, interview: call }
  expect field(each(Outcome.finished(case), Outcome.inspected(case)).reply(), "confirmed")
    == `[{"check":"odd","person":"ann","note":"A paper round"}]`
}

test "an old interview still gives its records if there was no room to store its final codes" {
  var call = sample.call_with(["ann"])
  call.enter("tenure=own rent=5 ann.age=40")
  finish_interview(call.questionnaire, edit call.interview, force: true)

  questionnaire = Frozen.of(call.questionnaire)
  expect Outcome.finished(Case { questionnaire, interview: call.interview.without_final_codes() })
      .reply()
      .line()
    == Outcome.finished(Case { questionnaire, interview: call.interview }).reply().line()
}

fn call_at_random(edit rng: Rng, questionnaire: Questionnaire) -> Interview {
  var call = Interview("survey", ["ann", "bo", "cy"])
  entries: List<Entry?> = [none, :refused, :unknown, :value(0), :value(2), :value(2)]
  for question in 0..questionnaire.questions.size {
    for person in 0..call.people.size {
      call.enter(sheet.slot_of(questionnaire, question, person), pick(edit rng, entries))
    }
  }

  call
}

// Each skip rule is now taken to hold for everyone, or for nobody, or is left alone.
fn misjudged(edit rng: Rng, made_up: Survey) -> Survey {
  zero: List<Part> = [Part { sign: 1, operand: :literal(0) }]
  var changed = made_up
  for edit item in changed.questions {
    rules: List<Rule?> = [none, :compare(zero, "!=", zero), item.rule]
    item.rule = pick(edit rng, rules)
  }

  changed
}

test "however skip rules are later judged, the records and what they left out stay the same" (
  seed: u64,
) {
  var rng = random.new(seed)
  made_up = Survey(edit rng)
  questionnaire = questionnaire_of(made_up.definition())
  var call = call_at_random(edit rng, questionnaire)
  last_look = Outcome.inspected(Case { questionnaire, interview: call }).reply()
  finish_interview(questionnaire, edit call, force: true)

  upgraded = questionnaire_of(misjudged(edit rng, made_up).definition())
  finish_interview(upgraded, edit call, force: each(true, false))
  case = Case { questionnaire: upgraded, interview: call }
  for (outcome, name) in [(Outcome.finished(case), "records"), (Outcome.inspected(case), "draft")] {
    expect field(outcome.reply(), name) == field(last_look, "draft")
    expect field(outcome.reply(), "set_aside") == field(last_look, "set_aside")
  }
}

// No request can break a rule, so these edit the tables directly to see that each rule would
// notice.
import server/saved_state { fake_tx, run_rules }
import ./interview { Coded, Topic }
import ./names { Name }
import ./questionnaire { Definition, QuestionDefinition }
import ./sample { call_with }
import ./sheet

// Has two questionnaires. An open interview, a finished one, and one that finished before records
// were kept follow the first.
fn stored() -> State {
  call = call_with(["ann"])
  var state = State {}
  state.define("survey", Frozen.of(call.questionnaire), none)
  state.define("spare", Frozen.of(call.questionnaire), none)
  _ = state.start("open", call.interview, none)
  _ = state.start("done", call.interview, none)
  _ = state.revise(
    "done",
    (questionnaire, draft) => draft.finish(sheet.codes_of(questionnaire, draft)),
  )
  state.interviews.put("old", state.case("done").interview.without_final_codes())
  state
}

fn rule_broken_by(change: fn(edit State) fails Rejection) -> Text {
  before = stored()
  var after = copy before, tx = fake_tx("", Moment.epoch())
  change(edit after)
  run_rules(before, after, edit tx)
  tx.broken_rule?.text() else "none"
}

test "a finished interview can be deleted, but not changed or reopened" {
  expect rule_broken_by(state => state.delete_interview("done")) == "none"
  expect rule_broken_by(state => state.interviews.put("open", Interview("survey", ["bo"])))
    == "none"
  expect rule_broken_by(state => state.interviews.put("done", Interview("survey", ["ann"])))
    == "a finished interview never changes until it's deleted"
}

test "the codes that were kept at the finish can't be replaced" {
  expect rule_broken_by(state => {
    _ = state.revise("done", (_, draft) => draft.finish(Coded { rows: [[1, 2, 3, 4, 5, 6]] }))
  }) == "a finished interview never changes until it's deleted"
}

test "a hard check can't be confirmed, and nor can anything once an interview has finished" {
  (id, rule) = each(
    ("open", "only a soft check is confirmed"),
    ("done", "a finished interview never changes until it's deleted"),
  )
  expect rule_broken_by(state => {
    var row = state.case(Id(id)).interview
    row.confirm(Topic { check: "no_adult", person: none }, "They live alone")
    state.interviews.put(Id(id), row)
  }) == rule
}

test "an old interview can be given its codes, but nothing else, and none can lose them" {
  expect rule_broken_by(state => state.keep_some_records()) == "none"

  var other = Interview("survey", ["bo"])
  other.finish(Coded { rows: [[1, 2, 3, 4, 5, 6]] })
  (id, row) = each(
    ("old", other),
    ("old", Interview("survey", ["ann"])),
    ("done", stored().case("old").interview),
  )
  expect rule_broken_by(state => state.interviews.put(Id(id), row))
    == "a finished interview never changes until it's deleted"
}

test "old interviews' records are kept a batch at a time, until none is left" {
  var state = stored()
  for i in 0..interviews_per_batch {
    state.interviews.put(Id("old-{i}"), state.case("old").interview)
  }

  state.keep_some_records()
  expect state.has_unkept_records()
  state.keep_some_records()
  expect not state.has_unkept_records()

  done = state.case("done").interview
  expect state.interviews.all().values().filter(row => row != done)
    == [stored().case("open").interview]
}

test "a questionnaire can only be removed while it has no interviews" {
  expect rule_broken_by(state => state.delete_questionnaire("spare")) == "none"
  expect rule_broken_by(state => { state.questionnaires.remove("survey") })
    == "a questionnaire that's in use is never changed or deleted"
}

test "an interview can't follow a questionnaire that isn't stored, or move to another" {
  (id, questionnaire) = each(("new", "lost"), ("open", "spare"))
  expect rule_broken_by(
    state => state.interviews.put(Id(id), Interview(Id(questionnaire), ["ann"]))
  ) == "an interview follows one stored questionnaire"
}

test "the quota of questionnaires can be filled but not passed, and deleting one makes room" {
  questionnaire = Frozen.of(call_with(["ann"]).questionnaire)
  var state = State {}
  for i in 0..1_000 { state.define(Id("survey-{i}"), questionnaire, none) }

  expect state.define("another", questionnaire, none) fails Rejection { reason: :full, .. }
  expect state.define("survey-0", questionnaire, none) succeeds
  state.delete_questionnaire("survey-0")
  expect state.define("another", questionnaire, none) succeeds
}

// A table's own limit is only applied as a change is saved, where no claim sees it.
test "the tables have room for a thousand questionnaires and a million interviews" {
  expect max_questionnaires == 1_000 and State {}.questionnaires.max_rows == 1_000
  expect max_interviews == 1_000_000 and State {}.interviews.max_rows == 1_000_000
}

// ## Room for new work

// The data and the largest reply may take 60 MB of this.
const hundred_mb = Usage { limit: 100_000_000, lasting: 0 }

fn survey_of(questions: Size) -> Frozen<Questionnaire> {
  Frozen.of(Questionnaire(Definition {
    questions: List.filled_by(questions, i => QuestionDefinition {
      name: Name("q{i}"),
      min: 0,
      max: 1,
      choices: none,
      ask_if: none,
    }),
  }))
}

fn household(questionnaire: Id, people: Size) -> Interview {
  Interview(questionnaire, List.filled_by(people, i => Id("p{i}")))
}

fn with_two_surveys() -> State {
  var state = State {}
  state.define("long", survey_of(1_000), none)
  state.define("short", survey_of(1), none)
  state
}

test "an interview is only started if its own reply would fit beside the data" {
  var state = with_two_surveys()
  usage = Usage { ..hundred_mb, lasting: 19_500_000 }
  expect state.start("h", household("long", 41), usage) fails Rejection { reason: :full, .. }
  expect state.start("h", household("long", 40), usage) succeeds
}

test "new work leaves room for the largest reply of what's stored, until that's deleted" {
  var state = with_two_surveys()
  for (id, people) in [("a", 2), ("b", 40), ("c", 3)] {
    _ = state.start(Id(id), household("long", people), hundred_mb)
  }

  _ = state.revise("b", (_, draft) => draft.add_person("late"))
  usage = Usage { ..hundred_mb, lasting: 19_500_000 }
  expect state.start("h", household("short", 1), usage) fails Rejection { reason: :full, .. }
  expect state.define("new", survey_of(1), usage) fails Rejection { reason: :full, .. }

  state.delete_interview("b")
  expect state.start("h", household("short", 1), usage) succeeds
  expect state.define("new", survey_of(1), usage) succeeds
}

test "what's stored counts even if it hasn't been measured, as when starts arrive together" {
  var state = with_two_surveys()
  usage = Usage { limit: 1_000_000, lasting: 0 }
  var count = 0
  loop {
    _ = state.start(Id("h{count}"), household("short", 50), usage) catch _ { break }
    count += 1
  }

  expect count == 9
  state.delete_interview("h0")
  expect state.start("h0", household("short", 50), usage) succeeds
}

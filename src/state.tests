// No request can break a rule, so these edit the tables directly to see that each rule would
// notice.
import server/saved_state { fake_tx, run_rules }
import ./interview { Coded, Topic }
import ./sample { call_with }
import ./sheet

// Has two questionnaires. An open interview, a finished one, and an old one that lacks its final
// codes follow the first.
fn stored() -> State {
  call = call_with(["ann"])
  var state = State {}
  state.define("survey", Frozen.of(call.questionnaire), none)
  state.define("spare", Frozen.of(call.questionnaire), none)
  _ = state.start("open", call.interview, none)
  _ = state.start("done", call.interview, none)
  _ = state.revise(
    "done",
    (questionnaire, draft) => draft.finish(sheet.codes_of(questionnaire, draft)),
  )
  state.interviews.put("old", state.case("done").interview.without_final_codes())
  state
}

fn rule_broken_by(change: fn(edit State) fails Rejection) -> Text {
  before = stored()
  var after = copy before, tx = fake_tx("", Moment.epoch())
  change(edit after)
  run_rules(before, after, edit tx)
  tx.broken_rule?.text() else "none"
}

test "a finished interview can be deleted, but not changed or reopened" {
  expect rule_broken_by(state => state.delete_interview("done")) == "none"
  expect rule_broken_by(state => state.interviews.put("open", Interview("survey", ["bo"])))
    == "none"
  expect rule_broken_by(state => state.interviews.put("done", Interview("survey", ["ann"])))
    == "a finished interview never changes until it's deleted"
}

test "the codes that were kept at the finish can't be replaced" {
  expect rule_broken_by(state => {
    _ = state.revise("done", (_, draft) => draft.finish(Coded { rows: [[1, 2, 3, 4, 5, 6]] }))
  }) == "a finished interview never changes until it's deleted"
}

test "a hard check can't be confirmed, and nor can anything once an interview has finished" {
  (id, rule) = each(
    ("open", "only a soft check is confirmed"),
    ("done", "a finished interview never changes until it's deleted"),
  )
  expect rule_broken_by(state => {
    var row = state.case(Id(id)).interview
    row.confirm(Topic { check: "no_adult", person: none }, "They live alone")
    state.interviews.put(Id(id), row)
  }) == rule
}

test "an old interview can be given its codes, but nothing else, and none can lose them" {
  expect rule_broken_by(state => state.add_some_final_codes()) == "none"

  var other = Interview("survey", ["bo"])
  other.finish(Coded { rows: [[1, 2, 3, 4, 5, 6]] })
  (id, row) = each(
    ("old", other),
    ("old", Interview("survey", ["ann"])),
    ("done", stored().case("old").interview),
  )
  expect rule_broken_by(state => state.interviews.put(Id(id), row))
    == "a finished interview never changes until it's deleted"
}

test "a questionnaire can only be removed while it has no interviews" {
  expect rule_broken_by(state => state.delete_questionnaire("spare")) == "none"
  expect rule_broken_by(state => { state.questionnaires.remove("survey") })
    == "a questionnaire that's in use is never changed or deleted"
}

test "an interview can't follow a questionnaire that isn't stored, or move to another" {
  (id, questionnaire) = each(("new", "lost"), ("open", "spare"))
  expect rule_broken_by(
    state => state.interviews.put(Id(id), Interview(Id(questionnaire), ["ann"]))
  ) == "an interview follows one stored questionnaire"
}

// A table's own limit is only applied as a change is saved, where no claim sees it.
test "the tables have room for a thousand questionnaires and a million interviews" {
  expect max_questionnaires == 1_000 and State {}.questionnaires.max_rows == 1_000
  expect max_interviews == 1_000_000 and State {}.interviews.max_rows == 1_000_000
}

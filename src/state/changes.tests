import /src/sample { call_with }

test "the quota of questionnaires can be filled but not passed, and deleting one makes room" {
  questionnaire = Frozen.of(call_with(["ann"]).questionnaire)
  var state = State {}
  for i in 0..1_000 { state.define(Id("survey-{i}"), questionnaire, none) }

  expect state.define("another", questionnaire, none) fails Rejection { reason: :full, .. }
  expect state.define("survey-0", questionnaire, none) succeeds
  state.delete_questionnaire("survey-0")
  expect state.define("another", questionnaire, none) succeeds
}

import /src/names { Name }
import /src/questionnaire { Definition, QuestionDefinition }

// The data and the largest reply may take 60 MB of this.
const hundred_mb = Usage { limit: 100_000_000, lasting: 0 }

fn survey_of(questions: Size) -> Frozen<Questionnaire> {
  Frozen.of(Questionnaire(Definition {
    questions: List.filled_by(questions, i => QuestionDefinition {
      name: Name("q{i}"),
      min: 0,
      max: 1,
      choices: none,
      ask_if: none,
    }),
  }))
}

fn household(questionnaire: Id, people: Size) -> Interview {
  Interview(questionnaire, List.filled_by(people, i => Id("p{i}")))
}

fn with_two_surveys() -> State {
  var state = State {}
  state.define("long", survey_of(1_000), none)
  state.define("short", survey_of(1), none)
  state
}

test "an interview is only started if its own reply would fit beside the data" {
  var state = with_two_surveys()
  usage = Usage { ..hundred_mb, lasting: 19_500_000 }
  expect state.start("h", household("long", 41), usage) fails Rejection { reason: :full, .. }
  expect state.start("h", household("long", 40), usage) succeeds
}

test "new work leaves room for the largest reply of what's stored, until that's deleted" {
  var state = with_two_surveys()
  for (id, people) in [("a", 2), ("b", 40), ("c", 3)] {
    _ = state.start(Id(id), household("long", people), hundred_mb)
  }

  _ = state.revise("b", (_, draft) => draft.add_person("late"))
  usage = Usage { ..hundred_mb, lasting: 19_500_000 }
  expect state.start("h", household("short", 1), usage) fails Rejection { reason: :full, .. }
  expect state.define("new", survey_of(1), usage) fails Rejection { reason: :full, .. }

  state.delete_interview("b")
  expect state.start("h", household("short", 1), usage) succeeds
  expect state.define("new", survey_of(1), usage) succeeds
}

test "what's stored counts even if it hasn't been measured, as when starts arrive together" {
  var state = with_two_surveys()
  usage = Usage { limit: 1_000_000, lasting: 0 }
  var count = 0
  loop {
    _ = state.start(Id("h{count}"), household("short", 50), usage) catch _ { break }
    count += 1
  }

  expect count == 9
  state.delete_interview("h0")
  expect state.start("h0", household("short", 50), usage) succeeds
}

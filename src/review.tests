import ./sample { call_with }

fn review_of(answers: Str) -> Review {
  var call = call_with(["ann", "bo"])
  call.enter(answers)
  Review(call.questionnaire, call.interview)
}

fn label(person: Id?, name: Name) -> Text {
  if person is some(id) { "{id}.{name}" } else { name }
}

fn warnings(answers: Str) -> Text {
  review_of(answers).warnings
    .map(warning => match warning {
      :conflict(conflict) => label(conflict.person, conflict.check)
    })
    .join(" ")
}

const contradiction = "tenure=own ann.age=24 ann.works=yes ann.years=30"

test "a contradiction is flagged for the person who has it" {
  expect warnings("{contradiction} bo.age=60 bo.works=yes bo.years=30") == "ann.worked_too_long"
}

test "a contradiction ends when either answer changes, or its branch closes" {
  correction = each(
    "ann.age=30",
    "ann.years=24",
    "ann.years=unknown",
    "ann.years=",
    "ann.age=refused",
    "ann.works=no",
    "ann.age=14",
  )
  expect warnings("{contradiction} {correction}") == ""
}

test "a contradiction comes back with its branch" {
  expect warnings("{contradiction} ann.works=no ann.works=yes") == "ann.worked_too_long"
}

test "a check on the household is flagged once, and not before it's certain" {
  expect warnings("tenure=own ann.age=12") == ""
  expect warnings("tenure=own ann.age=12 bo.age=9") == "no_adult"
  expect warnings("tenure=own ann.age=12 bo.age=refused") == ""
}

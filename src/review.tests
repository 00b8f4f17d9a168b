import ./sample { call_with }

fn review_of(answers: Str) -> Review {
  var call = call_with(["ann", "bo"])
  call.enter(answers)
  Review(call.questionnaire, call.interview)
}

fn label(person: Id?, name: Name) -> Text {
  if person is some(id) { "{id}.{name}" } else { name }
}

fn warnings(answers: Str) -> Text {
  review_of(answers).warnings
    .map(warning => match warning {
      :conflict(conflict) => label(conflict.person, conflict.check)
      :missed(place) => "missed:{label(place.person, place.question)}"
    })
    .join(" ")
}

fn labels(places: [Place]) -> Text {
  places.map(place => label(place.person, place.question)).join(" ")
}

const contradiction = "tenure=own ann.age=24 ann.works=yes ann.years=30"

test "a contradiction is flagged for the person who has it" {
  expect warnings("{contradiction} bo.age=60 bo.works=yes bo.years=30") == "ann.worked_too_long"
}

test "a contradiction ends when either answer changes, or its branch closes" {
  correction = each(
    "ann.age=30",
    "ann.years=24",
    "ann.years=unknown",
    "ann.years=",
    "ann.age=refused",
    "ann.works=no",
    "ann.age=14",
  )
  expect warnings("{contradiction} {correction}") == ""
}

test "a contradiction comes back with its branch" {
  expect warnings("{contradiction} ann.works=no ann.works=yes") == "ann.worked_too_long"
}

test "a check on the household is flagged once, and not before it's certain" {
  expect warnings("tenure=own ann.age=12") == ""
  expect warnings("tenure=own ann.age=12 bo.age=9") == "no_adult"
  expect warnings("tenure=own ann.age=12 bo.age=refused") == ""
}

test "a question is missed once a later one is answered, and no longer once it's answered" {
  expect warnings("") == ""
  expect warnings("ann.age=40") == "missed:tenure"
  expect warnings("ann.age=40 tenure=rent") == "missed:rent"
  expect warnings("ann.age=40 tenure=rent rent=refused") == ""
}

test "only the question that a branch hangs from is missed, while that's unanswered" {
  expect warnings("tenure=own ann.years=3") == "missed:ann.age"
  expect warnings("tenure=own ann.years=3 ann.age=40") == "missed:ann.works"
}

test "one person's answers don't go past another's questions, but the household's do" {
  expect warnings("tenure=own bo.age=40 bo.works=no") == ""
  expect warnings("tenure=own ann.age=3 childcare=no") == "missed:bo.age"
}

test "an answer on a closed branch doesn't go past anything" {
  expect warnings("tenure=own ann.age=40 bo.age=30 childcare=no") == ""
}

test "the next questions are listed in the questionnaire's order" {
  expect labels(review_of("").next) == "tenure ann.age bo.age"
  expect labels(review_of("tenure=own ann.age=40").next) == "bo.age ann.works"
  expect review_of("tenure=own ann.age=40 ann.works=no bo.age=9").is_clean()
}

test "the answers that a correction leaves out are listed until their branch opens again" {
  expect labels(review_of("{contradiction} ann.age=4").set_aside) == "ann.works ann.years"
  expect labels(review_of("{contradiction} ann.age=").set_aside) == "ann.works ann.years"
  expect labels(review_of("{contradiction} ann.age=4 ann.age=40").set_aside) == ""
}

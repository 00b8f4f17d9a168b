import ./sample { call_with }

// Returns Ann's and Bo's codes, for tenure, rent, age, works, years and childcare.
fn coded(answers: Str) -> Text {
  var call = call_with(["ann", "bo"])
  call.enter(answers)
  records(call.questionnaire, call.interview)
    .map(record => record.codes.map((_, code) => "{code}").join(" "))
    .join(", ")
}

test "each person follows their own route" {
  expect coded("tenure=own ann.age=40 ann.works=yes ann.years=20 bo.age=4 childcare=no")
    == "1 -1 40 1 20 2, 1 -1 4 -1 -1 2"
}

test "refused, unknown, skipped and missing each have their code" {
  expect coded("tenure=rent ann.age=refused bo.age=30 bo.works=unknown")
    == "2 -9 -7 -1 -1 -1, 2 -9 30 -8 -1 -1"
}

const workers = "tenure=rent rent=900 ann.age=40 ann.works=yes ann.years=20 bo.age=30 bo.works=no"

test "a correction closes a branch, and the branches that hang from it" {
  expect coded("{workers} tenure=own ann.age=14") == "1 -1 14 -1 -1 -1, 1 -1 30 2 -1 -1"
}

test "a correction to one person can close a question for the household" {
  expect coded("{workers} bo.age=3 childcare=yes bo.age=30") == coded(workers)
}

test "correcting a slip brings the branch's answers back" {
  expect coded("{workers} ann.age=4 ann.age=40") == coded(workers)
}

test "a branch is missing, and not skipped, while the answer that opens it is missing" {
  expect coded("{workers} tenure= ann.age=") == "-9 -9 -9 -9 -9 -9, -9 -9 30 2 -1 -9"
}

test "any codes that an interview finishes with are read back" (final_codes: Coded) {
  var call = call_with(["ann"])
  call.interview.finish(final_codes)
  expect codes_of(call.questionnaire, call.interview) == final_codes
}

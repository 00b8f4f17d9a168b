// The terms for claims about a questionnaire's scopes.
part of questionnaire

// What's asked or checked once for the household doesn't turn on any one person's answers. This
// can't be a claim of the type, since reading a saved value can't test a recursive one.
pub spec fn Questionnaire.is_well_scoped(self) -> Bool {
  are_well_scoped(@questions) and every check in @checks { check.is_well_scoped(@questions) }
}

pub spec fn are_well_scoped(questions: [Question]) -> Bool {
  every at, question in questions {
    question.scope is :person or is_impersonal(question.ask_if, questions[..at], false)
  }
}

pub spec fn Check.is_well_scoped(self, questions: [Question]) -> Bool {
  (@scope is :household) == is_impersonal(@conflict_if, questions, false)
}

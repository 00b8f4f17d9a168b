// The terms for claims about a copy.
part of copying

spec fn is_given_to(
  recipients: [Size],
  question: Size,
  entry: Entry,
  before: Interview,
  after: Interview,
) -> Bool {
  every at: Size, person: Id? {
    is_given = at == question
      and person is some(id)
      and recipients.any(recipient => before.people.get(recipient)?.id == id)
    after.entered(at, person) == if is_given { entry } else { before.entered(at, person) }
  }
}

// The people are all in the interview, and the questions are all asked of each person.
spec fn names_exist(
  wanted: CopyAnswers,
  questionnaire: Questionnaire,
  interview: Interview,
) -> Bool {
  (every name in wanted.questions { interview.can_ask(questionnaire, name, wanted.from) })
    and every id in wanted.to { interview.people.any(person => person.id == id) }
}

spec fn is_listed(
  question: Size,
  person: Id?,
  wanted: CopyAnswers,
  questionnaire: Questionnaire,
) -> Bool {
  person is some(id)
    and wanted.to.has(id)
    and questionnaire.questions.get(question) is some(listed)
    and wanted.questions.has(listed.name)
}

// What a question's skip rule says for a person.
spec fn should_ask_by_id(
  question: Size,
  id: Id,
  questionnaire: Questionnaire,
  interview: Interview,
  columns: [Column],
) -> Truth? {
  at = try interview.people.find_where(person => person.id == id)
  sheet.should_ask(questionnaire, interview, columns, question, at)
}

spec fn has_undecided_answer(
  wanted: CopyAnswers,
  questionnaire: Questionnaire,
  interview: Interview,
  columns: [Column],
) -> Bool {
  any at, question in questionnaire.questions {
    wanted.questions.has(question.name)
      and interview.entered(at, wanted.from) is not none
      and should_ask_by_id(at, wanted.from, questionnaire, interview, columns) == Truth.undecided
  }
}

// What a person has entered for a question, so long as its branch is open for them.
spec fn open_answer(
  question: Size,
  id: Id,
  questionnaire: Questionnaire,
  interview: Interview,
  columns: [Column],
) -> Entry? {
  is_open = question < columns.size == questionnaire.questions.size
    and should_ask_by_id(question, id, questionnaire, interview, columns) == Truth.yes
  if is_open { interview.entered(question, id) } else { none }
}

// Those who are listed have the answers that were open for `from`, and no other answer has changed.
pub spec fn is_copied(
  wanted: CopyAnswers,
  questionnaire: Questionnaire,
  before: Interview,
  columns_before: [Column],
  after: Interview,
) -> Bool {
  after.has_same_roster(before) and every question: Size, person: Id? {
    given = open_answer(question, wanted.from, questionnaire, before, columns_before)
    is_given = given is not none and is_listed(question, person, wanted, questionnaire)
    after.entered(question, person)
      == if is_given { given } else { before.entered(question, person) }
  }
}

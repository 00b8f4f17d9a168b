// The terms for claims about cells and records.
part of sheet

// What a question's skip rule says for a person, given the cells before that question.
pub spec fn should_ask(
  questionnaire: Questionnaire,
  interview: Interview,
  columns: [Column],
  at: Size,
  person: Size,
) -> Truth {
  truth_of(
    questionnaire.questions[at].ask_if,
    view_of(columns[..at], interview.people.size, person, :skip_rule),
  )
}

// What this person, or the household if the question is for it, has entered.
pub spec fn entry_at(
  questionnaire: Questionnaire,
  interview: Interview,
  at: Size,
  person: Size,
) -> Entry? {
  is_personal = questionnaire.questions[at].scope is :person
  interview.entered(at, if is_personal { interview.people[person].id } else { none })
}

// These are the interview's cells, for all of the questions.
pub spec fn is_sheet(
  questionnaire: Questionnaire,
  interview: Interview,
  columns: [Column],
) -> Bool {
  columns.size == questionnaire.questions.size and is_filled(questionnaire, interview, columns)
}

pub spec fn is_filled(
  questionnaire: Questionnaire,
  interview: Interview,
  columns: [Column],
) -> Bool {
  every at in 0..columns.size {
    columns[at].size == interview.people.size and every person in 0..interview.people.size {
      is_right(
        columns[at][person],
        should_ask(questionnaire, interview, columns, at, person),
        entry_at(questionnaire, interview, at, person),
      )
    }
  }
}

// Says what each kind of cell means.
spec fn is_right(cell: Cell, is_asked: Truth, entry: Entry?) -> Bool {
  match cell {
    :value(number) => is_asked is :yes and entry is some(:value(given)) and given == number
    :refused => is_asked is :yes and entry is some(:refused)
    :unknown => is_asked is :yes and entry is some(:unknown)
    :skipped => is_asked is :no
    :missing => is_asked is :yes and entry is none
    :undecided => is_asked is :undecided
  }
}

spec fn has_only_questions(codes: Map<Name, Number>, questionnaire: Questionnaire) -> Bool {
  every name, _ in codes {
    questionnaire.questions.any(question => question.name == name)
  }
}

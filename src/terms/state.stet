// The terms for claims about the stored data.
part of state

// Every interview's questionnaire is stored.
spec fn State.is_valid(self) -> Bool {
  every id: Id {
    if @interviews.row(id) is some(row) { @questionnaires.row(row.questionnaire) is not none }
  }
}

// The case is what's stored under `id`.
spec fn State.stores(self, id: Id, case: Case) -> Bool {
  @interviews.row(id) == case.interview
    and @questionnaires.row(case.interview.questionnaire) == case.questionnaire
}

// ## Only for old data

spec fn State.only_adds_final_codes_to(self, earlier: State) -> Bool {
  identical(@questionnaires, earlier.questionnaires) and every id: Id {
    identical(@interviews.row(id), earlier.interviews.row(id))
      or (@interviews.row(id) is some(row)
        and row.is_finished
        and not row.lacks_final_codes()
        and earlier.interviews.row(id) is some(was)
        and identical(was, row.without_final_codes()))
  }
}

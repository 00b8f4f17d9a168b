// Interviews that finished before records were kept.
part of state

// These keep one change well inside the store's limit on its size.
const interviews_per_batch = 5_000
const codes_per_batch = 500_000

pub fn State.has_unkept_records(self) -> Bool { @interviews.all_by(it => it.unkept).count() > 0 }

pub fn State.keep_some_records(edit self) {
  claim @only_adds_codes_to(old self)

  var codes = 0
  for id in @interviews.all_by(it => it.unkept).limit(interviews_per_batch).keys() {
    invariant @only_adds_codes_to(old self)

    case = @case(id)
    if case.interview.lacks_final_codes() { @interviews.put(id, with_records_kept(case)) }
    codes += case.interview.people.size * case.questionnaire.questions.size
    if codes >= codes_per_batch { return }
  }
}

spec fn State.only_adds_codes_to(self, earlier: State) -> Bool {
  identical(@questionnaires, earlier.questionnaires) and every id: Id {
    identical(@interviews.row(id), earlier.interviews.row(id))
      or (@interviews.row(id) is some(row)
        and row.is_finished
        and not row.lacks_final_codes()
        and earlier.interviews.row(id) is some(was)
        and identical(was, row.without_final_codes()))
  }
}

fn with_records_kept(case: Case) -> Interview {
  claim result.final_codes() == sheet.codes_of(case.questionnaire, case.interview)

  var kept = case.interview
  kept.finish(sheet.codes_of(case.questionnaire, kept))
  kept
}

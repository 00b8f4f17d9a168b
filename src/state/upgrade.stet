// All of this serves only old data. The first versions finished an interview without storing its
// final codes, so those are added as the server starts.
part of state

// These keep one change well inside the store's limit on its size.
const interviews_per_batch = 5_000
const codes_per_batch = 500_000

// This has to judge skip rules as those versions did (see NOTES.md). If it can't save all of the
// codes, the rest are still worked out on each request, and wait for the next start.
pub fn upgrade_old_interviews() {
  while database.state().lacks_final_codes() {
    // This stops short of the store's own limit, so that open interviews can still be carried on.
    if not config.has_memory_for_growth() { fail error.other("memory is short") }
    database.change(rules.no_caller(), (state, _) => state.add_some_final_codes())
  }
}

fn State.lacks_final_codes(self) -> Bool {
  @interviews.all_by(it => it.lacking_final_codes).count() > 0
}

fn State.add_some_final_codes(edit self) {
  claim @only_adds_final_codes_to(old self)

  var codes = 0
  for id in @interviews.all_by(it => it.lacking_final_codes).limit(interviews_per_batch).keys() {
    invariant @only_adds_final_codes_to(old self)

    case = @case(id)
    if case.interview.lacks_final_codes() { @interviews.put(id, with_final_codes(case)) }
    codes += case.interview.people.size * case.questionnaire.questions.size
    if codes >= codes_per_batch { return }
  }
}

fn with_final_codes(case: Case) -> Interview {
  claim result.final_codes() == sheet.codes_of(case.questionnaire, case.interview)

  var upgraded = case.interview
  upgraded.finish(sheet.codes_of(case.questionnaire, upgraded))
  upgraded
}

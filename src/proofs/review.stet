// Why an interview that's resolved has no missing cell, and passes every check that isn't
// confirmed.
part of review

// While any cell is missing, there's a question that can be asked. So an interview is never stuck
// behind a skip rule that can't be decided.
pub proof fn gaps_are_owed(
  questionnaire: Questionnaire,
  interview: Interview,
  columns: [Column],
  size: Size,
) {
  require questionnaire.is_well_scoped(),
    sheet.is_sheet(questionnaire, interview, columns),
    size <= columns.size
  require every slot: Slot { not is_owed(slot, questionnaire, interview, columns) }

  claim meaning.has_no_gaps(columns[..size])

  if size > 0 {
    at = size - 1
    question = questionnaire.questions[at]
    gaps_are_owed(questionnaire, interview, columns, at)
    sheet.household_is_treated_alike(questionnaire, interview, columns)
    prove every person in 0..interview.people.size { not columns[at][person].is_gap() } by {
      meaning.is_decided_without_gaps(
        question.ask_if,
        view_of(columns[..at], interview.people.size, person, :skip_rule),
      )
      prove not is_owed(Slot { question: at, person: none }, questionnaire, interview, columns)
      prove not is_owed(Slot { question: at, person }, questionnaire, interview, columns)
    }
  }
}

pub proof fn resolved_is_sound(
  questionnaire: Questionnaire,
  interview: Interview,
  columns: [Column],
) {
  require questionnaire.is_well_scoped(), sheet.is_sheet(questionnaire, interview, columns)
  require is_resolved(questionnaire, interview, columns)

  claim meaning.has_no_gaps(columns) and passes_every_check(questionnaire, interview, columns)

  people = interview.people.size
  gaps_are_owed(questionnaire, interview, columns, columns.size)
  sheet.household_is_treated_alike(questionnaire, interview, columns)
  prove every check in questionnaire.checks {
    every person in 0..people {
      passes(check, view_of(columns, people, person, :check))
        or is_confirmed(conflict_of(check, interview, person), interview)
    }
  } by {
    view = view_of(columns, people, person, :check)
    if not counts_doubt(check, view) { meaning.is_decided_without_gaps(check.conflict_if, view) }
    if check.scope is :household {
      meaning.is_same_for_everyone(
        check.conflict_if,
        view,
        view_of(columns, people, 0, :check),
        questionnaire.questions,
        false,
      )
    }

    conflict = conflict_of(check, interview, person)
    prove is_confirmed(conflict, interview)
      or not is_found_by(conflict, check, interview, columns, people)
  }
}

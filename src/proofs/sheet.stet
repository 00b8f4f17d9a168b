// What follows from the way that cells are filled in.
part of sheet

// An answer on a branch that isn't open has no effect on any cell. If `other` has different answers
// there, or none, it's filled in just the same.
pub proof fn closed_answers_have_no_effect(
  questionnaire: Questionnaire,
  interview: Interview,
  other: Interview,
  columns: [Column],
  other_columns: [Column],
) {
  require columns.size == other_columns.size <= questionnaire.questions.size
  require is_filled(questionnaire, interview, columns),
    is_filled(questionnaire, other, other_columns)
  require other.people.size == interview.people.size
  require every at in 0..columns.size {
    every person in 0..interview.people.size {
      if should_ask(questionnaire, interview, columns, at, person) is :yes {
        entry_at(questionnaire, other, at, person) == entry_at(questionnaire, interview, at, person)
      }
    }
  }

  claim columns == other_columns

  if columns.size > 0 {
    last = columns.size - 1
    closed_answers_have_no_effect(
      questionnaire,
      interview,
      other,
      columns[..last],
      other_columns[..last],
    )
  }
}

// Answering more questions only fills gaps. It never changes a code, or closes a branch that's
// open.
pub proof fn more_answers_only_fill_gaps(
  questionnaire: Questionnaire,
  interview: Interview,
  later: Interview,
  columns: [Column],
  later_columns: [Column],
) {
  spec people = interview.people.size

  require columns.size == later_columns.size <= questionnaire.questions.size
  require is_filled(questionnaire, interview, columns),
    is_filled(questionnaire, later, later_columns)
  require later.people.size == people
  require every at in 0..columns.size {
    every person in 0..people {
      entry = entry_at(questionnaire, interview, at, person)
      entry is none or entry_at(questionnaire, later, at, person) == entry
    }
  }

  claim every at in 0..columns.size {
    every person in 0..people {
      meaning.can_become(columns[at][person], later_columns[at][person])
    }
  }

  if columns.size > 0 {
    last = columns.size - 1
    more_answers_only_fill_gaps(
      questionnaire,
      interview,
      later,
      columns[..last],
      later_columns[..last],
    )
    prove every person in 0..people {
      meaning.can_become(columns[last][person], later_columns[last][person])
    } by {
      meaning.decided_is_final(
        questionnaire.questions[last].ask_if,
        view_of(columns[..last], people, person, :skip_rule),
        view_of(later_columns[..last], people, person, :skip_rule),
      )
    }
  }
}

// No answer is waited for in vain. Once a question is being asked, an `is` test of it stays
// undecided only if one answer would pass the test and another would fail it.
pub proof fn only_an_answer_that_matters_is_awaited(
  questionnaire: Questionnaire,
  interview: Interview,
  columns: [Column],
  view: View,
  reference: Reference,
  pattern: Pattern,
) {
  spec person = if reference.whose is :member { view.member } else { view.subject }

  require is_sheet(questionnaire, interview, columns), view.columns == columns
  require reference.question < columns.size, 0 <= person < interview.people.size
  require should_ask(questionnaire, interview, columns, reference.question, person) is :yes

  claim if truth_of(:matches(reference, pattern), view) is :undecided
      or truth_of(:differs(reference, pattern), view) is :undecided {
    (any entry: Entry { meaning.fits(entry.cell(), pattern) })
      and any entry: Entry { meaning.misfits(entry.cell(), pattern) }
  }

  // One of these passes the test, and one fails it.
  number: Number = if pattern is :exactly(:value(wanted)) { wanted } else { 0 }
  entries = [Entry.value(number), Entry.refused, Entry.unknown]
  prove if truth_of(:matches(reference, pattern), view) is :undecided {
    entries.any(entry => meaning.fits(entry.cell(), pattern))
      and entries.any(entry => meaning.misfits(entry.cell(), pattern))
  }
}

// A question for the household is put to all of it or to none of it, and has one cell for all.
pub proof fn household_is_treated_alike(
  questionnaire: Questionnaire,
  interview: Interview,
  columns: [Column],
) {
  require questionnaire.is_well_scoped(), columns.size <= questionnaire.questions.size
  require is_filled(questionnaire, interview, columns)

  claim every at in 0..columns.size {
    every person in 0..interview.people.size {
      if questionnaire.questions[at].scope is :household {
        columns[at][person] == columns[at][0]
          and should_ask(questionnaire, interview, columns, at, person)
            == should_ask(questionnaire, interview, columns, at, 0)
      }
    }
  }

  if columns.size > 0 {
    last = columns.size - 1
    question = questionnaire.questions[last]
    household_is_treated_alike(questionnaire, interview, columns[..last])
    prove every person in 0..interview.people.size {
      if question.scope is :household {
        should_ask(questionnaire, interview, columns, last, person)
          == should_ask(questionnaire, interview, columns, last, 0)
      }
    } by {
      meaning.is_same_for_everyone(
        question.ask_if,
        view_of(columns[..last], interview.people.size, person, :skip_rule),
        view_of(columns[..last], interview.people.size, 0, :skip_rule),
        questionnaire.questions[..last],
        false,
      )
    }
  }
}

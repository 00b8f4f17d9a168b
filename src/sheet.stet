// What an interview's entries amount to under the skip rules: a cell for each question and person.
// Records and warnings are made from these cells, and all of it is worked out afresh after each
// change, so nothing is left over from an answer that has been corrected. Once an interview has
// finished, its records come from its final codes.
part terms/sheet

import json { Json }
import ./codes { Cell, Number }
import ./condition { Column, Pattern, Reference, Truth }
import ./interview { Coded, Entry, Interview, Slot }
import ./meaning { truth_of, View, view_of }
import ./names { Id, Name }
import ./questionnaire { Questionnaire }

// Returns a column for each question. A skip rule sees the cells before it and never the entries,
// so closing a branch also closes every branch that hangs from it.
pub fn fill(questionnaire: Questionnaire, interview: Interview) -> List<Column> {
  claim result.size == questionnaire.questions.size
  claim is_filled(questionnaire, interview, result)

  var columns = List<Column>()
  for at in 0..questionnaire.questions.size {
    invariant columns.size == at and is_filled(questionnaire, interview, columns)

    columns.push(List.filled_by(interview.people.size, person => {
      settle(
        is_asked(questionnaire, interview, columns, person),
        interview.entry(slot_of(questionnaire, at, person)),
      )
    }))
  }

  columns
}

// Says whether a person is asked the question that follows the columns in `earlier`.
fn is_asked(
  questionnaire: Questionnaire,
  interview: Interview,
  earlier: [Column],
  person: Size,
) -> Truth {
  questionnaire.questions[earlier.size].ask_if.truth(
    earlier, interview.people.size, person, :skip_rule,
  )
}

pub fn slot_of(questionnaire: Questionnaire, question: Size, person: Size) -> Slot {
  // Nobody is given another person's answer, or another question's.
  claim result.question == question
  claim if questionnaire.questions[question].scope is :person {
    result.person == person
  } else {
    result.person is none
  }

  match questionnaire.questions[question].scope {
    :household => Slot { question, person: none }
    :person => Slot { question, person }
  }
}

table settle(is_asked: Truth, entry: Entry?) -> Cell {
  :yes       | some(given) => given.cell()
  :yes       | none        => :missing
  :no        | _           => :skipped
  :undecided | _           => :undecided
}

// An answer on a branch that isn't open has no effect on any cell. If `other` has different answers
// there, or none, it's filled in just the same.
pub proof fn closed_answers_have_no_effect(
  questionnaire: Questionnaire,
  interview: Interview,
  other: Interview,
  columns: [Column],
  other_columns: [Column],
) {
  require columns.size == other_columns.size <= questionnaire.questions.size
  require is_filled(questionnaire, interview, columns),
    is_filled(questionnaire, other, other_columns)
  require other.people.size == interview.people.size
  require every at in 0..columns.size {
    every person in 0..interview.people.size {
      if should_ask(questionnaire, interview, columns, at, person) is :yes {
        entry_at(questionnaire, other, at, person) == entry_at(questionnaire, interview, at, person)
      }
    }
  }

  claim columns == other_columns

  if columns.size > 0 {
    last = columns.size - 1
    closed_answers_have_no_effect(
      questionnaire,
      interview,
      other,
      columns[..last],
      other_columns[..last],
    )
  }
}

// Answering more questions only fills gaps. It never changes a code, or closes a branch that's
// open.
pub proof fn more_answers_only_fill_gaps(
  questionnaire: Questionnaire,
  interview: Interview,
  later: Interview,
  columns: [Column],
  later_columns: [Column],
) {
  spec people = interview.people.size

  require columns.size == later_columns.size <= questionnaire.questions.size
  require is_filled(questionnaire, interview, columns),
    is_filled(questionnaire, later, later_columns)
  require later.people.size == people
  require every at in 0..columns.size {
    every person in 0..people {
      entry = entry_at(questionnaire, interview, at, person)
      entry is none or entry_at(questionnaire, later, at, person) == entry
    }
  }

  claim every at in 0..columns.size {
    every person in 0..people {
      meaning.can_become(columns[at][person], later_columns[at][person])
    }
  }

  if columns.size > 0 {
    last = columns.size - 1
    more_answers_only_fill_gaps(
      questionnaire,
      interview,
      later,
      columns[..last],
      later_columns[..last],
    )
    prove every person in 0..people {
      meaning.can_become(columns[last][person], later_columns[last][person])
    } by {
      meaning.decided_is_final(
        questionnaire.questions[last].ask_if,
        view_of(columns[..last], people, person, :skip_rule),
        view_of(later_columns[..last], people, person, :skip_rule),
      )
    }
  }
}

// No answer is waited for in vain. Once a question is being asked, an `is` test of it stays
// undecided only if one answer would pass the test and another would fail it.
pub proof fn only_an_answer_that_matters_is_awaited(
  questionnaire: Questionnaire,
  interview: Interview,
  columns: [Column],
  view: View,
  reference: Reference,
  pattern: Pattern,
) {
  spec person = if reference.whose is :member { view.member } else { view.subject }

  require is_sheet(questionnaire, interview, columns), view.columns == columns
  require reference.question < columns.size, 0 <= person < interview.people.size
  require should_ask(questionnaire, interview, columns, reference.question, person) is :yes

  claim if truth_of(:matches(reference, pattern), view) is :undecided
      or truth_of(:differs(reference, pattern), view) is :undecided {
    (any entry: Entry { meaning.fits(entry.cell(), pattern) })
      and any entry: Entry { meaning.misfits(entry.cell(), pattern) }
  }

  // One of these passes the test, and one fails it.
  number: Number = if pattern is :exactly(:value(wanted)) { wanted } else { 0 }
  entries = [Entry.value(number), Entry.refused, Entry.unknown]
  prove if truth_of(:matches(reference, pattern), view) is :undecided {
    entries.any(entry => meaning.fits(entry.cell(), pattern))
      and entries.any(entry => meaning.misfits(entry.cell(), pattern))
  }
}

// A question for the household is put to all of it or to none of it, and has one cell for all.
pub proof fn household_is_treated_alike(
  questionnaire: Questionnaire,
  interview: Interview,
  columns: [Column],
) {
  require questionnaire.is_well_scoped(), columns.size <= questionnaire.questions.size
  require is_filled(questionnaire, interview, columns)

  claim every at in 0..columns.size {
    every person in 0..interview.people.size {
      if questionnaire.questions[at].scope is :household {
        columns[at][person] == columns[at][0]
          and should_ask(questionnaire, interview, columns, at, person)
            == should_ask(questionnaire, interview, columns, at, 0)
      }
    }
  }

  if columns.size > 0 {
    last = columns.size - 1
    question = questionnaire.questions[last]
    household_is_treated_alike(questionnaire, interview, columns[..last])
    prove every person in 0..interview.people.size {
      if question.scope is :household {
        should_ask(questionnaire, interview, columns, last, person)
          == should_ask(questionnaire, interview, columns, last, 0)
      }
    } by {
      meaning.is_same_for_everyone(
        question.ask_if,
        view_of(columns[..last], interview.people.size, person, :skip_rule),
        view_of(columns[..last], interview.people.size, 0, :skip_rule),
        questionnaire.questions[..last],
        false,
      )
    }
  }
}

// ## Records

// One person's answers and the household's, in the questionnaire's order.
pub data Record { person: Id, codes: Map<Name, Number> }

pub Record is Json

// These are the final codes if there are any, or else those that the cells have now.
pub fn codes_of(questionnaire: Questionnaire, interview: Interview) -> Coded {
  claim match interview.final_codes() {
    some(final_codes) => result == final_codes
    none => result.rows.size == interview.people.size and every person, row in result.rows {
      row.size == questionnaire.questions.size and every at, code in row {
        questionnaire.codes.stands_for(code, fill(questionnaire, interview)[at][person])
      }
    }
  }

  if interview.final_codes() is some(final_codes) { return final_codes }
  columns = fill(questionnaire, interview)
  rows = List.filled_by(interview.people.size, person => {
    columns.map(column => questionnaire.codes.encode(column[person]))
  })

  Coded { rows }
}

pub fn records(questionnaire: Questionnaire, interview: Interview) -> List<Record> {
  claim result.size == interview.people.size
  claim every at, person in interview.people { result[at].person == person.id }

  claim every person, record in result {
    every at, question in questionnaire.questions {
      record.codes.get(question.name) is some(code)
        and codes_of(questionnaire, interview).rows.get(person)?.get(at) == code
    }
  }

  // A record has nothing else in it.
  claim every record in result { has_only_questions(record.codes, questionnaire) }

  Coded { rows } = codes_of(questionnaire, interview)
  List.filled_by(interview.people.size, person => {
    Record { person: interview.people[person].id, codes: by_name(questionnaire, rows[person]) }
  })
}

fn by_name(questionnaire: Questionnaire, row: [Number]) -> Map<Name, Number> {
  require row.size == questionnaire.questions.size

  claim every at, question in questionnaire.questions { result.get(question.name) == row[at] }
  claim has_only_questions(result, questionnaire)

  var coded = Map<Name, Number>()
  for at, question in questionnaire.questions { coded[question.name] = row[at] }

  coded
}

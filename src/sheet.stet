// What an interview's entries amount to under the skip rules: a cell for each question and person.
// Records and warnings are made from these cells, and all of it is worked out afresh after each
// change, so nothing is left over from an answer that has been corrected. Once an interview has
// finished, its records come from its final codes.
part terms/sheet, proofs/sheet

import json { Json }
import ./codes { Cell, Number }
import ./condition { Column, Pattern, Reference, Truth }
import ./interview { Coded, Entry, Interview, Slot }
import ./meaning { truth_of, View, view_of }
import ./names { Id, Name }
import ./questionnaire { Questionnaire }

// Returns a column for each question. A skip rule sees the cells before it and never the entries,
// so closing a branch also closes every branch that hangs from it.
pub fn fill(questionnaire: Questionnaire, interview: Interview) -> List<Column> {
  claim result.size == questionnaire.questions.size
  claim is_filled(questionnaire, interview, result)

  var columns = List<Column>()
  for at in 0..questionnaire.questions.size {
    invariant columns.size == at and is_filled(questionnaire, interview, columns)

    columns.push(List.filled_by(interview.people.size, person => {
      settle(
        evaluate_skip_rule(questionnaire, interview, columns, person),
        interview.entry(slot_of(questionnaire, at, person)),
      )
    }))
  }

  columns
}

// Says whether a person is asked the question that follows the columns in `earlier`.
fn evaluate_skip_rule(
  questionnaire: Questionnaire,
  interview: Interview,
  earlier: [Column],
  person: Size,
) -> Truth {
  questionnaire.questions[earlier.size].ask_if.truth(
    earlier, interview.people.size, person, :skip_rule,
  )
}

pub fn slot_of(questionnaire: Questionnaire, question: Size, person: Size) -> Slot {
  // Nobody is given another person's answer, or another question's.
  claim result.question == question
  claim if questionnaire.questions[question].scope is :person {
    result.person == person
  } else {
    result.person is none
  }

  match questionnaire.questions[question].scope {
    :household => Slot { question, person: none }
    :person => Slot { question, person }
  }
}

table settle(is_asked: Truth, entry: Entry?) -> Cell {
  :yes       | some(given) => given.cell()
  :yes       | none        => :missing
  :no        | _           => :skipped
  :undecided | _           => :undecided
}

// ## Records

// One person's answers and the household's, in the questionnaire's order.
pub data Record { person: Id, codes: Map<Name, Number> }

pub Record is Json

// These are the final codes if there are any, or else those that the cells have now.
pub fn codes_of(questionnaire: Questionnaire, interview: Interview) -> Coded {
  claim match interview.final_codes() {
    some(final_codes) => result == final_codes
    none => result.rows.size == interview.people.size and every person, row in result.rows {
      row.size == questionnaire.questions.size and every at, code in row {
        questionnaire.codes.stands_for(code, fill(questionnaire, interview)[at][person])
      }
    }
  }

  if interview.final_codes() is some(final_codes) { return final_codes }
  columns = fill(questionnaire, interview)
  rows = List.filled_by(interview.people.size, person => {
    columns.map(column => questionnaire.codes.encode(column[person]))
  })

  Coded { rows }
}

pub fn records(questionnaire: Questionnaire, interview: Interview) -> List<Record> {
  claim result.size == interview.people.size
  claim every at, person in interview.people { result[at].person == person.id }

  claim every person, record in result {
    every at, question in questionnaire.questions {
      record.codes.get(question.name) is some(code)
        and codes_of(questionnaire, interview).rows.get(person)?.get(at) == code
    }
  }

  // A record has nothing else in it.
  claim every record in result { has_only_questions(record.codes, questionnaire) }

  Coded { rows } = codes_of(questionnaire, interview)
  List.filled_by(interview.people.size, person => {
    Record { person: interview.people[person].id, codes: by_name(questionnaire, rows[person]) }
  })
}

fn by_name(questionnaire: Questionnaire, row: [Number]) -> Map<Name, Number> {
  require row.size == questionnaire.questions.size

  claim every at, question in questionnaire.questions { result.get(question.name) == row[at] }
  claim has_only_questions(result, questionnaire)

  var coded = Map<Name, Number>()
  for at, question in questionnaire.questions { coded[question.name] = row[at] }

  coded
}

// What an interview's entries amount to: a cell for each question and person.
import json { Json }
import ./codes { Cell, Number }
import ./interview { Interview, Slot }
import ./names { Id, Name }
import ./questionnaire { Questionnaire }

// A question's cell for each person. If it's for the household, they all get the same one.
pub type Column = List<Cell>

pub fn fill(questionnaire: Questionnaire, interview: Interview) -> List<Column> {
  var columns = List<Column>()
  for at, question in questionnaire.questions {
    columns.push(List.filled_by(interview.people.size, person => {
      slot = Slot { question: at, person: if question.scope is :person { person } else { none } }
      interview.entry(slot).map(entry => entry.cell()) else :missing
    }))
  }

  columns
}

// One person's answers and the household's, in the questionnaire's order.
pub data Record { person: Id, codes: Map<Name, Number> }

pub Record is Json

pub fn records(questionnaire: Questionnaire, interview: Interview) -> List<Record> {
  claim result.size == interview.people.size
  claim every at, person in interview.people { result[at].person == person.id }

  columns = fill(questionnaire, interview)
  List.filled_by(interview.people.size, person => {
    Record { person: interview.people[person].id, codes: codes_of(questionnaire, columns, person) }
  })
}

fn codes_of(questionnaire: Questionnaire, columns: [Column], person: Size) -> Map<Name, Number> {
  var coded = Map<Name, Number>()
  for at, question in questionnaire.questions {
    coded[question.name] = questionnaire.codes.encode(columns[at][person])
  }

  coded
}

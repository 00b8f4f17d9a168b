// The answers behind a check, which an interviewer reads back to the respondent.
import json { Json }
import ./codes { Number }
import ./condition { Reference }
import ./interview { Interview, Site, Slot }
import ./names { Id, Name }
import ./questionnaire { Questionnaire }
import ./sheet

// There's no person if the question is for the household.
pub data CodedAnswer { question: Name, person: Id?, code: Number }

pub CodedAnswer is Json

pub fn answers_behind(
  site: Site,
  questionnaire: Questionnaire,
  interview: Interview,
) -> List<CodedAnswer> {
  coded = sheet.codes_of(questionnaire, interview)
  slots_behind(site, questionnaire, interview).map(slot => CodedAnswer {
    question: questionnaire.questions[slot.question].name,
    person: slot.person.map(person => interview.people[person].id),
    code: coded.rows[slot.person else 0][slot.question],
  })
}

// Returns them in the questionnaire's order, and then the people's.
pub fn slots_behind(site: Site, questionnaire: Questionnaire, interview: Interview) -> List<Slot> {
  var named = Set<Reference>(), slots = List<Slot>()
  questionnaire.checks[site.check].conflict_if.add_references(edit named)
  for at, question in questionnaire.questions {
    is_everyones = named.has(Reference { question: at, whose: :member })
    if is_everyones and question.scope is :person {
      for person in 0..interview.people.size { slots.push(Slot { question: at, person }) }
    } else if is_everyones or named.has(Reference { question: at, whose: :subject }) {
      slots.push(sheet.slot_of(questionnaire, at, site.subject))
    }
  }

  slots
}

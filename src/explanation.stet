// The answers behind a check, which an interviewer reads back to the respondent.
part terms/explanation

import json { Json }
import ./codes { Number }
import ./condition { Reference }
import ./interview { Interview, Site, Slot }
import ./meaning
import ./names { Id, Name }
import ./questionnaire { Questionnaire }
import ./sheet

// There's no person if the question is for the household.
pub data CodedAnswer { question: Name, person: Id?, code: Number }

pub CodedAnswer is Json

pub fn answers_behind(
  site: Site,
  questionnaire: Questionnaire,
  interview: Interview,
) -> List<CodedAnswer> {
  spec slots = slots_behind(site, questionnaire, interview)

  // Each has the names and the code that the records have.
  claim result.size == slots.size and every at, slot in slots {
    questionnaire.questions.get(slot.question)?.name == result[at].question
      and sheet.codes_of(questionnaire, interview).rows.get(slot.person else 0)?.get(slot.question)
        == result[at].code
      and match slot.person {
        some(person) =>
          person < interview.people.size and result[at].person == interview.people[person].id
        none => result[at].person is none
      }
  }

  coded = sheet.codes_of(questionnaire, interview)
  slots_behind(site, questionnaire, interview).map(slot => CodedAnswer {
    question: questionnaire.questions[slot.question].name,
    person: slot.person.map(person => interview.people[person].id),
    code: coded.rows[slot.person else 0][slot.question],
  })
}

pub fn slots_behind(site: Site, questionnaire: Questionnaire, interview: Interview) -> List<Slot> {
  claim every slot: Slot {
    result.has(slot) == is_behind(slot, site, questionnaire, interview)
  }

  // Each is listed once, in the questionnaire's order and then the people's.
  claim every later in 0..result.size {
    every earlier in 0..later {
      comes_before(result[earlier], result[later].question, result[later].person else 0)
    }
  }

  var named = Set<Reference>(), slots = List<Slot>()
  questionnaire.checks[site.check].conflict_if.add_references(edit named)
  for at, question in questionnaire.questions {
    // It has the answers to the earlier questions, and the inner loop adds one person's at a time.
    invariant every slot: Slot {
      slots.has(slot) == (slot.question < at and is_behind(slot, site, questionnaire, interview))
    }

    is_everyones = named.has(Reference { question: at, whose: :member })
    if is_everyones and question.scope is :person {
      for person in 0..interview.people.size {
        invariant every slot: Slot {
          slots.has(slot)
            == (comes_before(slot, at, person) and is_behind(slot, site, questionnaire, interview))
        }

        slots.push(Slot { question: at, person })
      }
    } else if is_everyones or named.has(Reference { question: at, whose: :subject }) {
      slots.push(sheet.slot_of(questionnaire, at, site.subject))
    }
  }

  slots
}

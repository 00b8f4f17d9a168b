// Entering an answer, correcting it, and taking it back.
import ./interview { Entry, Interview }
import ./names { Id }
import ./protocol { Answer, Clear }
import ./questionnaire { Questionnaire }

pub fn enter_answer(questionnaire: Questionnaire, edit draft: Interview, answer: Answer) {
  claim if succeeds { is_answered(answer, questionnaire, old draft, draft) }

  // A valid answer is only refused once the interview has finished.
  claim if answer.given() returns given {
    every question in questionnaire.questions {
      every entry: Entry {
        if question.name == answer.question and given.means(entry, question) {
          succeeds
            == (not old draft.is_finished
              and (old draft).can_ask(questionnaire, answer.question, answer.person))
        }
      }
    }
  }

  slot = draft.slot(questionnaire, answer.question, answer.person)
  draft.enter(slot, interview.entry_for(questionnaire.questions[slot.question], answer.given()))
}

pub fn clear_answer(questionnaire: Questionnaire, edit draft: Interview, clear: Clear) {
  claim if succeeds { is_cleared(clear, questionnaire, old draft, draft) }
  claim succeeds
    == (not old draft.is_finished
      and (old draft).can_ask(questionnaire, clear.question, clear.person))

  draft.enter(draft.slot(questionnaire, clear.question, clear.person), none)
}

// The question and the person that the request names have its answer, and nothing else has changed.
pub spec fn is_answered(
  answer: Answer,
  questionnaire: Questionnaire,
  before: Interview,
  after: Interview,
) -> Bool {
  answer.given() returns given
    and questionnaire.questions.find_where(question => question.name == answer.question) is some(at)
    and after.entered(at, answer.person) is some(entry)
    and given.means(entry, questionnaire.questions[at])
    and differ_only_at(before, after, at, answer.person)
}

pub spec fn is_cleared(
  clear: Clear,
  questionnaire: Questionnaire,
  before: Interview,
  after: Interview,
) -> Bool {
  questionnaire.questions.find_where(question => question.name == clear.question) is some(at)
    and after.entered(at, clear.person) is none
    and differ_only_at(before, after, at, clear.person)
}

spec fn differ_only_at(before: Interview, after: Interview, question: Size, person: Id?) -> Bool {
  after.has_same_roster(before) and every other_question: Size, other_person: Id? {
    (other_question == question and other_person == person)
      or after.entered(other_question, other_person) == before.entered(other_question, other_person)
  }
}

// Entering an answer, correcting it, and taking it back.
part terms/answering

import ./interview { Entry, Interview }
import ./names { Id }
import ./protocol { Answer, Clear }
import ./questionnaire { Questionnaire }

pub fn enter_answer(questionnaire: Questionnaire, edit draft: Interview, answer: Answer) {
  claim if succeeds { is_answered(answer, questionnaire, old draft, draft) }

  // A valid answer is only refused once the interview has finished.
  claim if answer.given() returns given {
    every question in questionnaire.questions {
      every entry: Entry {
        if question.name == answer.question and given.means(entry, question) {
          succeeds
            == (not old draft.is_finished
              and (old draft).can_ask(questionnaire, answer.question, answer.person))
        }
      }
    }
  }

  slot = draft.slot(questionnaire, answer.question, answer.person)
  draft.enter(slot, interview.entry_for(questionnaire.questions[slot.question], answer.given()))
}

pub fn clear_answer(questionnaire: Questionnaire, edit draft: Interview, clear: Clear) {
  claim if succeeds { is_cleared(clear, questionnaire, old draft, draft) }
  claim succeeds
    == (not old draft.is_finished
      and (old draft).can_ask(questionnaire, clear.question, clear.person))

  draft.enter(draft.slot(questionnaire, clear.question, clear.person), none)
}

// Carries out requests. A change is on disk before its reply is returned.
import server/rules
import ./interview { Interview }
import ./names { Id }
import ./protocol { Answer, Records, Reply, Request }
import ./questionnaire { Questionnaire }
import ./rejection { Rejection }
import ./sheet
import ./state { database, Case }

pub fn run(request: Request) -> Reply {
  match request {
    :define(define) => {
      questionnaire = Frozen.of(Questionnaire(define.definition))
      database.change(
        rules.no_caller(),
        (state, _) => state.define(define.questionnaire, questionnaire),
      )
      :ok
    }
    :start(start) => {
      started = Interview(start.questionnaire, start.people)
      database.change(rules.no_caller(), (state, _) => state.start(start.interview, started))
      :ok
    }
    :answer(answer) => {
      _ = revise(
        answer.interview,
        (questionnaire, draft) => enter(questionnaire, edit draft, answer),
      )
      :ok
    }
    :clear(clear) => {
      _ = revise(clear.interview, (questionnaire, draft) => {
        draft.enter(draft.slot(questionnaire, clear.question, clear.person), none)
      })

      :ok
    }
    :finish(finish) => {
      case = revise(finish.interview, (_, draft) => draft.finish())
      :records(Records { records: sheet.records(case.questionnaire, case.interview) })
    }
  }
}

fn enter(questionnaire: Questionnaire, edit draft: Interview, answer: Answer) {
  slot = draft.slot(questionnaire, answer.question, answer.person)
  draft.enter(slot, interview.entry_for(questionnaire.questions[slot.question], answer.given()))
}

fn revise(
  id: Id,
  make_edit: pure fn(Questionnaire, edit Interview) fails Rejection uses nothing,
) -> Case {
  database.change(rules.no_caller(), (state, _) => state.revise(id, make_edit))
}

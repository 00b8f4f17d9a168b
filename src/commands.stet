// Carries out requests. A change is on disk before its outcome is returned.
import cores
import server/listener
import server/rules
import ./interview { Interview }
import ./names { Id }
import ./outcome { Outcome }
import ./protocol { Request }
import ./questionnaire { Questionnaire }
import ./rejection { Rejection }
import ./review { Review }
import ./state { database, Revision, State }

pub fn run(request: Request) -> Outcome {
  match request {
    :define(define) => {
      checked = compute(() => Frozen.of(Questionnaire(define.definition)))
      database.change(rules.no_caller(), (state, _) => state.define(define.questionnaire, checked))
      :done
    }
    :start(start) => {
      started = Interview(start.questionnaire, start.people)
      :revised(
        database.change(rules.no_caller(), (state, _) => state.start(start.interview, started))
      )
    }
    :add_person(member) =>
      :revised(revise(member.interview, (_, draft) => draft.add_person(member.person)))
    :remove_person(member) =>
      :revised(revise(member.interview, (_, draft) => draft.remove_person(member.person)))
    :answer(answer) => :revised(revise(answer.interview, (questionnaire, draft) => {
      slot = draft.slot(questionnaire, answer.question, answer.person)
      draft.enter(slot, interview.entry_for(questionnaire.questions[slot.question], answer.given()))
    }))
    :clear(clear) => :revised(revise(clear.interview, (questionnaire, draft) => {
      draft.enter(draft.slot(questionnaire, clear.question, clear.person), none)
    }))
    :status(target) => :inspected(database.state().case(target.interview))
    :finish(finish) => {
      revision = revise(finish.interview, (questionnaire, draft) => {
        if not finish.force and not draft.is_finished {
          check_is_clean(Review(questionnaire, draft))
        }

        draft.finish()
      })

      :finished(revision.case())
    }
    :delete_interview(target) => delete(state => state.delete_interview(target.interview))
    :delete_questionnaire(target) =>
      delete(state => state.delete_questionnaire(target.questionnaire))
  }
}

// This is the last chance to put something right while the respondent is still on the phone.
fn check_is_clean(last_look: Review) {
  if not last_look.is_clean() {
    fail Rejection(:unresolved, "there are warnings or unanswered questions")
  }
}

fn revise(
  id: Id,
  make_edit: pure fn(Questionnaire, edit Interview) fails Rejection uses nothing,
) -> Revision {
  database.change(rules.no_caller(), (state, _) => state.revise(id, make_edit))
}

fn delete(remove: pure fn(edit State) fails Rejection uses nothing) -> Outcome {
  database.change(rules.no_caller(), (state, tx) => {
    tx.allow_when_full()  // This is how a client makes room.
    remove(edit state)
  })

  :done
}

// Runs `work` without holding up other connections.
pub fn compute<T: Copy + Owned, E: Copy>(work: pure fn() -> T fails E) -> T {
  cores.compute(work) else fail listener.EndReason.aborted  // The connection has been canceled.
}

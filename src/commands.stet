// Carries out requests. A change is on disk before its reply is returned.
import cores
import server/listener
import server/rules
import ./interview { Interview }
import ./names { Id }
import ./protocol { Answer, Progress, Records, Reply, Request, Status }
import ./questionnaire { Questionnaire }
import ./rejection { Rejection }
import ./review { Review }
import ./sheet
import ./state { database, Case, Revision, State }

pub fn run(request: Request) -> Reply {
  match request {
    :define(define) => {
      checked = compute(() => Frozen.of(Questionnaire(define.definition)))
      database.change(rules.no_caller(), (state, _) => state.define(define.questionnaire, checked))
      :ok
    }
    :start(start) => {
      started = Interview(start.questionnaire, start.people)
      report(
        database.change(rules.no_caller(), (state, _) => state.start(start.interview, started))
      )
    }
    :add_person(member) =>
      report(revise(member.interview, (_, draft) => draft.add_person(member.person)))
    :remove_person(member) =>
      report(revise(member.interview, (_, draft) => draft.remove_person(member.person)))
    :answer(answer) => report(revise(answer.interview, (questionnaire, draft) => {
      slot = draft.slot(questionnaire, answer.question, answer.person)
      draft.enter(slot, interview.entry_for(questionnaire.questions[slot.question], answer.given()))
    }))
    :clear(clear) => report(revise(clear.interview, (questionnaire, draft) => {
      draft.enter(draft.slot(questionnaire, clear.question, clear.person), none)
    }))
    :status(target) => {
      case = database.state().case(target.interview)
      compute(() => status_of(case))
    }
    :finish(finish) => {
      revision = revise(finish.interview, (questionnaire, draft) => {
        if not finish.force and not draft.is_finished {
          check_is_clean(Review(questionnaire, draft))
        }

        draft.finish()
      })

      compute(() => records_of(revision.questionnaire, revision.after))
    }
    :delete_interview(target) => delete(state => state.delete_interview(target.interview))
    :delete_questionnaire(target) =>
      delete(state => state.delete_questionnaire(target.questionnaire))
  }
}

// This is the last chance to put something right while the respondent is still on the phone.
fn check_is_clean(last_look: Review) {
  if not last_look.is_clean() {
    fail Rejection(:unresolved, "there are warnings or unanswered questions")
  }
}

fn revise(
  id: Id,
  make_edit: pure fn(Questionnaire, edit Interview) fails Rejection uses nothing,
) -> Revision {
  database.change(rules.no_caller(), (state, _) => state.revise(id, make_edit))
}

fn delete(remove: pure fn(edit State) fails Rejection uses nothing) -> Reply {
  database.change(rules.no_caller(), (state, tx) => {
    tx.allow_when_full()  // This is how a client makes room.
    remove(edit state)
  })

  :ok
}

// Runs `work` without holding up other connections.
fn compute<T: Copy + Owned, E: Copy>(work: pure fn() -> T fails E) -> T {
  cores.compute(work) else fail listener.EndReason.aborted  // The connection has been canceled.
}

fn report(revision: Revision) -> Reply { compute(() => :progress(progress_of(revision))) }

fn progress_of(revision: Revision) -> Progress {
  now = Review(revision.questionnaire, revision.after)
  earlier =
    revision.before.map(before => Review(revision.questionnaire, before).warnings) else Set()
  changes = review.changes(earlier, now.warnings)
  Progress {
    raised: changes.raised,
    withdrawn: changes.withdrawn,
    warnings: now.warnings,
    next: now.next,
    set_aside: now.set_aside,
  }
}

fn status_of(case: Case) -> Reply {
  Review { warnings, next, set_aside } = Review(case.questionnaire, case.interview)
  draft = sheet.records(case.questionnaire, case.interview)
  :status(Status { finished: case.interview.is_finished, warnings, next, set_aside, draft })
}

fn records_of(questionnaire: Questionnaire, finished: Interview) -> Reply {
  :records(Records {
    records: sheet.records(questionnaire, finished),
    warnings: Review(questionnaire, finished).warnings,
  })
}

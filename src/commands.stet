// Routes each request to the code that does its work. A change is on disk before its outcome is
// returned.
part terms/commands

import cores
import server/listener
import server/rules
import ./answering
import ./confirmation
import ./copying
import ./finishing
import ./interview { Interview, Topic }
import ./memory
import ./names { Id }
import ./outcome { Outcome }
import ./protocol { Request }
import ./questionnaire { Questionnaire }
import ./rejection { Rejection }
import ./sheet
import ./state { database, Revision, State }

pub fn perform(request: Request) -> Outcome {
  // A request only reaches the interview that it names.
  claim before State.revise(_, id, _) { interview_of(request) == id }
  claim before State.start(_, id, _) { interview_of(request) == id }
  claim before State.case(_, id) { interview_of(request) == id }
  claim before State.delete_interview(_, id) {
    request is :delete_interview(target) and target.interview == id
  }

  claim if succeeds and request is :answer(answer) {
    result is :revised(revision)
      and revision.before is some(before)
      and answering.is_answered(answer, revision.questionnaire, before, revision.after)
  }

  claim if succeeds and request is :clear(clear) {
    result is :revised(revision)
      and revision.before is some(before)
      and answering.is_cleared(clear, revision.questionnaire, before, revision.after)
  }

  claim if succeeds and request is :copy_answers(wanted) {
    result is :revised(revision)
      and revision.before is some(before)
      and copying.is_copied(
        wanted,
        revision.questionnaire,
        before,
        sheet.fill(revision.questionnaire, before),
        revision.after,
      )
  }

  claim if succeeds and request is :explain(target) {
    result is :explained(case, site)
      and case.interview.site(case.questionnaire, Topic {
        check: target.check,
        person: target.person,
      }) == site
  }

  // No request confirms anything, or changes a note, but a `confirm` for that check and person.
  claim if succeeds and result is :revised(revision) and revision.before is some(before) {
    every topic, note in revision.after.confirmations {
      before.confirmations.get(topic) == note
        or (request is :confirm(confirm)
          and (confirm.check, confirm.person, confirm.note) == (topic.check, topic.person, note))
    }
  }

  claim before finishing.finish_interview(_, _, force) {
    request is :finish(finish) and force == finish.force
  }

  claim if succeeds and result is :finished(case) {
    case.interview.is_finished and finishing.finish_interview called
  }

  match request {
    :define(define) => {
      checked = compute(() => Frozen.of(Questionnaire(define.definition)))
      usage = memory.usage()
      database.change(
        rules.no_caller(),
        (state, _) => state.define(define.questionnaire, checked, usage),
      )
      :done
    }
    :start(start) => {
      started = Interview(start.questionnaire, start.people)
      usage = memory.usage()
      :revised(
        database.change(
          rules.no_caller(),
          (state, _) => state.start(start.interview, started, usage),
        )
      )
    }
    :add_person(member) =>
      :revised(revise(member.interview, (_, draft) => draft.add_person(member.person)))
    :remove_person(member) =>
      :revised(revise(member.interview, (_, draft) => draft.remove_person(member.person)))
    :answer(answer) => :revised(revise(answer.interview, (questionnaire, draft) => {
      answering.enter_answer(questionnaire, edit draft, answer)
    }))
    :clear(clear) => :revised(revise(clear.interview, (questionnaire, draft) => {
      answering.clear_answer(questionnaire, edit draft, clear)
    }))
    :copy_answers(wanted) => :revised(revise(wanted.interview, (questionnaire, draft) => {
      copying.copy_answers(questionnaire, edit draft, wanted)
    }))
    :explain(target) => {
      case = database.state().case(target.interview)
      site = case.interview.site(case.questionnaire, target.topic())
      :explained(case, site)
    }
    :confirm(confirm) => :revised(revise(confirm.interview, (questionnaire, draft) => {
      confirmation.confirm(questionnaire, edit draft, confirm.topic(), confirm.note)
    }))
    :unconfirm(target) => :revised(revise(target.interview, (questionnaire, draft) => {
      confirmation.unconfirm(questionnaire, edit draft, target.topic())
    }))
    :status(target) => :inspected(database.state().case(target.interview))
    :finish(finish) => {
      revision = revise(finish.interview, (questionnaire, draft) => {
        finishing.finish_interview(questionnaire, edit draft, finish.force)
      })

      :finished(revision.case())
    }
    :delete_interview(target) => delete(state => state.delete_interview(target.interview))
    :delete_questionnaire(target) =>
      delete(state => state.delete_questionnaire(target.questionnaire))
  }
}

// This is inline so that the proofs of `perform` can follow each edit into the store.
inline fn revise(
  id: Id,
  make_edit: pure fn(Questionnaire, edit Interview) fails Rejection uses nothing,
) -> Revision {
  claim before State.revise(_, reached, _) { reached == id }
  claim before State.case(_, reached) { reached == id }

  database.change(rules.no_caller(), (state, _) => state.revise(id, make_edit))
}

fn delete(remove: pure fn(edit State) fails Rejection uses nothing) -> Outcome {
  database.change(rules.no_caller(), (state, tx) => {
    tx.allow_when_full()  // This is how a client makes room.
    remove(edit state)
  })

  :done
}

// Runs `work` without holding up other connections.
pub fn compute<T: Copy + Owned, E: Copy>(work: pure fn() -> T fails E) -> T {
  cores.compute(work) else fail listener.EndReason.aborted  // The connection has been canceled.
}

// Carries out requests. A change is on disk before its outcome is returned.
import cores
import server/listener
import server/rules
import ./confirmation
import ./copying
import ./interview { Entry, Interview, Slot, Topic }
import ./memory
import ./names { Id }
import ./outcome { Outcome }
import ./protocol { Answer, Clear, Request }
import ./questionnaire { Questionnaire }
import ./rejection { Rejection }
import ./review { Review }
import ./sheet
import ./state { database, Revision, State }

// `reserve` waits for memory. It's called before the interview is read, since a crowd of requests
// that each held a copy while they waited would leave no room for any of them.
pub fn run(request: Request, reserve: fn(Size) fails listener.EndReason) -> Outcome {
  claim before perform(performed) { identical(performed, request) }
  claim if succeeds {
    any perform(_) returned outcome { identical(outcome, result) }
  }

  if memory_needed(request) is some(bytes) { reserve(bytes) }
  perform(request)
}

fn perform(request: Request) -> Outcome {
  // A request only reaches the interview that it names.
  claim before State.revise(_, id, _) { interview_of(request) == id }
  claim before State.start(_, id, _) { interview_of(request) == id }
  claim before State.case(_, id) { interview_of(request) == id }
  claim before State.delete_interview(_, id) {
    request is :delete_interview(target) and target.interview == id
  }

  claim if succeeds and request is :answer(answer) {
    result is :revised(revision)
      and revision.before is some(before)
      and is_answered(answer, revision.questionnaire, before, revision.after)
  }

  claim if succeeds and request is :clear(clear) {
    result is :revised(revision)
      and revision.before is some(before)
      and is_cleared(clear, revision.questionnaire, before, revision.after)
  }

  claim if succeeds and request is :copy_answers(wanted) {
    result is :revised(revision)
      and revision.before is some(before)
      and copying.is_copied(
        wanted,
        revision.questionnaire,
        before,
        sheet.fill(revision.questionnaire, before),
        revision.after,
      )
  }

  claim if succeeds and request is :explain(target) {
    result is :explained(case, site)
      and case.interview.site(case.questionnaire, Topic {
        check: target.check,
        person: target.person,
      }) == site
  }

  // No request confirms anything, or changes a note, but a `confirm` for that check and person.
  claim if succeeds and result is :revised(revision) and revision.before is some(before) {
    every topic, note in revision.after.confirmations {
      before.confirmations.get(topic) == note
        or (request is :confirm(confirm)
          and (confirm.check, confirm.person, confirm.note) == (topic.check, topic.person, note))
    }
  }

  claim before finish_interview(_, _, force) {
    request is :finish(finish) and force == finish.force
  }

  claim if succeeds and result is :finished(case) {
    case.interview.is_finished and finish_interview called
  }

  match request {
    :define(define) => {
      checked = compute(() => Frozen.of(Questionnaire(define.definition)))
      usage = memory.usage()
      database.change(
        rules.no_caller(),
        (state, _) => state.define(define.questionnaire, checked, usage),
      )
      :done
    }
    :start(start) => {
      started = Interview(start.questionnaire, start.people)
      usage = memory.usage()
      :revised(
        database.change(
          rules.no_caller(),
          (state, _) => state.start(start.interview, started, usage),
        )
      )
    }
    :add_person(member) =>
      :revised(revise(member.interview, (_, draft) => draft.add_person(member.person)))
    :remove_person(member) =>
      :revised(revise(member.interview, (_, draft) => draft.remove_person(member.person)))
    :answer(answer) => :revised(revise(answer.interview, (questionnaire, draft) => {
      enter_answer(questionnaire, edit draft, answer)
    }))
    :clear(clear) => :revised(revise(clear.interview, (questionnaire, draft) => {
      clear_answer(questionnaire, edit draft, clear)
    }))
    :copy_answers(wanted) => :revised(revise(wanted.interview, (questionnaire, draft) => {
      copying.copy_answers(questionnaire, edit draft, wanted)
    }))
    :explain(target) => {
      case = database.state().case(target.interview)
      site = case.interview.site(case.questionnaire, target.topic())
      :explained(case, site)
    }
    :confirm(confirm) => :revised(revise(confirm.interview, (questionnaire, draft) => {
      confirmation.confirm(questionnaire, edit draft, confirm.topic(), confirm.note)
    }))
    :unconfirm(target) => :revised(revise(target.interview, (questionnaire, draft) => {
      confirmation.unconfirm(questionnaire, edit draft, target.topic())
    }))
    :status(target) => :inspected(database.state().case(target.interview))
    :finish(finish) => {
      revision = revise(finish.interview, (questionnaire, draft) => {
        finish_interview(questionnaire, edit draft, finish.force)
      })

      :finished(revision.case())
    }
    :delete_interview(target) => delete(state => state.delete_interview(target.interview))
    :delete_questionnaire(target) =>
      delete(state => state.delete_questionnaire(target.questionnaire))
  }
}

// Returns none if the request doesn't read an interview.
fn memory_needed(request: Request) -> Int? {
  state = database.state()
  match request {
    :define(_) | :start(_) | :delete_interview(_) | :delete_questionnaire(_) => none
    :add_person(member) => state.memory_for_reply(member.interview, more_people: 1)
    :remove_person(member) => state.memory_for_reply(member.interview)
    :answer(answer) => state.memory_for_reply(answer.interview)
    :clear(clear) => state.memory_for_reply(clear.interview)
    :copy_answers(wanted) => state.memory_for_reply(wanted.interview)
    :explain(target) | :unconfirm(target) => state.memory_for_reply(target.interview)
    :confirm(confirm) => state.memory_for_reply(confirm.interview, more_confirmations: 1)
    :finish(finish) => state.memory_for_reply(finish.interview)
    :status(target) => state.memory_for_reply(target.interview)
  }
}

spec fn interview_of(request: Request) -> Id? {
  match request {
    :define(_) | :delete_questionnaire(_) => none
    :start(start) => start.interview
    :add_person(member) | :remove_person(member) => member.interview
    :answer(answer) => answer.interview
    :clear(clear) => clear.interview
    :copy_answers(wanted) => wanted.interview
    :explain(target) | :unconfirm(target) => target.interview
    :confirm(confirm) => confirm.interview
    :finish(finish) => finish.interview
    :status(target) | :delete_interview(target) => target.interview
  }
}

fn enter_answer(questionnaire: Questionnaire, edit draft: Interview, answer: Answer) {
  claim if succeeds { is_answered(answer, questionnaire, old draft, draft) }

  // A valid answer is only refused once the interview has finished.
  claim if answer.given() returns given {
    every question in questionnaire.questions {
      every entry: Entry {
        if question.name == answer.question and given.means(entry, question) {
          succeeds
            == (not old draft.is_finished
              and (old draft).can_ask(questionnaire, answer.question, answer.person))
        }
      }
    }
  }

  slot = draft.slot(questionnaire, answer.question, answer.person)
  draft.enter(slot, interview.entry_for(questionnaire.questions[slot.question], answer.given()))
}

fn clear_answer(questionnaire: Questionnaire, edit draft: Interview, clear: Clear) {
  claim if succeeds { is_cleared(clear, questionnaire, old draft, draft) }
  claim succeeds
    == (not old draft.is_finished
      and (old draft).can_ask(questionnaire, clear.question, clear.person))

  draft.enter(draft.slot(questionnaire, clear.question, clear.person), none)
}

// The question and the person that the request names have its answer, and nothing else has changed.
spec fn is_answered(
  answer: Answer,
  questionnaire: Questionnaire,
  before: Interview,
  after: Interview,
) -> Bool {
  answer.given() returns given
    and questionnaire.questions.find_where(question => question.name == answer.question) is some(at)
    and after.entered(at, answer.person) is some(entry)
    and given.means(entry, questionnaire.questions[at])
    and differ_only_at(before, after, at, answer.person)
}

spec fn is_cleared(
  clear: Clear,
  questionnaire: Questionnaire,
  before: Interview,
  after: Interview,
) -> Bool {
  questionnaire.questions.find_where(question => question.name == clear.question) is some(at)
    and after.entered(at, clear.person) is none
    and differ_only_at(before, after, at, clear.person)
}

spec fn differ_only_at(before: Interview, after: Interview, question: Size, person: Id?) -> Bool {
  after.has_same_roster(before) and every other_question: Size, other_person: Id? {
    (other_question == question and other_person == person)
      or after.entered(other_question, other_person) == before.entered(other_question, other_person)
  }
}

// This is the last chance to put something right while the respondent is still on the phone.
fn finish_interview(questionnaire: Questionnaire, edit draft: Interview, force: Bool) {
  claim if succeeds { draft.is_finished }
  claim identical(draft.confirmations, old draft.confirmations)

  // The first finish keeps the codes that the interview had, and a later one changes nothing.
  claim if old draft.is_finished {
    identical(draft, old draft)
  } else if succeeds {
    draft.final_codes() == sheet.codes_of(questionnaire, old draft)
  }

  // What the records leave out is what was set aside until then.
  claim if succeeds and not old draft.is_finished {
    every slot: Slot {
      review.is_set_aside(slot, questionnaire, draft, sheet.fill(questionnaire, old draft))
        == review.is_set_aside(slot, questionnaire, old draft, sheet.fill(questionnaire, old draft))
    }
  }

  claim if force or old draft.is_finished {
    succeeds
  } else {
    succeeds == review.is_resolved(questionnaire, old draft, sheet.fill(questionnaire, old draft))
  }

  // Without `force`, nobody is sent a record with a hole or an unconfirmed contradiction in it.
  claim if succeeds and not force and not old draft.is_finished and questionnaire.is_well_scoped() {
    if sheet.fill(questionnaire, old draft) returns _
        and sheet.fill(questionnaire, draft) returns columns {
      review.passes_every_check(questionnaire, draft, columns)
        and every record in sheet.records(questionnaire, draft) {
          every _, code in record.codes { code != questionnaire.codes.missing }
        }
    }
  } by {
    before = sheet.fill(questionnaire, old draft)
    review.resolved_is_sound(questionnaire, old draft, before)
    sheet.closed_answers_have_no_effect(
      questionnaire,
      old draft,
      draft,
      before,
      sheet.fill(questionnaire, draft),
    )
  }

  if draft.is_finished { return }
  if not force and not Review(questionnaire, draft).is_clean() {
    fail Rejection(:unresolved, "there are warnings or unanswered questions")
  }

  draft.finish(sheet.codes_of(questionnaire, draft))
}

// This is inline so that the proofs of `perform` can follow each edit into the store.
inline fn revise(
  id: Id,
  make_edit: pure fn(Questionnaire, edit Interview) fails Rejection uses nothing,
) -> Revision {
  claim before State.revise(_, reached, _) { reached == id }
  claim before State.case(_, reached) { reached == id }

  database.change(rules.no_caller(), (state, _) => state.revise(id, make_edit))
}

fn delete(remove: pure fn(edit State) fails Rejection uses nothing) -> Outcome {
  database.change(rules.no_caller(), (state, tx) => {
    tx.allow_when_full()  // This is how a client makes room.
    remove(edit state)
  })

  :done
}

// Runs `work` without holding up other connections.
pub fn compute<T: Copy + Owned, E: Copy>(work: pure fn() -> T fails E) -> T {
  cores.compute(work) else fail listener.EndReason.aborted  // The connection has been canceled.
}

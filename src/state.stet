// The stored data. Its methods edit a draft, which is discarded if they fail.
import server/saved_state
import server/store
import ./confirmation
import ./footprint
import ./interview { Interview }
import ./limits { max_interviews, max_people, max_questionnaires }
import ./memory { Usage }
import ./names { Id }
import ./questionnaire { Questionnaire }
import ./rejection { Rejection }
import ./sheet

// Every row is in a `memory` index under this key, so that it adds up what they all take.
const every_row = 0

// `largest_reply` goes by the reply about the largest household that there could be.
data QuestionnaireIndexes { memory: store.Index<Int>, largest_reply: store.Index<Int> }

QuestionnaireIndexes is store.Indexes<Id, Frozen<Questionnaire>> {
  fn add_keys(edit self, _id: Id, row: Frozen<Questionnaire>) {
    @memory.add_amount(every_row, footprint.of_questionnaire(row))
    @largest_reply.add(footprint.of_reply(row, max_people))
  }
}

// `unkept` has the interviews that finished before records were kept, until theirs have been.
data InterviewIndexes {
  questionnaire: store.Index<Id>,
  unkept: store.Index<Id>,
  memory: store.Index<Int>,
  household_size: store.Index<(Id, Int)>,
}

InterviewIndexes is store.Indexes<Id, Interview> {
  fn add_keys(edit self, id: Id, row: Interview) {
    @questionnaire.add(row.questionnaire)
    @memory.add_amount(every_row, footprint.of_interview(row))
    @household_size.add((row.questionnaire, row.people.size))
    if row.lacks_final_codes() { @unkept.add(id) }
  }
}

pub type State {
  questionnaires: store.Table<Id, Frozen<Questionnaire>, store.InMemory, QuestionnaireIndexes> =
    store.Table(max_rows: max_questionnaires),
  interviews: store.Table<Id, Interview, store.InMemory, InterviewIndexes> =
    store.Table(max_rows: max_interviews),
}

pub State is store.Tables

pub const database = saved_state.Database<State>.new()

pub State is saved_state.Stored {
  // This runs after every change, and nothing is saved if a rule is broken.
  fn rules(before: State, after: State, edit tx: saved_state.Tx) {
    questionnaires_are_fixed = after.questionnaires.all_changes(
      before.questionnaires,
      (id, _, _) => { before.interviews.count_by(it => it.questionnaire, id) == 0 },
    )
    tx.guard_rule(
      "a questionnaire that's in use is never changed or deleted",
      questionnaires_are_fixed,
    )

    // One that finished before records were kept can be given its codes, once.
    records_are_fixed = after.interviews.all_changes(before.interviews, (_, earlier, later) => {
      row = later else return true
      not (earlier is some(was) and was.is_finished) or earlier == row.without_final_codes()
    })

    tx.guard_rule("a finished interview never changes until it's deleted", records_are_fixed)

    // Entries are kept by position, so they'd mean something else under another questionnaire.
    keeps_its_questionnaire = after.interviews.all_changes(
      before.interviews,
      (_, earlier, later) => {
        row = later else return true
        after.questionnaires.has(row.questionnaire)
          and (earlier is none or earlier?.questionnaire == row.questionnaire)
      },
    )

    tx.guard_rule("an interview follows one stored questionnaire", keeps_its_questionnaire)

    confirms_only_soft_checks = after.interviews.all_changes(before.interviews, (_, _, later) => {
      row = later else return true
      row.confirmations.all((topic, _) => {
        after.questionnaires.get(row.questionnaire) is some(questionnaire)
          and questionnaire.checks.any(check => check.name == topic.check and check.is_soft)
      })
    })

    tx.guard_rule("only a soft check is confirmed", confirms_only_soft_checks)

    if not tx.skips_proof {
      proved require records_are_fixed
      proved require if before.is_valid() {
        questionnaires_are_fixed and keeps_its_questionnaire and after.is_valid()
      }
    }
  }
}

// Every interview's questionnaire is stored.
spec fn State.is_valid(self) -> Bool {
  every id: Id {
    if @interviews.row(id) is some(row) { @questionnaires.row(row.questionnaire) is not none }
  }
}

pub proof fn new_state_is_valid() { claim State {}.is_valid() }

// ## Room for new work

// Says whether something that takes `bytes` to store, and `reply` to answer, can be taken on. The
// data and the largest reply must fit in three fifths of memory. The store refuses any growth at
// three quarters, and what lies between is for the calls that are open.
fn State.has_room_for(self, bytes: Int, reply: Int, usage: Usage?) -> Bool {
  Usage { limit, lasting } = usage else return true

  // What's measured can't stand alone, since it wavers, and can be a third more after a restart.
  estimate = @questionnaires.sum_by(it => it.memory, every_row)
    + @interviews.sum_by(it => it.memory, every_row)
  spare = limit / 5 * 3 - max(estimate, lasting) - bytes
  reply <= spare and @every_reply_fits_in(spare)
}

// This runs for every `start`, so it only looks at the interviews that could be too large.
fn State.every_reply_fits_in(self, bytes: Int) -> Bool {
  in_doubt = @questionnaires.all_by(it => it.largest_reply).after(bytes).keys()
  in_doubt.all(questionnaire => {
    largest = @interviews.all_by(it => it.household_size).under(questionnaire).reversed().limit(1)
    largest.keys().all(id => @memory_for_reply(id) is some(needed) and needed <= bytes)
  })
}

fn no_room() -> Rejection {
  Rejection(
    :full,
    "there isn't the memory to take this on, so delete finished interviews or give the server more",
  )
}

// ## Questionnaires

// Defining the same thing again does nothing, so a client can send it whenever it connects.
pub fn State.define(edit self, id: Id, questionnaire: Frozen<Questionnaire>, usage: Usage?) {
  // A client that's told "ok" can rely on every part of what it sent.
  claim if succeeds {
    @questionnaires.row(id) is some(kept) and kept == questionnaire
  }

  claim succeeds == match (old self).questionnaires.row(id) {
    some(existing) => existing == questionnaire
    none => (old self).questionnaires.size() < max_questionnaires
      and (old self).has_room_for(footprint.of_questionnaire(questionnaire), 0, usage)
  }

  claim @questionnaires.differs_only_at(old @questionnaires, id)
  claim if (old self).is_valid() and (old self).questionnaires.row(id) is none {
    @interviews.count_by(it => it.questionnaire, id) == 0
  } by {
    followers = @interviews.rows_with(it => it.questionnaire, id)
    prove every key: Id { not followers.has(key) }
    prove followers.size() == 0
  }

  claim if (old self).questionnaires.row(id) is not none { identical(self, old self) }

  if @questionnaires.get(id) is some(existing) {
    if existing == questionnaire { return }
    fail Rejection(:exists, "a different questionnaire is called {id}")
  }

  if @questionnaires.size() >= max_questionnaires {
    fail Rejection(:full, "there are already {max_questionnaires} questionnaires")
  }

  if not @has_room_for(footprint.of_questionnaire(questionnaire), 0, usage) { fail no_room() }
  @questionnaires.insert(id, questionnaire)
}

pub fn State.delete_questionnaire(edit self, id: Id) {
  if not @questionnaires.has(id) { fail Rejection(:not_found, "there's no questionnaire {id}") }
  if @interviews.count_by(it => it.questionnaire, id) > 0 {
    fail Rejection(:in_use, "there are still interviews that follow {id}")
  }

  @questionnaires.remove(id)
}

// ## Interviews

// An interview, with the questionnaire that it follows.
pub data Case { questionnaire: Frozen<Questionnaire>, interview: Interview }

// An interview on each side of one change. There's nothing before the change that starts it.
pub data Revision { questionnaire: Frozen<Questionnaire>, before: Interview?, after: Interview }

pub fn Revision.case(self) -> Case { Case { questionnaire: @questionnaire, interview: @after } }

// The case is what's stored under `id`.
spec fn State.holds(self, id: Id, case: Case) -> Bool {
  @interviews.row(id) == case.interview
    and @questionnaires.row(case.interview.questionnaire) == case.questionnaire
}

pub fn State.case(self, id: Id) -> Case {
  claim succeeds == (@interviews.row(id) is not none)
  claim if succeeds { @holds(id, result) }

  found = @interviews.get(id) else fail Rejection(:not_found, "there's no interview {id}")
  Case { questionnaire: @questionnaire_of(found), interview: found }
}

// What a reply about an interview will take, once people or confirmations have been added to it.
// This doesn't copy the interview, which can take megabytes.
pub fn State.memory_for_reply(
  self,
  id: Id,
  more_people: Int = 0,
  more_confirmations: Int = 0,
) -> Int? {
  try @interviews.read(
    id,
    row => footprint.of_reply(
      @questionnaire_of(row),
      row.people.size + more_people,
      row.confirmations.size + more_confirmations,
    ),
  )
}

fn State.questionnaire_of(self, row: Interview) -> Frozen<Questionnaire> {
  @questionnaires.get(row.questionnaire) else panic("an interview's questionnaire is kept")
}

pub fn State.start(edit self, id: Id, started: Interview, usage: Usage?) -> Revision {
  claim if succeeds {
    result.before is none and result.after == started and @holds(id, result.case())
  }

  // Only the quota of interviews, or a lack of room, turns down a new id on a stored questionnaire.
  claim succeeds
    == ((old self).interviews.row(id) is none
      and (old self).questionnaires.row(started.questionnaire) is some(followed)
      and (old self).interviews.size() < max_interviews
      and (old self).has_room_for(
        footprint.of_interview(started),
        footprint.of_reply(followed, started.people.size),
        usage,
      ))

  claim @interviews.differs_only_at(old @interviews, id)

  questionnaire = @questionnaires.get(started.questionnaire)
    else fail Rejection(:not_found, "there's no questionnaire {started.questionnaire}")
  if @interviews.has(id) { fail Rejection(:exists, "there's already an interview {id}") }
  if @interviews.size() >= max_interviews {
    fail Rejection(:full, "there are already {max_interviews} interviews")
  }

  reply = footprint.of_reply(questionnaire, started.people.size)
  if not @has_room_for(footprint.of_interview(started), reply, usage) { fail no_room() }
  @interviews.insert(id, started)
  Revision { questionnaire, before: none, after: started }
}

pub fn State.revise(
  edit self,
  id: Id,
  make_edit: fn(Questionnaire, edit Interview) fails Rejection,
) -> Revision {
  // The reply is made from what was stored and what now is, and no other interview changes.
  claim if succeeds {
    result.before is some(before)
      and (old self).holds(id, Case { questionnaire: result.questionnaire, interview: before })
      and @interviews.row(id) == result.after
  }

  // Whatever the edit, no confirmation outlives the answers that it was given for.
  claim if succeeds and not result.after.is_finished and result.before is some(before) {
    any edited: Interview {
      result.after.differs_only_in_confirmations(edited)
        and every topic, _ in result.after.confirmations {
          confirmation.survives(topic, result.questionnaire, before, edited)
        }
    }
  }

  claim @interviews.differs_only_at(old @interviews, id)

  Case { questionnaire, interview: before } = @case(id)
  var after = before
  make_edit(questionnaire, edit after)
  confirmation.drop_lapsed(questionnaire, before, edit after)
  if after != before { @interviews.put(id, after) }
  Revision { questionnaire, before, after }
}

pub fn State.delete_interview(edit self, id: Id) {
  claim @interviews.row(id) is none
  claim @interviews.differs_only_at(old @interviews, id)

  if not @interviews.has(id) { fail Rejection(:not_found, "there's no interview {id}") }
  @interviews.remove(id)
}

// ## Interviews that finished before records were kept

// These keep one change well inside the store's limit on its size.
const interviews_per_batch = 5_000
const codes_per_batch = 500_000

pub fn State.has_unkept_records(self) -> Bool { @interviews.all_by(it => it.unkept).count() > 0 }

pub fn State.keep_some_records(edit self) {
  claim @only_adds_codes_to(old self)

  var codes = 0
  for id in @interviews.all_by(it => it.unkept).limit(interviews_per_batch).keys() {
    invariant @only_adds_codes_to(old self)

    case = @case(id)
    if case.interview.lacks_final_codes() { @interviews.put(id, with_records_kept(case)) }
    codes += case.interview.people.size * case.questionnaire.questions.size
    if codes >= codes_per_batch { return }
  }
}

spec fn State.only_adds_codes_to(self, earlier: State) -> Bool {
  identical(@questionnaires, earlier.questionnaires) and every id: Id {
    identical(@interviews.row(id), earlier.interviews.row(id))
      or (@interviews.row(id) is some(row)
        and row.is_finished
        and not row.lacks_final_codes()
        and earlier.interviews.row(id) is some(was)
        and identical(was, row.without_final_codes()))
  }
}

fn with_records_kept(case: Case) -> Interview {
  claim result.final_codes() == sheet.codes_of(case.questionnaire, case.interview)

  var kept = case.interview
  kept.finish(sheet.codes_of(case.questionnaire, kept))
  kept
}

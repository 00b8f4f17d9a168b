// The stored data. Its methods edit a draft, which is discarded if they fail.
import server/saved_state
import server/store
import ./interview { Interview }
import ./limits { max_interviews, max_questionnaires }
import ./names { Id }
import ./questionnaire { Questionnaire }
import ./rejection { Rejection }

data InterviewIndexes { questionnaire: store.Index<Id> }

InterviewIndexes is store.Indexes<Id, Interview> {
  fn add_keys(edit self, _id: Id, row: Interview) { @questionnaire.add(row.questionnaire) }
}

pub type State {
  questionnaires: store.Table<Id, Frozen<Questionnaire>> =
    store.Table(max_rows: max_questionnaires),
  interviews: store.Table<Id, Interview, store.InMemory, InterviewIndexes> =
    store.Table(max_rows: max_interviews),
}

pub State is store.Tables

pub const database = saved_state.Database<State>.new()

pub State is saved_state.Stored {
  // This runs after every change, and nothing is saved if a rule is broken.
  fn rules(before: State, after: State, edit tx: saved_state.Tx) {
    questionnaires_are_fixed = after.questionnaires.all_changes(
      before.questionnaires,
      (id, _, _) => { before.interviews.count_by(it => it.questionnaire, id) == 0 },
    )
    tx.guard_rule(
      "a questionnaire that's in use is never changed or deleted",
      questionnaires_are_fixed,
    )

    records_are_fixed = after.interviews.all_changes(before.interviews, (_, earlier, later) => {
      later is none or not (earlier is some(row) and row.is_finished)
    })

    tx.guard_rule("a finished interview never changes until it's deleted", records_are_fixed)
  }
}

// ## Questionnaires

// Defining the same thing again does nothing, so a client can send it whenever it connects.
pub fn State.define(edit self, id: Id, questionnaire: Frozen<Questionnaire>) {
  // A client that's told "ok" can rely on every part of what it sent.
  claim if succeeds {
    @questionnaires.row(id) is some(kept) and kept == questionnaire
  }

  claim succeeds == match (old self).questionnaires.row(id) {
    some(existing) => existing == questionnaire
    none => (old self).questionnaires.size() < max_questionnaires
  }

  claim @questionnaires.differs_only_at(old @questionnaires, id)

  if @questionnaires.get(id) is some(existing) {
    if existing == questionnaire { return }
    fail Rejection(:exists, "a different questionnaire is called {id}")
  }

  if @questionnaires.size() >= max_questionnaires {
    fail Rejection(:full, "there are already {max_questionnaires} questionnaires")
  }

  @questionnaires.insert(id, questionnaire)
}

pub fn State.delete_questionnaire(edit self, id: Id) {
  if not @questionnaires.has(id) { fail Rejection(:not_found, "there's no questionnaire {id}") }
  if @interviews.count_by(it => it.questionnaire, id) > 0 {
    fail Rejection(:in_use, "there are still interviews that follow {id}")
  }

  @questionnaires.remove(id)
}

// ## Interviews

// An interview, with the questionnaire that it follows.
pub data Case { questionnaire: Frozen<Questionnaire>, interview: Interview }

// An interview on each side of one change. There's nothing before the change that starts it.
pub data Revision { questionnaire: Frozen<Questionnaire>, before: Interview?, after: Interview }

pub fn Revision.case(self) -> Case { Case { questionnaire: @questionnaire, interview: @after } }

pub fn State.case(self, id: Id) -> Case {
  found = @interviews.get(id) else fail Rejection(:not_found, "there's no interview {id}")
  questionnaire =
    @questionnaires.get(found.questionnaire) else panic("an interview's questionnaire is kept")
  Case { questionnaire, interview: found }
}

pub fn State.start(edit self, id: Id, started: Interview) -> Revision {
  questionnaire = @questionnaires.get(started.questionnaire)
    else fail Rejection(:not_found, "there's no questionnaire {started.questionnaire}")
  if @interviews.has(id) { fail Rejection(:exists, "there's already an interview {id}") }
  if @interviews.size() >= max_interviews {
    fail Rejection(:full, "there are already {max_interviews} interviews")
  }

  @interviews.insert(id, started)
  Revision { questionnaire, before: none, after: started }
}

pub fn State.revise(
  edit self,
  id: Id,
  make_edit: fn(Questionnaire, edit Interview) fails Rejection,
) -> Revision {
  Case { questionnaire, interview: before } = @case(id)
  var after = before
  make_edit(questionnaire, edit after)
  if after != before { @interviews.put(id, after) }
  Revision { questionnaire, before, after }
}

pub fn State.delete_interview(edit self, id: Id) {
  if not @interviews.has(id) { fail Rejection(:not_found, "there's no interview {id}") }
  @interviews.remove(id)
}

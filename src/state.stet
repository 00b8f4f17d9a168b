// The stored data. Its methods edit a draft, which is discarded if they fail.
import server/saved_state
import server/store
import ./names { Id }
import ./questionnaire { Questionnaire }
import ./rejection { Rejection }

const max_questionnaires = 1_000

pub type State {
  questionnaires: store.Table<Id, Frozen<Questionnaire>> =
    store.Table(max_rows: max_questionnaires),
}

pub State is store.Tables

pub const database = saved_state.Database<State>.new()

pub State is saved_state.Stored {
  // This runs after every change, and nothing is saved if a rule is broken.
  fn rules(before: State, after: State, edit tx: saved_state.Tx) {
    questionnaires_are_fixed = after.questionnaires.all_old_rows(before.questionnaires, _ => false)
    tx.guard_rule("a questionnaire never changes", questionnaires_are_fixed)
  }
}

// Defining the same thing again does nothing, so a client can send it whenever it connects.
pub fn State.define(edit self, id: Id, questionnaire: Frozen<Questionnaire>) {
  if @questionnaires.get(id) is some(existing) {
    if existing == questionnaire { return }
    fail Rejection(:exists, "a different questionnaire is called {id}")
  }

  if @questionnaires.size() >= max_questionnaires {
    fail Rejection(:full, "there are already {max_questionnaires} questionnaires")
  }

  @questionnaires.insert(id, questionnaire)
}

// The stored data: its tables, and the rules that every change has to keep.
part state/changes, state/room, state/upgrade, terms/state, proofs/state

import error
import server/config
import server/rules
import server/saved_state
import server/store
import ./confirmation
import ./footprint
import ./interview { Interview }
import ./limits { max_interviews, max_questionnaires }
import ./memory { Usage }
import ./names { Id }
import ./questionnaire { Questionnaire }
import ./rejection { Rejection }
import ./sheet

// Every row is in a `memory` index under this key, so that it adds up what they all take.
const every_row = 0

data QuestionnaireIndexes { memory: store.Index<Int>, largest_reply: store.Index<Int> }

QuestionnaireIndexes is store.Indexes<Id, Frozen<Questionnaire>> {
  fn add_keys(edit self, _id: Id, row: Frozen<Questionnaire>) {
    @memory.add_amount(every_row, footprint.of_questionnaire(row))
    @largest_reply.add(footprint.of_largest_reply(row))
  }
}

data InterviewIndexes {
  questionnaire: store.Index<Id>,
  lacking_final_codes: store.Index<Id>,  // only for old data
  memory: store.Index<Int>,
  household_size: store.Index<(Id, Int)>,
}

InterviewIndexes is store.Indexes<Id, Interview> {
  fn add_keys(edit self, id: Id, row: Interview) {
    @questionnaire.add(row.questionnaire)
    @memory.add_amount(every_row, footprint.of_interview(row))
    @household_size.add((row.questionnaire, row.people.size))
    if row.lacks_final_codes() { @lacking_final_codes.add(id) }
  }
}

pub type State {
  questionnaires: store.Table<Id, Frozen<Questionnaire>, store.InMemory, QuestionnaireIndexes> =
    store.Table(max_rows: max_questionnaires),
  interviews: store.Table<Id, Interview, store.InMemory, InterviewIndexes> =
    store.Table(max_rows: max_interviews),
}

pub State is store.Tables

pub const database = saved_state.Database<State>.new()

pub State is saved_state.Stored {
  // This runs after every change, and nothing is saved if a rule is broken.
  fn rules(before: State, after: State, edit tx: saved_state.Tx) {
    questionnaires_are_fixed = after.questionnaires.all_changes(
      before.questionnaires,
      (id, _, _) => { before.interviews.count_by(it => it.questionnaire, id) == 0 },
    )
    tx.guard_rule(
      "a questionnaire that's in use is never changed or deleted",
      questionnaires_are_fixed,
    )

    // One that lacks its final codes can be given them, once, as state/upgrade.stet does.
    records_are_fixed = after.interviews.all_changes(before.interviews, (_, earlier, later) => {
      row = later else return true
      not (earlier is some(was) and was.is_finished) or earlier == row.without_final_codes()
    })

    tx.guard_rule("a finished interview never changes until it's deleted", records_are_fixed)

    // Entries are kept by position, so they'd mean something else under another questionnaire.
    keeps_its_questionnaire = after.interviews.all_changes(
      before.interviews,
      (_, earlier, later) => {
        row = later else return true
        after.questionnaires.has(row.questionnaire)
          and (earlier is none or earlier?.questionnaire == row.questionnaire)
      },
    )

    tx.guard_rule("an interview follows one stored questionnaire", keeps_its_questionnaire)

    confirms_only_soft_checks = after.interviews.all_changes(before.interviews, (_, _, later) => {
      row = later else return true
      row.confirmations.all((topic, _) => {
        after.questionnaires.get(row.questionnaire) is some(questionnaire)
          and questionnaire.checks.any(check => check.name == topic.check and check.is_soft)
      })
    })

    tx.guard_rule("only a soft check is confirmed", confirms_only_soft_checks)

    if not tx.skips_proof {
      proved require records_are_fixed
      proved require if before.is_valid() {
        questionnaires_are_fixed and keeps_its_questionnaire and after.is_valid()
      }
    }
  }
}

// ## Reading an interview

// An interview, with the questionnaire that it follows.
pub data Case { questionnaire: Frozen<Questionnaire>, interview: Interview }

pub fn State.case(self, id: Id) -> Case {
  claim succeeds == (@interviews.row(id) is not none)
  claim if succeeds { @stores(id, result) }

  found = @interviews.get(id) else fail Rejection(:not_found, "there's no interview {id}")
  Case { questionnaire: @questionnaire_of(found), interview: found }
}

// Unlike `case`, this doesn't copy the interview, which can take megabytes.
pub fn State.read_case<T: Owned>(self, id: Id, look: fn(Questionnaire, Interview) -> T) -> T? {
  @interviews.read(id, row => look(@questionnaire_of(row), row))
}

fn State.questionnaire_of(self, row: Interview) -> Frozen<Questionnaire> {
  @questionnaires.get(row.questionnaire) else panic("an interview's questionnaire is kept")
}

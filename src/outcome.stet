// What came of a request, and the reply that tells the client.
import ./protocol { Progress, Records, Reply, Status }
import ./rejection { Rejection }
import ./review { Review }
import ./sheet
import ./state { Case, Revision }

pub type Outcome = done | rejected(Rejection) | revised(Revision) | inspected(Case) | finished(Case)

// What each person's code or warning takes, from working it out to encoding it. This was measured
// with the longest names.
const bytes_per_item = 1_000

// The most that it takes to make the reply, in bytes.
pub fn Outcome.memory_needed(self) -> Int {
  match self {
    :done | :rejected(_) => 0
    :revised(revision) => memory_for(revision.case())
    :inspected(case) | :finished(case) => memory_for(case)
  }
}

fn memory_for(case: Case) -> Int {
  items_per_person = case.questionnaire.questions.size + case.questionnaire.checks.size
  items_per_person * case.interview.people.size * bytes_per_item
}

pub fn Outcome.reply(self) -> Reply {
  match self {
    :done => :ok
    :rejected(rejection) => Reply.of(rejection)
    :revised(revision) => :progress(progress_of(revision))
    :inspected(case) => :status(status_of(case))
    :finished(case) => :records(records_of(case))
  }
}

fn progress_of(revision: Revision) -> Progress {
  now = Review(revision.questionnaire, revision.after)
  earlier =
    revision.before.map(before => Review(revision.questionnaire, before).warnings) else Set()
  changes = review.changes(earlier, now.warnings)
  Progress {
    raised: changes.raised,
    withdrawn: changes.withdrawn,
    warnings: now.warnings,
    next: now.next,
    set_aside: now.set_aside,
  }
}

fn status_of(case: Case) -> Status {
  Review { warnings, next, set_aside } = Review(case.questionnaire, case.interview)
  draft = sheet.records(case.questionnaire, case.interview)
  Status { finished: case.interview.is_finished, warnings, next, set_aside, draft }
}

fn records_of(case: Case) -> Records {
  Records {
    records: sheet.records(case.questionnaire, case.interview),
    warnings: Review(case.questionnaire, case.interview).warnings,
  }
}

// What came of a request, and the reply that tells the client.
part terms/outcome

import ./confirmation
import ./explanation
import ./interview { Site }
import ./protocol { Explanation, Progress, Records, Reply, Status }
import ./rejection { Rejection }
import ./review { Review, Warning }
import ./sheet
import ./state { Case, Revision }

pub type Outcome =
  | done
  | rejected(Rejection)
  | revised(Revision)
  | inspected(Case)
  | finished(Case)
  | explained(Case, Site)

pub fn Outcome.reply(self) -> Reply {
  // The client is told just what the sheet and the review say of the interview as it now stands.
  claim match self {
    :done => result is :ok
    :rejected(rejection) => result is :error(error) and error.reason == rejection.reason
    :revised(revision) => result is :progress(progress) and is_progress_of(progress, revision)
    :inspected(case) => result is :status(status) and is_status_of(status, case)
    :finished(case) => result is :records(records) and are_records_of(records, case)
    :explained(case, site) => result is :explanation(told)
      and told.answers == explanation.answers_behind(site, case.questionnaire, case.interview)
  }

  match self {
    :done => :ok
    :rejected(rejection) => Reply.of(rejection)
    :revised(revision) => :progress(progress_of(revision))
    :inspected(case) => :status(status_of(case))
    :finished(case) => :records(records_of(case))
    :explained(case, site) => :explanation(Explanation {
      answers: explanation.answers_behind(site, case.questionnaire, case.interview),
    })
  }
}

fn progress_of(revision: Revision) -> Progress {
  now = Review(revision.questionnaire, revision.after)
  earlier =
    revision.before.map(before => Review(revision.questionnaire, before).warnings) else Set()
  changes = review.changes(earlier, now.warnings)
  Progress {
    raised: changes.raised,
    withdrawn: changes.withdrawn,
    warnings: now.warnings,
    next: now.next,
    set_aside: now.set_aside,
  }
}

fn status_of(case: Case) -> Status {
  Review { warnings, next, set_aside } = Review(case.questionnaire, case.interview)
  draft = sheet.records(case.questionnaire, case.interview)
  confirmed = confirmation.listed(case.questionnaire, case.interview)
  Status { finished: case.interview.is_finished, warnings, next, set_aside, draft, confirmed }
}

fn records_of(case: Case) -> Records {
  Status { warnings, set_aside, draft, confirmed, .. } = status_of(case)
  Records { records: draft, warnings, set_aside, confirmed }
}

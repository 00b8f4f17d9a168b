// The terms for claims about what a reply says.
part of outcome

spec fn is_progress_of(progress: Progress, revision: Revision) -> Bool {
  now = Review(revision.questionnaire, revision.after)
  progress.warnings == now.warnings
    and progress.next == now.next
    and progress.set_aside == now.set_aside
    and every warning: Warning {
      stands = now.warnings.has(warning)
      stood = revision.before is some(before)
        and Review(revision.questionnaire, before).warnings.has(warning)
      progress.raised.has(warning) == (stands and not stood)
        and progress.withdrawn.has(warning) == (stood and not stands)
    }
}

spec fn is_status_of(status: Status, case: Case) -> Bool {
  now = Review(case.questionnaire, case.interview)
  status.finished == case.interview.is_finished
    and status.warnings == now.warnings
    and status.next == now.next
    and status.set_aside == now.set_aside
    and identical(status.draft, sheet.records(case.questionnaire, case.interview))
    and status.confirmed == confirmation.listed(case.questionnaire, case.interview)
}

spec fn are_records_of(records: Records, case: Case) -> Bool {
  now = Review(case.questionnaire, case.interview)
  identical(records.records, sheet.records(case.questionnaire, case.interview))
    and records.warnings == now.warnings
    and records.set_aside == now.set_aside
    and records.confirmed == confirmation.listed(case.questionnaire, case.interview)
}

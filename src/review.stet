// What an interviewer needs to be told about an interview as it stands.
import json { Json }
import ./condition { Column }
import ./interview { Interview }
import ./names { Id, Name }
import ./question { Scope }
import ./questionnaire { Check, Questionnaire }
import ./sheet

// There's no person if it's about the whole household.
pub data Conflict { check: Name, person: Id? }

pub type Warning = conflict(Conflict)

pub Warning is Json { tag = :member("type") }

pub data Review { warnings: Set<Warning> }

pub fn Review.new(questionnaire: Questionnaire, interview: Interview) -> Review {
  columns = sheet.fill(questionnaire, interview)
  Review { warnings: conflicts(questionnaire.checks, interview, columns) }
}

// What's for the household is looked at once, from its first person's point of view.
fn subjects(scope: Scope, interview: Interview) -> Size {
  if scope is :person { interview.people.size } else { 1 }
}

fn id_of(scope: Scope, interview: Interview, subject: Size) -> Id? {
  if scope is :person { interview.people[subject].id } else { none }
}

// ## Contradictions

fn conflicts(checks: [Check], interview: Interview, columns: [Column]) -> Set<Warning> {
  var found = Set<Warning>()
  for check in checks {
    for subject in 0..subjects(check.scope, interview) {
      if check.conflict_if.truth(columns, interview.people.size, subject) is :yes {
        found.add(:conflict(Conflict {
          check: check.name,
          person: id_of(check.scope, interview, subject),
        }))
      }
    }
  }

  found
}

// ## What a change did

pub data Changes { raised: Set<Warning>, withdrawn: Set<Warning> }

pub fn changes(before: Set<Warning>, after: Set<Warning>) -> Changes {
  // A client that adds what's raised and removes what's withdrawn is left with just what stands.
  claim every warning: Warning {
    after.has(warning)
      == ((before.has(warning) or result.raised.has(warning)) and not result.withdrawn.has(warning))
  }

  // Nothing is raised twice, or withdrawn without having been raised.
  claim every warning: Warning {
    if before.has(warning) {
      not result.raised.has(warning)
    } else {
      not result.withdrawn.has(warning)
    }
  }

  Changes { raised: after.difference(before), withdrawn: before.difference(after) }
}

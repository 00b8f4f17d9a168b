// What an interviewer needs to be told about an interview as it stands.
import json { Json }
import ./condition { Column }
import ./interview { Interview, Slot }
import ./meaning { truth_of, view_of }
import ./names { Id, Name }
import ./question { Scope }
import ./questionnaire { Check, Questionnaire }
import ./sheet

// There's no person if it's about the whole household.
pub data Conflict { check: Name, person: Id? }
pub data Place { question: Name, person: Id? }

pub Place is Json

pub type Warning = conflict(Conflict) | missed(Place)

pub Warning is Json { tag = :member("type") }

pub data Review {
  warnings: Set<Warning>,
  next: List<Place>,       // The first unanswered question for each person, and for the household.
  set_aside: List<Place>,  // The answers that are left out, because their branch isn't open.
}

pub fn Review.new(questionnaire: Questionnaire, interview: Interview) -> Review {
  // A contradiction is flagged for just as long as the answers conflict.
  claim every conflict: Conflict {
    result.warnings.has(:conflict(conflict))
      == stands(conflict, questionnaire.checks, interview, sheet.fill(questionnaire, interview))
  }

  // A question is only flagged as missed while it should be asked and has no answer.
  claim every place: Place {
    if result.warnings.has(:missed(place)) {
      unanswered_slots(questionnaire, interview, sheet.fill(questionnaire, interview)).any(slot => {
        place == place_of(questionnaire, interview, slot)
          and is_owed(slot, questionnaire, interview)
      })
    }
  }

  columns = sheet.fill(questionnaire, interview)
  unanswered = unanswered_slots(questionnaire, interview, columns)
  var warnings = conflicts(questionnaire.checks, interview, columns)
  for slot in passed_over(questionnaire, interview, columns, unanswered) {
    invariant every place: Place {
      if warnings.has(:missed(place)) {
        unanswered.any(owed => place == place_of(questionnaire, interview, owed))
      }
    }

    warnings.add(:missed(place_of(questionnaire, interview, slot)))
  }

  Review {
    warnings,
    next: first_for_each(unanswered).map(slot => place_of(questionnaire, interview, slot)),
    set_aside: set_aside_slots(questionnaire, interview, columns)
      .map(slot => place_of(questionnaire, interview, slot)),
  }
}

// There's nothing left to ask or to put right.
pub fn Review.is_clean(self) -> Bool { @warnings.is_empty() and @next.is_empty() }

fn place_of(questionnaire: Questionnaire, interview: Interview, slot: Slot) -> Place {
  Place {
    question: questionnaire.questions[slot.question].name,
    person: slot.person.map(person => interview.people[person].id),
  }
}

// What's for the household is looked at once, from its first person's point of view.
fn subjects(scope: Scope, interview: Interview) -> Size {
  if scope is :person { interview.people.size } else { 1 }
}

fn id_of(scope: Scope, interview: Interview, subject: Size) -> Id? {
  if scope is :person { interview.people[subject].id } else { none }
}

// ## Contradictions

fn conflicts(checks: [Check], interview: Interview, columns: [Column]) -> Set<Warning> {
  claim every warning: Warning {
    result.has(warning)
      == (warning is :conflict(conflict) and stands(conflict, checks, interview, columns))
  }

  var found = Set<Warning>()
  for at, check in checks {
    for subject in 0..subjects(check.scope, interview) {
      invariant every warning: Warning {
        found.has(warning)
          == (warning is :conflict(conflict)
            and (stands(conflict, checks[..at], interview, columns)
              or is_found_by(conflict, check, interview, columns, subject)))
      }

      if check.conflict_if.truth(columns, interview.people.size, subject) is :yes {
        found.add(:conflict(Conflict {
          check: check.name,
          person: id_of(check.scope, interview, subject),
        }))
      }
    }
  }

  found
}

spec fn stands(
  conflict: Conflict,
  checks: [Check],
  interview: Interview,
  columns: [Column],
) -> Bool {
  checks.any(check => is_found_by(conflict, check, interview, columns, interview.people.size))
}

// Says whether `check` finds this conflict by looking at the first `people` people.
spec fn is_found_by(
  conflict: Conflict,
  check: Check,
  interview: Interview,
  columns: [Column],
  people: Size,
) -> Bool {
  conflict.check == check.name and range_list(0, people).any(at => {
    truth_of(check.conflict_if, view_of(columns, interview.people.size, at)) is :yes
      and match check.scope {
        :household => conflict.person is none and at == 0
        :person => conflict.person == interview.people[at].id
      }
  })
}

// ## Questions

// The question should be asked, and has no answer.
spec fn is_owed(slot: Slot, questionnaire: Questionnaire, interview: Interview) -> Bool {
  (at, person) = (slot.question, slot.person else 0)
  columns = sheet.fill(questionnaire, interview)
  sheet.entry_at(questionnaire, interview, at, person) is none
    and sheet.should_ask(questionnaire, interview, columns, at, person) is :yes
}

// Returns the slots that `wanted` picks, given each one's question and subject, in the order that
// they're asked.
fn slots_where(
  questionnaire: Questionnaire,
  interview: Interview,
  wanted: fn(Size, Size) -> Bool,
) -> List<Slot> {
  claim every slot in result { is_picked(slot, questionnaire, interview, wanted) }

  var found = List<Slot>()
  for at, question in questionnaire.questions {
    for subject in 0..subjects(question.scope, interview) {
      if wanted(at, subject) { found.push(sheet.slot_of(questionnaire, at, subject)) }
    }
  }

  found
}

spec fn is_picked(
  slot: Slot,
  questionnaire: Questionnaire,
  interview: Interview,
  wanted: fn(Size, Size) -> Bool,
) -> Bool {
  subject = slot.person else 0
  slot.question < questionnaire.questions.size
    and subject < interview.people.size
    and slot == sheet.slot_of(questionnaire, slot.question, subject)
    and wanted(slot.question, subject)
}

fn unanswered_slots(
  questionnaire: Questionnaire,
  interview: Interview,
  columns: [Column],
) -> List<Slot> {
  proved require columns == sheet.fill(questionnaire, interview)

  claim every slot in result { is_owed(slot, questionnaire, interview) }

  slots_where(questionnaire, interview, (at, subject) => {
    columns[at][subject] is :missing
      and sheet.is_asked(questionnaire, interview, columns[..at], subject) is :yes
  })
}

fn set_aside_slots(
  questionnaire: Questionnaire,
  interview: Interview,
  columns: [Column],
) -> List<Slot> {
  slots_where(questionnaire, interview, (at, subject) => {
    columns[at][subject] is :skipped | :missing
      and interview.entry(sheet.slot_of(questionnaire, at, subject)) is not none
  })
}

fn first_for_each(slots: [Slot]) -> List<Slot> {
  var seen = Set<Size?>()
  slots.filter(slot => seen.add(slot.person))
}

// A question is missed once the interview has gone past it. One person's answers don't go past
// another's questions, since an interviewer may take the people in turn.
fn passed_over(
  questionnaire: Questionnaire,
  interview: Interview,
  columns: [Column],
  unanswered: [Slot],
) -> List<Slot> {
  claim every slot in result { unanswered.has(slot) }

  if interview.is_finished { return copy unanswered }
  reached = List.filled_by(
    interview.people.size,
    person => furthest_question(questionnaire, interview, columns, person),
  )
  unanswered.filter(slot => match slot.person {
    some(person) => reached[person] > slot.question
    none => reached.any(furthest => furthest > slot.question)
  })
}

// Returns the last question that was answered by this person or the household, or else the first.
// An answer on a closed branch doesn't count, so a branch that's opened in its place isn't missed.
fn furthest_question(
  questionnaire: Questionnaire,
  interview: Interview,
  columns: [Column],
  person: Size,
) -> Size {
  for at in reverse 0..columns.size {
    is_entered = interview.entry(sheet.slot_of(questionnaire, at, person)) is not none
    if is_entered and columns[at][person] is not :skipped { return at }
  }

  0
}

// ## What a change did

pub data Changes { raised: Set<Warning>, withdrawn: Set<Warning> }

pub fn changes(before: Set<Warning>, after: Set<Warning>) -> Changes {
  // A client that adds what's raised and removes what's withdrawn is left with just what stands.
  claim every warning: Warning {
    after.has(warning)
      == ((before.has(warning) or result.raised.has(warning)) and not result.withdrawn.has(warning))
  }

  // Nothing is raised twice, or withdrawn without having been raised.
  claim every warning: Warning {
    if before.has(warning) {
      not result.raised.has(warning)
    } else {
      not result.withdrawn.has(warning)
    }
  }

  Changes { raised: after.difference(before), withdrawn: before.difference(after) }
}

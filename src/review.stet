// What an interviewer needs to be told about an interview as it stands.
import json { Json }
import ./condition { Column }
import ./interview { Interview, Slot }
import ./meaning { truth_of, view_of }
import ./names { Id, Name }
import ./question { Scope }
import ./questionnaire { Check, Questionnaire }
import ./sheet

// There's no person if it's about the whole household.
pub data Conflict { check: Name, person: Id? }
pub data Place { question: Name, person: Id? }

pub Place is Json

pub type Warning = conflict(Conflict) | missed(Place)

pub Warning is Json { tag = :member("type") }

pub data Review {
  warnings: Set<Warning>,
  next: List<Place>,       // The first unanswered question for each person, and for the household.
  set_aside: List<Place>,  // The answers that are left out, because their branch isn't open.
}

pub fn Review.new(questionnaire: Questionnaire, interview: Interview) -> Review {
  spec cells = sheet.fill(questionnaire, interview)

  // A contradiction is flagged for just as long as the answers conflict.
  claim every conflict: Conflict {
    result.warnings.has(:conflict(conflict))
      == stands(conflict, questionnaire.checks, interview, cells)
  }

  // A question is flagged as missed just while it's owed an answer, and has been passed.
  claim every place: Place {
    result.warnings.has(:missed(place)) == any slot: Slot {
      is_owed(slot, questionnaire, interview, cells)
        and is_passed(slot, questionnaire, interview, cells)
        and place.names(slot, questionnaire, interview)
    }
  }

  // Each person, and the household, is next asked the first question that they owe an answer to.
  claim every place: Place {
    result.next.has(place) == any slot: Slot {
      is_next(slot, questionnaire, interview, cells) and place.names(slot, questionnaire, interview)
    }
  }

  // No answer is left out of the records without the interviewer being told.
  claim every place: Place {
    result.set_aside.has(place) == any slot: Slot {
      is_set_aside(slot, questionnaire, interview, cells)
        and place.names(slot, questionnaire, interview)
    }
  }

  claim result.is_clean() == is_resolved(questionnaire, interview, cells)

  columns = sheet.fill(questionnaire, interview)
  unanswered = unanswered_slots(questionnaire, interview, columns)
  var warnings = conflicts(questionnaire.checks, interview, columns)
  missed = passed_over(questionnaire, interview, columns, unanswered)
  for done, slot in missed {
    invariant every place: Place {
      warnings.has(:missed(place))
        == missed[..done].any(earlier => place.names(earlier, questionnaire, interview))
    }

    warnings.add(:missed(place_of(questionnaire, interview, slot)))
  }

  next = places_of(questionnaire, interview, first_for_each(unanswered))
  prove next.is_empty() == unanswered.is_empty()
  prove if unanswered.size > 0 { is_owed(unanswered[0], questionnaire, interview, columns) }
  prove if missed.size > 0 { unanswered.has(missed[0]) }
  prove if warnings.size > 0 { warnings.has(warnings.keys()[0]) }

  Review {
    warnings,
    next,
    set_aside: places_of(
      questionnaire,
      interview,
      set_aside_slots(questionnaire, interview, columns),
    ),
  }
}

// There's nothing left to ask or to put right.
pub fn Review.is_clean(self) -> Bool { @warnings.is_empty() and @next.is_empty() }

spec fn Place.names(self, slot: Slot, questionnaire: Questionnaire, interview: Interview) -> Bool {
  questionnaire.questions.get(slot.question)?.name == @question and match slot.person {
    some(at) => at < interview.people.size and @person == interview.people[at].id
    none => @person is none
  }
}

fn place_of(questionnaire: Questionnaire, interview: Interview, slot: Slot) -> Place {
  claim every place: Place {
    place.names(slot, questionnaire, interview) == (place == result)
  }

  Place {
    question: questionnaire.questions[slot.question].name,
    person: slot.person.map(person => interview.people[person].id),
  }
}

fn places_of(questionnaire: Questionnaire, interview: Interview, slots: [Slot]) -> List<Place> {
  claim every place: Place {
    result.has(place) == slots.any(slot => place.names(slot, questionnaire, interview))
  }

  slots.map(slot => place_of(questionnaire, interview, slot))
}

// What's for the household is looked at once, from its first person's point of view.
fn subjects(scope: Scope, interview: Interview) -> Size {
  if scope is :person { interview.people.size } else { 1 }
}

fn id_of(scope: Scope, interview: Interview, subject: Size) -> Id? {
  if scope is :person { interview.people[subject].id } else { none }
}

// ## Contradictions

fn conflicts(checks: [Check], interview: Interview, columns: [Column]) -> Set<Warning> {
  claim every warning: Warning {
    result.has(warning)
      == (warning is :conflict(conflict) and stands(conflict, checks, interview, columns))
  }

  var found = Set<Warning>()
  for at, check in checks {
    for subject in 0..subjects(check.scope, interview) {
      invariant every warning: Warning {
        found.has(warning)
          == (warning is :conflict(conflict)
            and (stands(conflict, checks[..at], interview, columns)
              or is_found_by(conflict, check, interview, columns, subject)))
      }

      if check.conflict_if.truth(columns, interview.people.size, subject) is :yes {
        found.add(:conflict(Conflict {
          check: check.name,
          person: id_of(check.scope, interview, subject),
        }))
      }
    }
  }

  found
}

spec fn stands(
  conflict: Conflict,
  checks: [Check],
  interview: Interview,
  columns: [Column],
) -> Bool {
  checks.any(check => is_found_by(conflict, check, interview, columns, interview.people.size))
}

// Says whether `check` finds this conflict by looking at the first `people` people.
spec fn is_found_by(
  conflict: Conflict,
  check: Check,
  interview: Interview,
  columns: [Column],
  people: Size,
) -> Bool {
  conflict.check == check.name and range_list(0, people).any(at => {
    truth_of(check.conflict_if, view_of(columns, interview.people.size, at)) is :yes
      and match check.scope {
        :household => conflict.person is none and at == 0
        :person => conflict.person == interview.people[at].id
      }
  })
}

// ## Questions

// The slot is for one of the questions, and has a person just if that's a question for each.
pub spec fn is_slot(slot: Slot, questionnaire: Questionnaire, interview: Interview) -> Bool {
  questionnaire.questions.get(slot.question) is some(question) and match slot.person {
    some(person) => question.scope is :person and person < interview.people.size
    none => question.scope is :household
  }
}

// The question should be asked, and has no answer.
pub spec fn is_owed(
  slot: Slot,
  questionnaire: Questionnaire,
  interview: Interview,
  columns: [Column],
) -> Bool {
  (at, person) = (slot.question, slot.person else 0)
  is_slot(slot, questionnaire, interview)
    and sheet.entry_at(questionnaire, interview, at, person) is none
    and sheet.should_ask(questionnaire, interview, columns, at, person) is :yes
}

spec fn is_next(
  slot: Slot,
  questionnaire: Questionnaire,
  interview: Interview,
  columns: [Column],
) -> Bool {
  is_owed(slot, questionnaire, interview, columns) and every other: Slot {
    if other.person == slot.person and other.question < slot.question {
      not is_owed(other, questionnaire, interview, columns)
    }
  }
}

// It has an answer, but isn't known to be asked.
spec fn is_set_aside(
  slot: Slot,
  questionnaire: Questionnaire,
  interview: Interview,
  columns: [Column],
) -> Bool {
  (at, person) = (slot.question, slot.person else 0)
  is_slot(slot, questionnaire, interview)
    and sheet.entry_at(questionnaire, interview, at, person) is not none
    and sheet.should_ask(questionnaire, interview, columns, at, person) is not :yes
}

// The interview has finished, or a later question has been answered. For a person's question, that
// has to be by them or for the household.
spec fn is_passed(
  slot: Slot,
  questionnaire: Questionnaire,
  interview: Interview,
  columns: [Column],
) -> Bool {
  interview.is_finished or any person in 0..interview.people.size {
    (slot.person is none or slot.person == person)
      and any later in 0..questionnaire.questions.size {
        later > slot.question and is_reached(questionnaire, interview, columns, later, person)
      }
  }
}

// It has an answer, and isn't skipped.
spec fn is_reached(
  questionnaire: Questionnaire,
  interview: Interview,
  columns: [Column],
  at: Size,
  person: Size,
) -> Bool {
  sheet.entry_at(questionnaire, interview, at, person) is not none
    and sheet.should_ask(questionnaire, interview, columns, at, person) is not :no
}

// Returns the slots that `wanted` picks, given each one's question and subject, in the order that
// they're asked.
fn slots_where(
  questionnaire: Questionnaire,
  interview: Interview,
  wanted: fn(Size, Size) -> Bool,
) -> List<Slot> {
  claim every slot: Slot {
    result.has(slot) == is_picked(slot, questionnaire, interview, wanted)
  }

  claim is_in_order(result)

  var found = List<Slot>()
  for at, question in questionnaire.questions {
    invariant is_in_order(found)
    invariant every slot: Slot {
      found.has(slot) == (slot.question < at and is_picked(slot, questionnaire, interview, wanted))
    }

    for subject in 0..subjects(question.scope, interview) {
      invariant is_in_order(found)
      invariant every slot: Slot {
        found.has(slot)
          == ((slot.question < at or (slot.question == at and (slot.person else 0) < subject))
            and is_picked(slot, questionnaire, interview, wanted))
      }

      if wanted(at, subject) { found.push(sheet.slot_of(questionnaire, at, subject)) }
    }
  }

  found
}

spec fn is_in_order(slots: [Slot]) -> Bool {
  every later in 0..slots.size {
    every earlier in 0..later { slots[earlier].question <= slots[later].question }
  }
}

spec fn is_picked(
  slot: Slot,
  questionnaire: Questionnaire,
  interview: Interview,
  wanted: fn(Size, Size) -> Bool,
) -> Bool {
  is_slot(slot, questionnaire, interview) and wanted(slot.question, slot.person else 0)
}

fn unanswered_slots(
  questionnaire: Questionnaire,
  interview: Interview,
  columns: [Column],
) -> List<Slot> {
  proved require sheet.is_sheet(questionnaire, interview, columns)

  claim every slot: Slot {
    result.has(slot) == is_owed(slot, questionnaire, interview, columns)
  }

  claim is_in_order(result)

  slots_where(questionnaire, interview, (at, subject) => columns[at][subject] is :missing)
    .filter(slot => {
      sheet.is_asked(questionnaire, interview, columns[..slot.question], slot.person else 0) is :yes
    })
}

fn set_aside_slots(
  questionnaire: Questionnaire,
  interview: Interview,
  columns: [Column],
) -> List<Slot> {
  proved require sheet.is_sheet(questionnaire, interview, columns)

  claim every slot: Slot {
    result.has(slot) == is_set_aside(slot, questionnaire, interview, columns)
  }

  slots_where(questionnaire, interview, (at, subject) => {
    columns[at][subject] is :skipped | :missing
      and interview.entry(sheet.slot_of(questionnaire, at, subject)) is not none
  })
}

fn first_for_each(slots: [Slot]) -> List<Slot> {
  proved require is_in_order(slots)

  claim every slot: Slot { result.has(slot) == is_first(slot, slots) }
  claim result.is_empty() == slots.is_empty()

  var seen = Set<Size?>(), firsts = List<Slot>()
  for done, slot in slots {
    invariant every person: Size? {
      seen.has(person) == slots[..done].any(earlier => earlier.person == person)
    }

    if seen.add(slot.person) { firsts.push(slot) }
  }

  firsts
}

spec fn is_first(slot: Slot, slots: [Slot]) -> Bool {
  slots.has(slot) and every other in slots {
    other.person != slot.person or other.question >= slot.question
  }
}

// A question is missed once the interview has gone past it. One person's answers don't go past
// another's questions, since an interviewer may take the people in turn.
fn passed_over(
  questionnaire: Questionnaire,
  interview: Interview,
  columns: [Column],
  unanswered: [Slot],
) -> List<Slot> {
  proved require sheet.is_sheet(questionnaire, interview, columns)

  claim every slot: Slot {
    result.has(slot)
      == (unanswered.has(slot) and is_passed(slot, questionnaire, interview, columns))
  }

  if interview.is_finished { return copy unanswered }
  reached = List.filled_by(
    interview.people.size,
    person => furthest_question(questionnaire, interview, columns, person),
  )
  unanswered.filter(slot => match slot.person {
    some(person) => reached[person] > slot.question
    none => reached.any(furthest => furthest > slot.question)
  })
}

// Returns the last question that was answered by this person or the household, or else the first.
// An answer on a closed branch doesn't count, so a branch that's opened in its place isn't missed.
fn furthest_question(
  questionnaire: Questionnaire,
  interview: Interview,
  columns: [Column],
  person: Size,
) -> Size {
  proved require sheet.is_sheet(questionnaire, interview, columns)
    and person < interview.people.size

  claim result == 0
    or (result < columns.size and is_reached(questionnaire, interview, columns, result, person))
  claim every later in 0..columns.size {
    later <= result or not is_reached(questionnaire, interview, columns, later, person)
  }

  for at in reverse 0..columns.size {
    is_entered = interview.entry(sheet.slot_of(questionnaire, at, person)) is not none
    if is_entered and columns[at][person] is not :skipped { return at }
  }

  0
}

// ## Finishing

// No question is owed an answer, and no contradiction stands.
pub spec fn is_resolved(
  questionnaire: Questionnaire,
  interview: Interview,
  columns: [Column],
) -> Bool {
  (every slot: Slot { not is_owed(slot, questionnaire, interview, columns) })
    and every conflict: Conflict {
      not stands(conflict, questionnaire.checks, interview, columns)
    }
}

// While any cell is missing, there's a question that can be asked. So an interview is never stuck
// behind a skip rule that can't be decided.
pub proof fn gaps_are_owed(
  questionnaire: Questionnaire,
  interview: Interview,
  columns: [Column],
  size: Size,
) {
  require questionnaire.is_well_scoped(),
    sheet.is_sheet(questionnaire, interview, columns),
    size <= columns.size
  require every slot: Slot { not is_owed(slot, questionnaire, interview, columns) }

  claim meaning.has_no_gaps(columns[..size])

  if size > 0 {
    at = size - 1
    question = questionnaire.questions[at]
    gaps_are_owed(questionnaire, interview, columns, at)
    sheet.household_is_treated_alike(questionnaire, interview, columns)
    prove every person in 0..interview.people.size { columns[at][person] is not :missing } by {
      meaning.is_decided_without_gaps(
        question.ask_if,
        view_of(columns[..at], interview.people.size, person),
      )
      prove not is_owed(Slot { question: at, person: none }, questionnaire, interview, columns)
      prove not is_owed(Slot { question: at, person }, questionnaire, interview, columns)
    }
  }
}

// Every check is known to pass for every person, though one for the household is only made once.
pub spec fn passes_every_check(
  questionnaire: Questionnaire,
  interview: Interview,
  columns: [Column],
) -> Bool {
  every check in questionnaire.checks {
    every person in 0..interview.people.size {
      truth_of(check.conflict_if, view_of(columns, interview.people.size, person)) is :no
    }
  }
}

pub proof fn resolved_is_sound(
  questionnaire: Questionnaire,
  interview: Interview,
  columns: [Column],
) {
  require questionnaire.is_well_scoped(), sheet.is_sheet(questionnaire, interview, columns)
  require is_resolved(questionnaire, interview, columns)

  claim meaning.has_no_gaps(columns) and passes_every_check(questionnaire, interview, columns)

  people = interview.people.size
  gaps_are_owed(questionnaire, interview, columns, columns.size)
  sheet.household_is_treated_alike(questionnaire, interview, columns)
  prove every check in questionnaire.checks {
    every person in 0..people {
      truth_of(check.conflict_if, view_of(columns, people, person)) is :no
    }
  } by {
    view = view_of(columns, people, person)
    meaning.is_decided_without_gaps(check.conflict_if, view)
    if check.scope is :household {
      meaning.is_same_for_everyone(
        check.conflict_if,
        view,
        view_of(columns, people, 0),
        questionnaire.questions,
        false,
      )
      prove not is_found_by(
        Conflict { check: check.name, person: none },
        check,
        interview,
        columns,
        people,
      )
    } else {
      prove not is_found_by(
        Conflict { check: check.name, person: interview.people[person].id },
        check,
        interview,
        columns,
        people,
      )
    }
  }
}

// ## What a change did

pub data Changes { raised: Set<Warning>, withdrawn: Set<Warning> }

pub fn changes(before: Set<Warning>, after: Set<Warning>) -> Changes {
  // A client that adds what's raised and removes what's withdrawn is left with just what stands.
  claim every warning: Warning {
    after.has(warning)
      == ((before.has(warning) or result.raised.has(warning)) and not result.withdrawn.has(warning))
  }

  // Nothing is raised twice, or withdrawn without having been raised.
  claim every warning: Warning {
    if before.has(warning) {
      not result.raised.has(warning)
    } else {
      not result.withdrawn.has(warning)
    }
  }

  Changes { raised: after.difference(before), withdrawn: before.difference(after) }
}

// What an interviewer needs to be told about an interview as it stands.
part terms/review, proofs/review

import json { Json }
import ./codes { Cell, Codes, Number }
import ./condition { Column }
import ./interview { Interview, Slot, Topic }
import ./meaning { truth_of, View, view_of }
import ./names { Id, Name }
import ./question { Scope }
import ./questionnaire { Check, Questionnaire }
import ./sheet

// There's no person if it's about the whole household.
pub data Conflict { check: Name, person: Id?, soft: Bool = false }
pub data Place { question: Name, person: Id? }

pub Conflict is Json { omits_defaults = true }
pub Place is Json

pub type Warning = conflict(Conflict) | missed(Place)

pub Warning is Json { tag = :member("type") }

pub data Review {
  warnings: Set<Warning>,
  next: List<Place>,       // The first unanswered question for each person, and for the household.
  set_aside: List<Place>,  // The answers that are left out, because their branch isn't open.
}

pub fn Review.new(questionnaire: Questionnaire, interview: Interview) -> Review {
  spec cells = sheet.fill(questionnaire, interview)

  // A contradiction is flagged for just as long as the answers conflict and it isn't confirmed.
  claim every conflict: Conflict {
    result.warnings.has(:conflict(conflict))
      == is_flagged(conflict, questionnaire.checks, interview, cells)
  }

  // A question is flagged as missed just while it's owed an answer, and has been passed.
  claim every place: Place {
    result.warnings.has(:missed(place)) == any slot: Slot {
      is_owed(slot, questionnaire, interview, cells)
        and is_passed(slot, questionnaire, interview, cells)
        and place.names(slot, questionnaire, interview)
    }
  }

  // Each person, and the household, is next asked the first question that they owe an answer to.
  claim every place: Place {
    result.next.has(place) == any slot: Slot {
      is_next(slot, questionnaire, interview, cells) and place.names(slot, questionnaire, interview)
    }
  }

  // No answer is left out of the records without the interviewer being told.
  claim every place: Place {
    result.set_aside.has(place) == any slot: Slot {
      is_set_aside(slot, questionnaire, interview, cells)
        and place.names(slot, questionnaire, interview)
    }
  }

  // Only an interview that's resolved looks clean, and every such interview does.
  claim result.is_clean() == is_resolved(questionnaire, interview, cells)

  columns = sheet.fill(questionnaire, interview)
  unanswered = slots_in(:unanswered, questionnaire, interview, columns)
  var warnings = conflicts(questionnaire.checks, interview, columns)
  missed = passed_over(questionnaire, interview, columns, unanswered)
  for done, slot in missed {
    invariant every place: Place {
      warnings.has(:missed(place))
        == missed[..done].any(earlier => place.names(earlier, questionnaire, interview))
    }

    warnings.add(:missed(place_of(questionnaire, interview, slot)))
  }

  next = places_of(questionnaire, interview, first_for_each(unanswered))

  // For `is_clean`: a list or a set that isn't empty has a first item to point to.
  prove next.is_empty() == unanswered.is_empty()
  prove if unanswered.size > 0 { is_owed(unanswered[0], questionnaire, interview, columns) }
  prove if missed.size > 0 { unanswered.has(missed[0]) }  // This saves a long search.
  prove if warnings.size > 0 { warnings.has(warnings.keys()[0]) }

  Review {
    warnings,
    next,
    set_aside: places_of(
      questionnaire,
      interview,
      slots_in(:set_aside, questionnaire, interview, columns),
    ),
  }
}

// There's nothing left to ask or to put right.
pub fn Review.is_clean(self) -> Bool { @warnings.is_empty() and @next.is_empty() }

fn place_of(questionnaire: Questionnaire, interview: Interview, slot: Slot) -> Place {
  claim every place: Place {
    place.names(slot, questionnaire, interview) == (place == result)
  }

  Place {
    question: questionnaire.questions[slot.question].name,
    person: slot.person.map(person => interview.people[person].id),
  }
}

fn places_of(questionnaire: Questionnaire, interview: Interview, slots: [Slot]) -> List<Place> {
  claim every place: Place {
    result.has(place) == slots.any(slot => place.names(slot, questionnaire, interview))
  }

  slots.map(slot => place_of(questionnaire, interview, slot))
}

// What's for the household is looked at once, from its first person's point of view.
fn subjects(scope: Scope, interview: Interview) -> Size {
  if scope is :person { interview.people.size } else { 1 }
}

fn id_of(scope: Scope, interview: Interview, subject: Size) -> Id? {
  if scope is :person { interview.people[subject].id } else { none }
}

// ## Contradictions

fn conflicts(checks: [Check], interview: Interview, columns: [Column]) -> Set<Warning> {
  claim every warning: Warning {
    result.has(warning)
      == (warning is :conflict(conflict) and is_flagged(conflict, checks, interview, columns))
  }

  var found = Set<Warning>()
  for at, check in checks {
    for subject in 0..subjects(check.scope, interview) {
      invariant every warning: Warning {
        found.has(warning)
          == (warning is :conflict(conflict)
            and not is_confirmed(conflict, interview)
            and (is_found(conflict, checks[..at], interview, columns)
              or is_found_by(conflict, check, interview, columns, subject)))
      }

      if check.conflict_if.truth(columns, interview.people.size, subject, :check) is :yes {
        person = id_of(check.scope, interview, subject)
        if check.is_soft and interview.confirmations.has(Topic { check: check.name, person }) {
          continue
        }

        found.add(:conflict(Conflict { check: check.name, person, soft: check.is_soft }))
      }
    }
  }

  found
}

// ## Questions

type Listing = unanswered | set_aside

// Returns the slots that belong in a listing, in the order that they're asked.
fn slots_in(
  listing: Listing,
  questionnaire: Questionnaire,
  interview: Interview,
  columns: [Column],
) -> List<Slot> {
  proved require sheet.is_sheet(questionnaire, interview, columns)

  claim every slot: Slot {
    result.has(slot) == listing.has(slot, questionnaire, interview, columns)
  }

  claim is_in_order(result)

  final_codes = interview.final_codes()
  var found = List<Slot>()
  for at, question in questionnaire.questions {
    for subject in 0..subjects(question.scope, interview) {
      invariant every slot: Slot {
        is_earlier = slot.question < at or (slot.question == at and (slot.person else 0) < subject)
        found.has(slot) == (is_earlier and listing.has(slot, questionnaire, interview, columns))
      }

      belongs = match listing {
        :unanswered => columns[at][subject] is :missing
        :set_aside => {
          final_code: Number? = if final_codes is some(coded) {
            coded.rows[subject][at]
          } else {
            none
          }

          is_left_out(columns[at][subject], final_code, questionnaire.codes)
            and interview.entry(sheet.slot_of(questionnaire, at, subject)) is not none
        }
      }

      if belongs { found.push(sheet.slot_of(questionnaire, at, subject)) }
    }
  }

  found
}

// A final code shows whether its answer was left out, however the skip rules are judged now.
fn is_left_out(cell: Cell, final_code: Number?, codes: Codes) -> Bool {
  code = final_code else return cell is :skipped | :undecided
  code == codes.skipped or code == codes.missing
}

fn first_for_each(slots: [Slot]) -> List<Slot> {
  proved require is_in_order(slots)

  claim every slot: Slot { result.has(slot) == is_first(slot, slots) }
  claim result.is_empty() == slots.is_empty()

  var seen = Set<Size?>(), firsts = List<Slot>()
  for done, slot in slots {
    invariant every person: Size? {
      seen.has(person) == slots[..done].any(earlier => earlier.person == person)
    }

    if seen.add(slot.person) { firsts.push(slot) }
  }

  firsts
}

// A question is missed once the interview has gone past it. One person's answers don't go past
// another's questions, since an interviewer may take the people in turn.
fn passed_over(
  questionnaire: Questionnaire,
  interview: Interview,
  columns: [Column],
  unanswered: [Slot],
) -> List<Slot> {
  proved require sheet.is_sheet(questionnaire, interview, columns)

  claim every slot: Slot {
    result.has(slot)
      == (unanswered.has(slot) and is_passed(slot, questionnaire, interview, columns))
  }

  if interview.is_finished { return copy unanswered }
  reached = List.filled_by(
    interview.people.size,
    person => furthest_question(questionnaire, interview, columns, person),
  )
  unanswered.filter(slot => match slot.person {
    some(person) => reached[person] > slot.question
    none => reached.any(furthest => furthest > slot.question)
  })
}

// Returns the last question that was answered by this person or the household, or else the first.
// An answer on a closed branch doesn't count, so a branch that's opened in its place isn't missed.
fn furthest_question(
  questionnaire: Questionnaire,
  interview: Interview,
  columns: [Column],
  person: Size,
) -> Size {
  proved require sheet.is_sheet(questionnaire, interview, columns)
    and person < interview.people.size

  claim result == 0
    or (result < columns.size and is_reached(questionnaire, interview, columns, result, person))
  claim every later in 0..columns.size {
    later <= result or not is_reached(questionnaire, interview, columns, later, person)
  }

  for at in reverse 0..columns.size {
    is_entered = interview.entry(sheet.slot_of(questionnaire, at, person)) is not none
    if is_entered and columns[at][person] is not :skipped { return at }
  }

  0
}

// ## What a change did

pub data Changes { raised: Set<Warning>, withdrawn: Set<Warning> }

pub fn changes(before: Set<Warning>, after: Set<Warning>) -> Changes {
  // A client that adds what's raised and removes what's withdrawn is left with just what stands.
  claim every warning: Warning {
    after.has(warning)
      == ((before.has(warning) or result.raised.has(warning)) and not result.withdrawn.has(warning))
  }

  // Nothing is raised twice, or withdrawn without having been raised.
  claim every warning: Warning {
    if before.has(warning) {
      not result.raised.has(warning)
    } else {
      not result.withdrawn.has(warning)
    }
  }

  Changes { raised: after.difference(before), withdrawn: before.difference(after) }
}

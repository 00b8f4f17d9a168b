// The terms for claims about a review, as NOTES.md gives them.
part of review

// ## Contradictions

spec fn is_flagged(
  conflict: Conflict,
  checks: [Check],
  interview: Interview,
  columns: [Column],
) -> Bool {
  is_found(conflict, checks, interview, columns) and not is_confirmed(conflict, interview)
}

// Whatever is stored, a hard check's conflict isn't.
spec fn is_confirmed(conflict: Conflict, interview: Interview) -> Bool {
  conflict.soft
    and interview.confirmations.has(Topic { check: conflict.check, person: conflict.person })
}

spec fn is_found(
  conflict: Conflict,
  checks: [Check],
  interview: Interview,
  columns: [Column],
) -> Bool {
  checks.any(check => is_found_by(conflict, check, interview, columns, interview.people.size))
}

// Says whether `check` finds this conflict by looking at the first `people` people.
spec fn is_found_by(
  conflict: Conflict,
  check: Check,
  interview: Interview,
  columns: [Column],
  people: Size,
) -> Bool {
  conflict.check == check.name
    and conflict.soft == check.is_soft
    and range_list(0, people).any(at => {
      truth_of(check.conflict_if, view_of(columns, interview.people.size, at, :check)) is :yes
        and match check.scope {
          :household => conflict.person is none and at == 0
          :person => conflict.person == interview.people[at].id
        }
    })
}

// ## Questions

spec fn Place.names(self, slot: Slot, questionnaire: Questionnaire, interview: Interview) -> Bool {
  questionnaire.questions.get(slot.question)?.name == @question and match slot.person {
    some(at) => at < interview.people.size and @person == interview.people[at].id
    none => @person is none
  }
}

// The slot is for one of the questions, and has a person just if that's a question for each.
pub spec fn is_slot(slot: Slot, questionnaire: Questionnaire, interview: Interview) -> Bool {
  questionnaire.questions.get(slot.question) is some(question) and match slot.person {
    some(person) => question.scope is :person and person < interview.people.size
    none => question.scope is :household
  }
}

// The question should be asked, and has no answer.
pub spec fn is_owed(
  slot: Slot,
  questionnaire: Questionnaire,
  interview: Interview,
  columns: [Column],
) -> Bool {
  (at, person) = (slot.question, slot.person else 0)
  is_slot(slot, questionnaire, interview)
    and sheet.entry_at(questionnaire, interview, at, person) is none
    and sheet.should_ask(questionnaire, interview, columns, at, person) is :yes
}

spec fn is_next(
  slot: Slot,
  questionnaire: Questionnaire,
  interview: Interview,
  columns: [Column],
) -> Bool {
  is_owed(slot, questionnaire, interview, columns) and every other: Slot {
    if other.person == slot.person and other.question < slot.question {
      not is_owed(other, questionnaire, interview, columns)
    }
  }
}

// It has an answer, but isn't known to be asked, or was coded as skipped or missing at the finish.
pub spec fn is_set_aside(
  slot: Slot,
  questionnaire: Questionnaire,
  interview: Interview,
  columns: [Column],
) -> Bool {
  (at, person) = (slot.question, slot.person else 0)
  is_slot(slot, questionnaire, interview)
    and sheet.entry_at(questionnaire, interview, at, person) is not none
    and match interview.final_codes() {
      none => sheet.should_ask(questionnaire, interview, columns, at, person) is not :yes
      some(final_codes) => final_codes.rows.get(person)?.get(at) is some(code)
        and (code == questionnaire.codes.skipped or code == questionnaire.codes.missing)
    }
}

// The interview has finished, or a later question has been answered. For a person's question, that
// has to be by them or for the household.
spec fn is_passed(
  slot: Slot,
  questionnaire: Questionnaire,
  interview: Interview,
  columns: [Column],
) -> Bool {
  interview.is_finished or any person in 0..interview.people.size {
    (slot.person is none or slot.person == person)
      and any later in 0..questionnaire.questions.size {
        later > slot.question and is_reached(questionnaire, interview, columns, later, person)
      }
  }
}

// It has an answer, and isn't skipped.
spec fn is_reached(
  questionnaire: Questionnaire,
  interview: Interview,
  columns: [Column],
  at: Size,
  person: Size,
) -> Bool {
  sheet.entry_at(questionnaire, interview, at, person) is not none
    and sheet.should_ask(questionnaire, interview, columns, at, person) is not :no
}

// ## Finishing

// No question is owed an answer, and no contradiction is flagged.
pub spec fn is_resolved(
  questionnaire: Questionnaire,
  interview: Interview,
  columns: [Column],
) -> Bool {
  (every slot: Slot { not is_owed(slot, questionnaire, interview, columns) })
    and every conflict: Conflict {
      not is_flagged(conflict, questionnaire.checks, interview, columns)
    }
}

// Every check passes or is confirmed for every person, though one for the household is only made
// once.
pub spec fn passes_every_check(
  questionnaire: Questionnaire,
  interview: Interview,
  columns: [Column],
) -> Bool {
  every check in questionnaire.checks {
    every person in 0..interview.people.size {
      passes(check, view_of(columns, interview.people.size, person, :check))
        or is_confirmed(conflict_of(check, interview, person), interview)
    }
  }
}

spec fn conflict_of(check: Check, interview: Interview, at: Size) -> Conflict {
  person: Id? = if check.scope is :person { interview.people[at].id } else { none }
  Conflict { check: check.name, person, soft: check.is_soft }
}

// It's known to pass, or else it's undecided and counts a question with a refused or unknown
// answer.
spec fn passes(check: Check, view: View) -> Bool {
  match truth_of(check.conflict_if, view) {
    :yes => false
    :no => true
    :undecided => counts_doubt(check, view)
  }
}

spec fn counts_doubt(check: Check, view: View) -> Bool {
  any question: Size {
    view.is_in_doubt(question) and meaning.mentions(check.conflict_if, question, :counted, false)
  }
}

// ## For the helpers' claims

spec fn Listing.has(
  self,
  slot: Slot,
  questionnaire: Questionnaire,
  interview: Interview,
  columns: [Column],
) -> Bool {
  match self {
    :unanswered => is_owed(slot, questionnaire, interview, columns)
    :set_aside => is_set_aside(slot, questionnaire, interview, columns)
  }
}

spec fn is_in_order(slots: [Slot]) -> Bool {
  every later in 0..slots.size {
    every earlier in 0..later { slots[earlier].question <= slots[later].question }
  }
}

spec fn is_first(slot: Slot, slots: [Slot]) -> Bool {
  slots.has(slot) and every other in slots {
    other.person != slot.person or other.question >= slot.question
  }
}

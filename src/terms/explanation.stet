// The terms for claims about the answers behind a check.
part of explanation

// The check names the slot's question, and the slot is the household's, the subject's, or anyone's
// if it's named with `member.`.
pub spec fn is_behind(
  slot: Slot,
  site: Site,
  questionnaire: Questionnaire,
  interview: Interview,
) -> Bool {
  check = questionnaire.checks.get(site.check) else return false
  question = questionnaire.questions.get(slot.question) else return false
  is_named =
    meaning.refers_to(check.conflict_if, Reference { question: slot.question, whose: :subject })
  is_named_with_member =
    meaning.refers_to(check.conflict_if, Reference { question: slot.question, whose: :member })
  match slot.person {
    none => question.scope is :household and (is_named or is_named_with_member)
    some(person) => question.scope is :person
      and if is_named_with_member {
        person < interview.people.size
      } else {
        is_named and person == site.subject
      }
  }
}

spec fn comes_before(slot: Slot, question: Size, person: Size) -> Bool {
  slot.question < question or (slot.question == question and (slot.person else 0) < person)
}

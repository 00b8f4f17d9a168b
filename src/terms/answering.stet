// The terms for claims about entering and clearing an answer.
part of answering

// The question and the person that the request names have its answer, and nothing else has changed.
pub spec fn is_answered(
  answer: Answer,
  questionnaire: Questionnaire,
  before: Interview,
  after: Interview,
) -> Bool {
  answer.given() returns given
    and questionnaire.questions.find_where(question => question.name == answer.question) is some(at)
    and after.entered(at, answer.person) is some(entry)
    and given.means(entry, questionnaire.questions[at])
    and differ_only_at(before, after, at, answer.person)
}

pub spec fn is_cleared(
  clear: Clear,
  questionnaire: Questionnaire,
  before: Interview,
  after: Interview,
) -> Bool {
  questionnaire.questions.find_where(question => question.name == clear.question) is some(at)
    and after.entered(at, clear.person) is none
    and differ_only_at(before, after, at, clear.person)
}

spec fn differ_only_at(before: Interview, after: Interview, question: Size, person: Id?) -> Bool {
  after.has_same_roster(before) and every other_question: Size, other_person: Id? {
    (other_question == question and other_person == person)
      or after.entered(other_question, other_person) == before.entered(other_question, other_person)
  }
}

// The terms for claims about what an interview has in it.
part of interview

// What has been entered for a question, by a person or else for the household. Unlike a Slot, an
// id still means the same person after others have left.
pub spec fn Interview.entered(self, question: Size, person: Id?) -> Entry? {
  id = person else return @household.get(question)
  try @people.first_where(member => member.id == id)?.entries.get(question)
}

// The question that's called `name` can be put to this person, or with none, to the household.
pub spec fn Interview.can_ask(self, questionnaire: Questionnaire, name: Name, person: Id?) -> Bool {
  questionnaire.questions.any(
    question => question.name == name and match question.scope {
      :household => person is none
      :person => @people.any(member => person == member.id)
    }
  )
}

// Nothing but the entries and the confirmations differs.
pub spec fn Interview.has_same_roster(self, other: Interview) -> Bool {
  @questionnaire == other.questionnaire
    and @is_finished == other.is_finished
    and @people.size == other.people.size
    and every at, person in @people { person.id == other.people[at].id }
}

pub spec fn Given.means(self, entry: Entry, question: Question) -> Bool {
  match entry {
    :refused => self is :word(word) and word == "refused"
    :unknown => self is :word(word) and word == "unknown"
    :value(value) => match self {
      :number(number) => number == value and question.accepts(value)
      :word(word) => word != "refused"
        and word != "unknown"
        and question.values is :choices(choices)
        and choices.any(choice => choice.label == word and choice.code == value)
    }
  }
}

pub spec fn Interview.differs_only_in_confirmations(self, other: Interview) -> Bool {
  identical(self, Interview { ..other, confirmations: @confirmations })
}

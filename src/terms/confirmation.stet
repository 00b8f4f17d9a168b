// The terms for claims about confirmations, as README.md gives them.
part of confirmation

// The check is made for this person or the household, and holds.
spec fn has_conflict(topic: Topic, questionnaire: Questionnaire, interview: Interview) -> Bool {
  interview.site(questionnaire, topic) returns site
    and questionnaire.checks.get(site.check) is some(check)
    and truth_of(
      check.conflict_if,
      view_of(sheet.fill(questionnaire, interview), interview.people.size, site.subject, :check),
    ) is :yes
}

spec fn is_soft(topic: Topic, questionnaire: Questionnaire) -> Bool {
  questionnaire.checks.first_where(check => check.name == topic.check) is some(named)
    and named.is_soft
}

// The topic has this note, or with none, isn't confirmed. Nothing else has changed.
pub spec fn is_noted(topic: Topic, note: Note?, before: Interview, after: Interview) -> Bool {
  after.differs_only_in_confirmations(before)
    and after.confirmations.get(topic) == note
    and every other: Topic {
      other == topic or after.confirmations.get(other) == before.confirmations.get(other)
    }
}

// Nothing has happened that makes a confirmation lapse.
pub spec fn survives(
  topic: Topic,
  questionnaire: Questionnaire,
  before: Interview,
  after: Interview,
) -> Bool {
  opaque
  has_conflict(topic, questionnaire, after)
    and after.site(questionnaire, topic) returns site
    and questionnaire.checks.get(site.check) is some(check)
    and (not meaning.counts(check.conflict_if) or have_same_people(before, after))
    and every slot: Slot {
      if explanation.is_behind(slot, site, questionnaire, after) {
        has_same_code(slot, questionnaire, before, after)
      }
    }
}

spec fn have_same_people(before: Interview, after: Interview) -> Bool {
  before.people.size == after.people.size
    and every at, person in before.people { person.id == after.people[at].id }
}

// The slot is one of `after`, where its person may have another position.
spec fn has_same_code(
  slot: Slot,
  questionnaire: Questionnaire,
  before: Interview,
  after: Interview,
) -> Bool {
  any position in 0..before.people.size {
    is_theirs = match slot.person {
      some(person) => after.people.get(person)?.id == before.people[position].id
      none => position == 0
    }

    was = cell_of(questionnaire, before, slot.question, position)
    now = cell_of(questionnaire, after, slot.question, slot.person else 0)
    is_theirs and (was == now or (was.is_gap() and now.is_gap()))
  }
}

spec fn cell_of(
  questionnaire: Questionnaire,
  interview: Interview,
  question: Size,
  person: Size,
) -> Cell {
  view_of(sheet.fill(questionnaire, interview), interview.people.size, person, :check)
    .cell_at(question, person)
}

// ## For the helpers' claims

spec fn Change.is_between(
  self,
  before: Interview,
  after: Interview,
  questionnaire: Questionnaire,
) -> Bool {
  @columns_before == sheet.fill(questionnaire, before)
    and @columns_after == sheet.fill(questionnaire, after)
    and @has_same_people == have_same_people(before, after)
    and @positions_before.size == after.people.size
    and every at, person in after.people {
      @positions_before[at] == before.people.find_where(was => was.id == person.id)
    }
}

// An interviewer's word that the answers behind a soft check are true, though they're unusual.
part terms/confirmation

import json { Json }
import ./codes { Cell, Codes }
import ./condition { Column }
import ./explanation
import ./interview { Interview, Note, Site, Slot, Topic }
import ./meaning { truth_of, view_of }
import ./names { Id, Name }
import ./questionnaire { Questionnaire }
import ./rejection { Rejection }
import ./sheet

// There's no person if the check is for the household.
pub data Confirmation { check: Name, person: Id?, note: Note }

pub Confirmation is Json

pub fn confirm(questionnaire: Questionnaire, edit draft: Interview, topic: Topic, note: Note) {
  claim if succeeds { is_noted(topic, note, old draft, draft) }
  claim succeeds
    == (not old draft.is_finished
      and is_soft(topic, questionnaire)
      and has_conflict(topic, questionnaire, old draft)
      and ((old draft).confirmations.has(topic) or old draft.confirmations.size < 200))

  site = draft.site(questionnaire, topic)
  draft.check_not_finished()
  if not questionnaire.checks[site.check].is_soft {
    fail Rejection(:not_confirmable, "{topic.check} is a hard check")
  }

  if not holds(site, questionnaire, draft, sheet.fill(questionnaire, draft)) {
    fail Rejection(:not_confirmable, "{topic.check} doesn't hold")
  }

  draft.confirm(topic, note)
}

pub fn unconfirm(questionnaire: Questionnaire, edit draft: Interview, topic: Topic) {
  claim if succeeds { is_noted(topic, none, old draft, draft) }
  claim succeeds == (not old draft.is_finished and (old draft).site(questionnaire, topic) returns _)

  _ = draft.site(questionnaire, topic)
  draft.check_not_finished()
  draft.retain_confirmations(other => other != topic)
}

fn holds(
  site: Site,
  questionnaire: Questionnaire,
  interview: Interview,
  columns: [Column],
) -> Bool {
  check = questionnaire.checks[site.check]
  check.conflict_if.truth(columns, interview.people.size, site.subject, :check) is :yes
}

// Returns them in the order of the checks, and then the people. This judges no condition, so an
// upgrade can't change what a finished interview lists.
pub fn listed(questionnaire: Questionnaire, interview: Interview) -> List<Confirmation> {
  claim result.size == interview.confirmations.size
  claim every item: Confirmation {
    result.has(item)
      == (interview.confirmations.get(Topic { check: item.check, person: item.person })
        == item.note)
  }

  interview.confirmations.keys()
    .sorted_by(topic => site_of(topic, questionnaire, interview))
    .map(topic => Confirmation {
      check: topic.check,
      person: topic.person,
      note: interview.confirmations[topic],
    })
}

fn site_of(confirmed: Topic, questionnaire: Questionnaire, interview: Interview) -> Site {
  interview.site(questionnaire, confirmed) catch _ {
    panic("a confirmation is for a check that's made")
  }
}

// ## Lapsing

// Drops the confirmations that one change to an interview has overtaken. They're dropped rather
// than hidden, so that none comes back with the old answers.
pub fn drop_lapsed(questionnaire: Questionnaire, before: Interview, edit after: Interview) {
  claim after.differs_only_in_confirmations(old after)
  claim every topic: Topic {
    is_kept = after.is_finished or survives(topic, questionnaire, before, old after)
    after.confirmations.get(topic)
      == if is_kept { (old after).confirmations.get(topic) } else { none }
  }

  // Finishing changes no answer, and after that an upgrade mustn't judge them again.
  if after.is_finished or after.confirmations.is_empty() { return }

  change = Change(questionnaire, before, after)
  kept = after.confirmations.filter((topic, _) => change.spares(topic, questionnaire, after))
  prove every topic: Topic {
    kept.has(topic)
      == (after.confirmations.has(topic) and survives(topic, questionnaire, before, after))
  }

  after.retain_confirmations(topic => kept.has(topic))
}

// What a change did, worked out once for all of the confirmations.
data Change {
  columns_before: List<Column>,
  columns_after: List<Column>,
  positions_before: List<Size?>,  // for each person who's there afterward
  has_same_people: Bool,
}

fn Change.new(questionnaire: Questionnaire, before: Interview, after: Interview) -> Change {
  claim result.is_between(before, after, questionnaire)

  Change {
    columns_before: sheet.fill(questionnaire, before),
    columns_after: sheet.fill(questionnaire, after),
    positions_before: after.people.map(
      person => before.people.find_where(was => was.id == person.id)
    ),
    has_same_people: before.people.map(person => person.id)
      == after.people.map(person => person.id),
  }
}

fn Change.spares(self, topic: Topic, questionnaire: Questionnaire, after: Interview) -> Bool {
  claim every before: Interview {
    if @is_between(before, after, questionnaire) {
      result == survives(topic, questionnaire, before, after)
    }
  }

  site = after.site(questionnaire, topic) catch _ { return false }  // Its person has left.
  (@has_same_people or not questionnaire.checks[site.check].conflict_if.has_count())
    and holds(site, questionnaire, after, @columns_after)
    and explanation.slots_behind(site, questionnaire, after)
      .all(slot => @keeps_code(slot, questionnaire.codes))
}

fn Change.keeps_code(self, slot: Slot, codes: Codes) -> Bool {
  claim every questionnaire: Questionnaire, before: Interview, after: Interview {
    if @is_between(before, after, questionnaire) {
      result == has_same_code(slot, questionnaire, before, after)
    }
  }

  position_before = if slot.person is some(person) {
    @positions_before[person] else return false
  } else {
    0
  }

  codes.encode(@columns_before[slot.question][position_before])
    == codes.encode(@columns_after[slot.question][slot.person else 0])
}

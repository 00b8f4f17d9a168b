// An interviewer's word that the answers behind a soft check are true, though they're unusual.
import json { Json }
import ./interview { Interview, Note, Site, Topic }
import ./names { Id, Name }
import ./condition { Column }
import ./questionnaire { Questionnaire }
import ./rejection { Rejection }
import ./sheet

// There's no person if the check is for the household.
pub data Confirmation { check: Name, person: Id?, note: Note }

pub Confirmation is Json

pub fn confirm(questionnaire: Questionnaire, edit draft: Interview, topic: Topic, note: Note) {
  site = draft.site(questionnaire, topic)
  draft.check_not_finished()
  if not questionnaire.checks[site.check].is_soft {
    fail Rejection(:not_confirmable, "{topic.check} is a hard check")
  }

  if not holds(site, questionnaire, draft, sheet.fill(questionnaire, draft)) {
    fail Rejection(:not_confirmable, "{topic.check} doesn't hold")
  }

  draft.confirm(topic, note)
}

pub fn unconfirm(questionnaire: Questionnaire, edit draft: Interview, topic: Topic) {
  _ = draft.site(questionnaire, topic)
  draft.check_not_finished()
  draft.retain_confirmations(other => other != topic)
}

fn holds(
  site: Site,
  questionnaire: Questionnaire,
  interview: Interview,
  columns: [Column],
) -> Bool {
  check = questionnaire.checks[site.check]
  check.conflict_if.truth(columns, interview.people.size, site.subject, :check) is :yes
}

// Returns them in the order of the checks, and then the people. This judges no condition, so an
// upgrade can't change what a finished interview lists.
pub fn listed(questionnaire: Questionnaire, interview: Interview) -> List<Confirmation> {
  interview.confirmations.keys()
    .sorted_by(topic => site_of(topic, questionnaire, interview))
    .map(topic => Confirmation {
      check: topic.check,
      person: topic.person,
      note: interview.confirmations[topic],
    })
}

fn site_of(confirmed: Topic, questionnaire: Questionnaire, interview: Interview) -> Site {
  interview.site(questionnaire, confirmed) catch _ {
    panic("a confirmation is for a check that's made")
  }
}

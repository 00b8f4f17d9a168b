// The changes that requests make. Each edits a draft, which is discarded if it fails.
part of state

fn no_room() -> Rejection {
  Rejection(
    :full,
    "there isn't the memory to take this on, so delete finished interviews or give the server more",
  )
}

// ## Questionnaires

// Defining the same thing again does nothing, so a client can send it whenever it connects.
pub fn State.define(edit self, id: Id, questionnaire: Frozen<Questionnaire>, usage: Usage?) {
  // A client that's told "ok" can rely on every part of what it sent.
  claim if succeeds {
    @questionnaires.row(id) is some(kept) and kept == questionnaire
  }

  claim succeeds == match (old self).questionnaires.row(id) {
    some(existing) => existing == questionnaire
    none => (old self).questionnaires.size() < max_questionnaires
      and memory.has_room_for(old self, footprint.of_questionnaire(questionnaire), 0, usage)
  }

  claim @questionnaires.differs_only_at(old @questionnaires, id)
  claim if (old self).is_valid() and (old self).questionnaires.row(id) is none {
    @interviews.count_by(it => it.questionnaire, id) == 0
  } by {
    followers = @interviews.rows_with(it => it.questionnaire, id)
    prove every key: Id { not followers.has(key) }
    prove followers.size() == 0
  }

  claim if (old self).questionnaires.row(id) is not none { identical(self, old self) }

  if @questionnaires.get(id) is some(existing) {
    if existing == questionnaire { return }
    fail Rejection(:exists, "a different questionnaire is called {id}")
  }

  if @questionnaires.size() >= max_questionnaires {
    fail Rejection(:full, "there are already {max_questionnaires} questionnaires")
  }

  if not memory.has_room_for(self, footprint.of_questionnaire(questionnaire), 0, usage) {
    fail no_room()
  }

  @questionnaires.insert(id, questionnaire)
}

pub fn State.delete_questionnaire(edit self, id: Id) {
  if not @questionnaires.has(id) { fail Rejection(:not_found, "there's no questionnaire {id}") }
  if @interviews.count_by(it => it.questionnaire, id) > 0 {
    fail Rejection(:in_use, "there are still interviews that follow {id}")
  }

  @questionnaires.remove(id)
}

// ## Interviews

// An interview on each side of one change. There's nothing before the change that starts it.
pub data Revision { questionnaire: Frozen<Questionnaire>, before: Interview?, after: Interview }

pub fn Revision.case(self) -> Case { Case { questionnaire: @questionnaire, interview: @after } }

pub fn State.start(edit self, id: Id, started: Interview, usage: Usage?) -> Revision {
  claim if succeeds {
    result.before is none and result.after == started and @stores(id, result.case())
  }

  // Only the quota of interviews, or a lack of room, turns down a new id on a stored questionnaire.
  claim succeeds
    == ((old self).interviews.row(id) is none
      and (old self).questionnaires.row(started.questionnaire) is some(followed)
      and (old self).interviews.size() < max_interviews
      and memory.has_room_for(
        old self,
        footprint.of_interview(started),
        footprint.of_reply(followed, started),
        usage,
      ))

  claim @interviews.differs_only_at(old @interviews, id)

  questionnaire = @questionnaires.get(started.questionnaire)
    else fail Rejection(:not_found, "there's no questionnaire {started.questionnaire}")
  if @interviews.has(id) { fail Rejection(:exists, "there's already an interview {id}") }
  if @interviews.size() >= max_interviews {
    fail Rejection(:full, "there are already {max_interviews} interviews")
  }

  reply = footprint.of_reply(questionnaire, started)
  if not memory.has_room_for(self, footprint.of_interview(started), reply, usage) { fail no_room() }
  @interviews.insert(id, started)
  Revision { questionnaire, before: none, after: started }
}

pub fn State.revise(
  edit self,
  id: Id,
  make_edit: fn(Questionnaire, edit Interview) fails Rejection,
) -> Revision {
  // The reply is made from what was stored and what now is, and no other interview changes.
  claim if succeeds {
    result.before is some(before)
      and (old self).stores(id, Case { questionnaire: result.questionnaire, interview: before })
      and @interviews.row(id) == result.after
  }

  // Whatever the edit, no confirmation outlives the answers that it was given for.
  claim if succeeds and not result.after.is_finished and result.before is some(before) {
    any edited: Interview {
      result.after.differs_only_in_confirmations(edited)
        and every topic, _ in result.after.confirmations {
          confirmation.survives(topic, result.questionnaire, before, edited)
        }
    }
  }

  claim @interviews.differs_only_at(old @interviews, id)

  Case { questionnaire, interview: before } = @case(id)
  var after = before
  make_edit(questionnaire, edit after)
  confirmation.drop_lapsed(questionnaire, before, edit after)
  if after != before { @interviews.put(id, after) }
  Revision { questionnaire, before, after }
}

pub fn State.delete_interview(edit self, id: Id) {
  claim @interviews.row(id) is none
  claim @interviews.differs_only_at(old @interviews, id)

  if not @interviews.has(id) { fail Rejection(:not_found, "there's no interview {id}") }
  @interviews.remove(id)
}

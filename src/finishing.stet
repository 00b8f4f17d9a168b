// Finishing an interview, which gives it its final codes.
import ./interview { Interview, Slot }
import ./questionnaire { Questionnaire }
import ./rejection { Rejection }
import ./review { Review }
import ./sheet

// This is the last chance to put something right while the respondent is still on the phone.
pub fn finish_interview(questionnaire: Questionnaire, edit draft: Interview, force: Bool) {
  claim if succeeds { draft.is_finished }
  claim identical(draft.confirmations, old draft.confirmations)

  // The first finish makes the codes that the interview had final, and a later one changes nothing.
  claim if old draft.is_finished {
    identical(draft, old draft)
  } else if succeeds {
    draft.final_codes() == sheet.codes_of(questionnaire, old draft)
  }

  // What the records leave out is what was set aside until then.
  claim if succeeds and not old draft.is_finished {
    every slot: Slot {
      review.is_set_aside(slot, questionnaire, draft, sheet.fill(questionnaire, old draft))
        == review.is_set_aside(slot, questionnaire, old draft, sheet.fill(questionnaire, old draft))
    }
  }

  claim if force or old draft.is_finished {
    succeeds
  } else {
    succeeds == review.is_resolved(questionnaire, old draft, sheet.fill(questionnaire, old draft))
  }

  // Without `force`, nobody is sent a record with a hole or an unconfirmed contradiction in it.
  claim if succeeds and not force and not old draft.is_finished and questionnaire.is_well_scoped() {
    if sheet.fill(questionnaire, old draft) returns _
        and sheet.fill(questionnaire, draft) returns columns {
      review.passes_every_check(questionnaire, draft, columns)
        and every record in sheet.records(questionnaire, draft) {
          every _, code in record.codes { code != questionnaire.codes.missing }
        }
    }
  } by {
    before = sheet.fill(questionnaire, old draft)
    review.resolved_is_sound(questionnaire, old draft, before)
    sheet.closed_answers_have_no_effect(
      questionnaire,
      old draft,
      draft,
      before,
      sheet.fill(questionnaire, draft),
    )
  }

  if draft.is_finished { return }
  if not force and not Review(questionnaire, draft).is_clean() {
    fail Rejection(:unresolved, "there are warnings or unanswered questions")
  }

  draft.finish(sheet.codes_of(questionnaire, draft))
}

// "It's the same for all of us": giving one person's answers to others in the household.
import ./codes { Cell }
import ./interview { Entry, Interview, Slot }
import ./protocol { CopyAnswers }
import ./questionnaire { Questionnaire }
import ./sheet

pub fn copy_answers(questionnaire: Questionnaire, edit draft: Interview, wanted: CopyAnswers) {
  sources = wanted.questions.keys().map(name => draft.slot(questionnaire, name, wanted.from))
  from = draft.position_of(wanted.from)
  recipients = wanted.to.keys().map(id => draft.position_of(id))
  draft.check_not_finished()

  // This reads the cells and not the entries, or an answer on a closed branch could reach someone
  // else's record. They're filled in once, so the order of the lists makes no difference.
  columns = sheet.fill(questionnaire, draft)
  for Slot { question, .. } in sources {
    entry = answer_in(columns[question][from]) else continue
    for person in recipients { draft.enter(Slot { question, person }, entry) }
  }
}

table answer_in(cell: Cell) -> Entry? {
  :value(number)                     => Entry.value(number)
  :refused                           => Entry.refused
  :unknown                           => Entry.unknown
  :skipped or :missing or :undecided => none
}

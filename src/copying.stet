// "It's the same for all of us": giving one person's answers to others in the household.
part terms/copying

import ./codes { Cell }
import ./condition { Column, Truth }
import ./interview { Entry, Interview, Slot }
import ./names { Id }
import ./protocol { CopyAnswers }
import ./questionnaire { Questionnaire }
import ./rejection { Rejection }
import ./sheet

pub fn copy_answers(questionnaire: Questionnaire, edit draft: Interview, wanted: CopyAnswers) {
  spec cells = sheet.fill(questionnaire, old draft)

  // Nobody else's answer is overwritten, and nobody is left without one that they had.
  claim if succeeds { is_copied(wanted, questionnaire, old draft, cells, draft) }
  claim if fails { identical(draft, old draft) }
  claim identical(draft.confirmations, old draft.confirmations)  // State.revise drops what lapses.
  claim succeeds
    == (not old draft.is_finished
      and names_exist(wanted, questionnaire, old draft)
      and not has_undecided_answer(wanted, questionnaire, old draft, cells))

  // The client is never told that it worked if an answer that may yet count was left behind.
  claim if succeeds {
    every question: Size, person: Id? {
      given = (old draft).entered(question, wanted.from)
      if is_listed(question, person, wanted, questionnaire) and given is not none {
        draft.entered(question, person) == given
          or should_ask_by_id(question, wanted.from, questionnaire, old draft, cells) == Truth.no
      }
    }
  }

  questions =
    wanted.questions.keys().map(name => draft.slot(questionnaire, name, wanted.from).question)
  from = draft.position_of(wanted.from)
  recipients = wanted.to.keys().map(id => draft.position_of(id))
  draft.check_not_finished()

  // This reads the cells and not the entries, or an answer on a closed branch could reach someone
  // else's record. They're filled in once, so the order of the lists makes no difference.
  columns = sheet.fill(questionnaire, draft)
  undecided = questions.filter(question => {
    columns[question][from] is :undecided
      and draft.entry(Slot { question, person: from }) is not none
  })

  // Such an answer may yet count, or may never, so it's wrong both to copy it and to leave it out.
  if not undecided.is_empty() { fail not_yet_decided(questionnaire, undecided, wanted.from) }

  prove every question in questions {
    answer_in(columns[question][from])
      == open_answer(question, wanted.from, questionnaire, draft, columns)
  }

  for done, question in questions {
    invariant draft.has_same_roster(old draft)
    invariant every at: Size, person: Id? {
      is_given = questions[..done].has(at)
        and person is some(id)
        and wanted.to.has(id)
        and answer_in(columns[at][from]) is not none
      draft.entered(at, person)
        == if is_given { answer_in(columns[at][from]) } else { (old draft).entered(at, person) }
    }

    entry = answer_in(columns[question][from]) else continue
    give(edit draft, recipients, question, entry)
  }
}

fn not_yet_decided(questionnaire: Questionnaire, questions: [Size], from: Id) -> Rejection {
  names = questions.sorted().map(question => "{questionnaire.questions[question].name}").join(", ")
  Rejection(:unresolved, "it's still undecided whether {from} is asked {names}")
}

fn give(edit draft: Interview, recipients: [Size], question: Size, entry: Entry) {
  proved require every at in recipients { at < draft.people.size }

  claim if not old draft.is_finished { succeeds }
  claim draft.has_same_roster(old draft)
  claim if succeeds { is_given_to(recipients, question, entry, old draft, draft) }

  for done, person in recipients {
    invariant draft.has_same_roster(old draft)
    invariant is_given_to(recipients[..done], question, entry, old draft, draft)

    draft.enter(Slot { question, person }, entry)
  }
}

table answer_in(cell: Cell) -> Entry? {
  :value(number)                     => Entry.value(number)
  :refused                           => Entry.refused
  :unknown                           => Entry.unknown
  :skipped or :missing or :undecided => none
}

// Estimates of the most memory that things take, in bytes. memory.stet decides what to do about it.
import ./condition { Condition }
import ./interview { Interview }
import ./limits { max_people }
import ./outcome { Outcome }
import ./protocol { Request }
import ./questionnaire { Questionnaire }
import ./state { State }

// ## Requests

// What each person's code or warning takes, from working it out to encoding it. This was measured
// with the longest names.
const reply_per_item = 1_000

// A note can take 2 KB to hold and 3 KB to write, and a reply is copied as it's encoded and sent.
const reply_per_confirmation = 16_000

// One long sum takes the most for its size.
const parsing_per_byte = 60

// What it takes to parse and check a `define`.
pub fn of_definition(line_size: Size) -> Size { line_size * parsing_per_byte }

// What a request about an interview takes, from reading the interview to making the reply.
pub fn of_reply(
  questionnaire: Questionnaire,
  interview: Interview,
  more_people: Int = 0,
  more_confirmations: Int = 0,
) -> Int {
  (interview.people.size + more_people) * items_in(questionnaire) * reply_per_item
    + (interview.confirmations.size + more_confirmations) * reply_per_confirmation
}

// `of_reply`, before the request is performed. Returns none if it reads no stored interview.
pub fn of_reply_before(request: Request, state: State) -> Int? {
  id = match request {
    :define(_) | :start(_) | :delete_interview(_) | :delete_questionnaire(_) => return none
    :add_person(member) | :remove_person(member) => member.interview
    :answer(answer) => answer.interview
    :clear(clear) => clear.interview
    :copy_answers(wanted) => wanted.interview
    :explain(target) | :unconfirm(target) => target.interview
    :confirm(confirm) => confirm.interview
    :finish(finish) => finish.interview
    :status(target) => target.interview
  }

  more_people = if request is :add_person(_) { 1 } else { 0 }
  more_confirmations = if request is :confirm(_) { 1 } else { 0 }
  state.read_case(id, (questionnaire, interview) => {
    of_reply(questionnaire, interview, more_people, more_confirmations)
  })
}

// `of_reply`, after the request has been performed.
pub fn of_reply_after(outcome: Outcome) -> Int {
  match outcome {
    :done | :rejected(_) => 0
    :revised(revision) => of_reply(revision.questionnaire, revision.after)
    :inspected(case) | :finished(case) | :explained(case, _) =>
      of_reply(case.questionnaire, case.interview)
  }
}

// `of_reply`, for the largest household that there could be, with nothing confirmed.
pub fn of_largest_reply(questionnaire: Questionnaire) -> Int {
  max_people * items_in(questionnaire) * reply_per_item
}

// An item is a question or a check.
fn items_in(questionnaire: Questionnaire) -> Size {
  questionnaire.questions.size + questionnaire.checks.size
}

// ## What's stored

// These were measured with the longest names, and with lists and maps that had just doubled. A
// restart can leave a list like that, though it had no spare room before.
const stored_per_questionnaire = 1_000
const stored_per_item = 450
const stored_per_choice = 100
const stored_per_term = 240
const stored_per_interview = 700
const stored_per_person = 200
const stored_per_answer = 70
const stored_per_confirmation = 300
const stored_per_byte = 2  // of a note, or of the final codes

pub fn of_questionnaire(questionnaire: Questionnaire) -> Size {
  choices = questionnaire.questions.sum(question => {
    if question.values is :choices(listed) { listed.size } else { 0 }
  })

  terms = questionnaire.questions.sum(question => terms_in(question.ask_if))
    + questionnaire.checks.sum(check => terms_in(check.conflict_if))
  stored_per_questionnaire
    + items_in(questionnaire) * stored_per_item
    + choices * stored_per_choice
    + terms * stored_per_term
}

// In a household of one, each term is evaluated once, even inside a count. So the cost there is the
// number of terms that are stored.
fn terms_in(condition: Condition) -> Int { condition.cost(people: 1) }

pub fn of_interview(interview: Interview) -> Size {
  confirmations =
    interview.confirmations.map((_, note) => stored_per_confirmation + note.size * stored_per_byte)
  stored_per_interview
    + interview.people.size * stored_per_person
    + interview.entry_count() * stored_per_answer
    + interview.final_codes_size() * stored_per_byte
    + confirmations.sum()
}

// Estimates of the most memory that things take, in bytes.
import ./interview { Interview }
import ./questionnaire { Questionnaire }

// What each person's code or warning takes, from working it out to encoding it. This was measured
// with the longest names.
const bytes_per_item = 1_000

// A note can take 2 KB to hold and 3 KB to write, and a reply is copied as it's encoded and sent.
const bytes_per_confirmation = 16_000

// What it takes to carry out a request about an interview, and to make the reply.
pub fn of_reply(questionnaire: Questionnaire, people: Int, confirmations: Int = 0) -> Int {
  items_per_person = questionnaire.questions.size + questionnaire.checks.size
  items_per_person * people * bytes_per_item + confirmations * bytes_per_confirmation
}

// What it takes to parse and check a `define`. One long sum takes the most for its size.
pub fn of_definition(line_size: Size) -> Size { line_size * 60 }

// ## What's stored
// These were measured with the longest names, and with lists and maps that had just doubled. A
// restart can leave a list like that, though it had no spare room before.

pub fn of_questionnaire(questionnaire: Questionnaire) -> Size {
  choices = questionnaire.questions.sum(question => {
    if question.values is :choices(listed) { listed.size } else { 0 }
  })

  terms = questionnaire.questions.sum(question => question.ask_if.cost(people: 1))
    + questionnaire.checks.sum(check => check.conflict_if.cost(people: 1))
  1_000
    + (questionnaire.questions.size + questionnaire.checks.size) * 450
    + choices * 100
    + terms * 240
}

pub fn of_interview(interview: Interview) -> Size {
  700
    + interview.people.size * 200
    + interview.entry_count() * 70
    + interview.final_codes_size() * 2
    + interview.confirmations.map((_, note) => 300 + note.size * 2).sum()
}

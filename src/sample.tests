// A small labor force survey, for other modules' tests.
import json
import ./interview { Interview }
import ./names { Id, Name }
import ./questionnaire { Definition, Questionnaire }

pub const definition = `
  {"questions":[
    {"name":"tenure","scope":"household","choices":{"own":1,"rent":2}},
    {"name":"rent","scope":"household","min":0,"max":9999,"ask_if":"tenure is rent"},
    {"name":"age","min":0,"max":120},
    {"name":"works","choices":{"yes":1,"no":2},"ask_if":"age >= 15"},
    {"name":"years","min":0,"max":120,"ask_if":"works is yes"},
    {"name":"childcare","scope":"household","choices":{"yes":1,"no":2},
     "ask_if":"count(member.age < 6) > 0"}],
   "checks":[
    {"name":"worked_too_long","conflict_if":"years > age"},
    {"name":"no_adult","conflict_if":"count(member.age >= 18 or member.age is not answered) == 0"}]}
  `

pub fn questionnaire_of(text: Str) -> Frozen<Questionnaire> {
  Frozen.of(Questionnaire(json.decode_strict<Definition>(text)))
}

pub data Call { questionnaire: Questionnaire, interview: Interview }

pub fn call_with(people: [Id]) -> Call {
  Call {
    questionnaire: Questionnaire(json.decode_strict<Definition>(definition)),
    interview: Interview("survey", people),
  }
}

// Enters answers such as "tenure=own ann.age=40". One with nothing after its = is cleared.
pub fn Call.enter(edit self, answers: Str) {
  for answer in answers.words() {
    (place, some(value)) = answer.cut('=') else panic("an answer has an =")
    slot = match place.cut('.') {
      (person, some(name)) => @interview.slot(@questionnaire, Name(name), Id(person))
      (name, none) => @interview.slot(@questionnaire, Name(name), none)
    }

    given: interview.Given = if value.to_int() is some(number) {
      :number(number)
    } else {
      :word(value)
    }

    question = @questionnaire.questions[slot.question]
    @interview.enter(
      slot,
      if value.is_empty() { none } else { interview.entry_for(question, given) },
    )
  }
}

// A questionnaire as a client defines it, and as it's kept once it has been checked.
import json { Json }
import server/store
import ./codes { Codes, Number }
import ./names { Name }
import ./question { Choice, Question, Scope, Values }
import ./rejection { Rejection }

const max_questions = 1_000
const max_choices = 1_000

// These stand where a choice's label could, so a choice can't have one.
const reserved_labels: List<Text> = ["refused", "unknown", "skipped", "missing", "answered", "not"]

pub data Definition { questions: List<QuestionDefinition>, codes: Codes = codes.usual }

pub data QuestionDefinition {
  name: Name,
  scope: Scope = :person,
  min: Number?,
  max: Number?,
  choices: Map<Name, Number>?,
}

pub Definition is Json

pub type Questionnaire { pub readonly questions: List<Question>, pub readonly codes: Codes }
  // No question accepts an answer that would look like refused, unknown, skipped or missing.
  claim every question in @questions { not question.accepts_any_of(@codes) }

pub Questionnaire is store.Row

pub fn Questionnaire.new(definition: Definition) -> Questionnaire fails Rejection {
  if not 1 <= definition.questions.size <= max_questions {
    fail mistake("questions", "there must be 1 to {max_questions}")
  }

  var questions = List<Question>()
  for given in definition.questions {
    invariant every question in questions { not question.accepts_any_of(definition.codes) }

    if questions.any(earlier => earlier.name == given.name) {
      fail mistake(given.name, "two questions have this name")
    }

    question = Question { name: given.name, scope: given.scope, values: values_of(given) }
    if question.accepts_any_of(definition.codes) {
      fail mistake(given.name, "it accepts a number that's reserved in \"codes\"")
    }

    questions.push(question)
  }

  Questionnaire { questions, codes: definition.codes }
}

pub fn Questionnaire.position_of(self, name: Name) -> Size {
  @questions.find_where(question => question.name == name)
    else fail Rejection(:not_found, "there's no question {name}")
}

fn values_of(given: QuestionDefinition) -> Values {
  match (given.min, given.max, given.choices) {
    (some(low), some(high), none) if low <= high => :range(low, high)
    (some(_), some(_), none) => fail mistake(given.name, "its min is over its max")
    (none, none, some(choices)) => :choices(choices_of(given.name, choices))
    else => fail mistake(given.name, "it needs either a min and a max, or choices")
  }
}

// The result is in the order of the codes, since the members of a JSON object have no order.
fn choices_of(question: Name, labels: Map<Name, Number>) -> List<Choice> {
  if not 1 <= labels.size <= max_choices {
    fail mistake(question, "it must have 1 to {max_choices} choices")
  }

  var codes_used = Set<Number>()
  for label, code in labels {
    if reserved_labels.has(label) { fail mistake(question, "a choice can't be called {label}") }
    if not codes_used.add(code) { fail mistake(question, "two choices have the code {code}") }
  }

  labels.map((label, code) => Choice { label, code }).sorted_by(choice => choice.code)
}

fn mistake(place: Str, problem: Str) -> Rejection {
  Rejection(:bad_questionnaire, "{place}: {problem}")
}

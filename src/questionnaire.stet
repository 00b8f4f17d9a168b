// A questionnaire as a client defines it, and as it's kept once it has been checked.
part terms/questionnaire

import json { Json }
import server/store
import ./codes { Codes, Number }
import ./condition { Condition }
import ./condition_parser { Parsed }
import ./limits { max_checks, max_choices, max_cost, max_questions }
import ./meaning { is_impersonal }
import ./names { Name }
import ./question { Choice, Question, Scope, Values }
import ./rejection { Rejection }

// These stand where a choice's label could, so a choice can't have one.
const reserved_labels: List<Text> = ["refused", "unknown", "skipped", "missing", "answered", "not"]

pub data Definition {
  questions: List<QuestionDefinition>,
  checks: List<CheckDefinition> = [],
  codes: Codes = codes.usual,
}

pub data QuestionDefinition {
  name: Name,
  scope: Scope = :person,
  min: Number?,
  max: Number?,
  choices: Map<Name, Number>?,
  ask_if: Text?,
}

pub data CheckDefinition { name: Name, conflict_if: Text, soft: Bool = false }

pub Definition is Json

// A check is made for each person if it uses that person's answers, and otherwise for the
// household. A soft one finds answers that are unusual, but may be true.
pub data Check { name: Name, scope: Scope, conflict_if: Condition, is_soft: Bool = false }

pub type Questionnaire {
  pub readonly questions: List<Question>,
  pub readonly checks: List<Check>,
  pub readonly codes: Codes,
}
  // No question accepts an answer that would look like refused, unknown, skipped or missing.
  claim every question in @questions { not question.accepts_any_of(@codes) }

  // allow(slow-guard): there are at most max_questions.
  claim every a in 0..@questions.size {
    every b in 0..a { @questions[a].name != @questions[b].name }
  }

pub Questionnaire is store.Row

pub fn Questionnaire.new(definition: Definition) -> Questionnaire fails Rejection {
  claim if succeeds { result.is_well_scoped() }

  // The codes are kept, and so is each question's name and scope, and each check's name and
  // softness.
  claim if succeeds {
    result.codes == definition.codes
      and result.questions.map(kept => (kept.name, kept.scope))
        == definition.questions.map(given => (given.name, given.scope))
      and result.checks.map(kept => (kept.name, kept.is_soft))
        == definition.checks.map(given => (given.name, given.soft))
  }

  if not 1 <= definition.questions.size <= max_questions {
    fail mistake("questions", "there must be 1 to {max_questions}")
  }

  var questions = List<Question>()
  for done, given in definition.questions {
    invariant questions.size == done and every at in 0..done {
      questions[at].name == definition.questions[at].name
        and questions[at].scope == definition.questions[at].scope
    }

    if questions.any(earlier => earlier.name == given.name) {
      fail mistake(given.name, "two questions have this name")
    }

    question = Question {
      name: given.name,
      scope: given.scope,
      values: values_of(given),
      ask_if: skip_rule_of(given, questions),
    }

    if question.accepts_any_of(definition.codes) {
      fail mistake(given.name, "it accepts a number that's reserved in \"codes\"")
    }

    questions.push(question)
  }

  checks = checks_of(definition.checks, questions)
  cost = questions.sum(question => question.ask_if.cost())
    + checks.sum(check => check.conflict_if.cost())
  if cost > max_cost {
    fail mistake("conditions", "they have over {max_cost} terms in all")
  }

  Questionnaire { questions, checks, codes: definition.codes }
}

pub fn Questionnaire.position_of(self, name: Name) -> Size {
  @questions.find_where(question => question.name == name)
    else fail Rejection(:not_found, "there's no question {name}")
}

// A skip rule can only look back, so no question's being asked can depend on itself.
fn skip_rule_of(given: QuestionDefinition, earlier: [Question]) -> Condition {
  parsed = parse_condition(given.name, given.ask_if else return condition.always, earlier)
  if parsed.scope is :person and given.scope is :household {
    fail mistake(given.name, "it's for the household, so it can't depend on one person's answer")
  }

  parsed.condition
}

fn checks_of(definitions: [CheckDefinition], questions: [Question]) -> List<Check> {
  claim if succeeds {
    result.size == definitions.size and every at, check in result {
      check.name == definitions[at].name
        and check.is_soft == definitions[at].soft
        and check.is_well_scoped(questions)
    }
  }

  if definitions.size > max_checks { fail mistake("checks", "there can be {max_checks} at most") }
  var names = Set<Name>()
  definitions.map(given => {
    if not names.add(given.name) { fail mistake(given.name, "two checks have this name") }
    parsed = parse_condition(given.name, given.conflict_if, questions)
    Check {
      name: given.name,
      scope: parsed.scope,
      conflict_if: parsed.condition,
      is_soft: given.soft,
    }
  })
}

fn parse_condition(owner: Name, text: Str, questions: [Question]) -> Parsed {
  condition_parser.parse(text, questions) catch e {
    // A condition that ends too soon can have its mistake just past its only line.
    line = if text.lines().size > 1 or e.line > 1 { "line {e.line}, " } else { "" }
    fail mistake(owner, "{e.message}, at {line}column {e.column} of its condition")
  }
}

fn values_of(given: QuestionDefinition) -> Values {
  match (given.min, given.max, given.choices) {
    (some(low), some(high), none) if low <= high => :range(low, high)
    (some(_), some(_), none) => fail mistake(given.name, "its min is over its max")
    (none, none, some(choices)) => :choices(choices_of(given.name, choices))
    else => fail mistake(given.name, "it needs either a min and a max, or choices")
  }
}

// The result is in the order of the codes, since the members of a JSON object have no order.
fn choices_of(question: Name, labels: Map<Name, Number>) -> List<Choice> {
  if not 1 <= labels.size <= max_choices {
    fail mistake(question, "it must have 1 to {max_choices} choices")
  }

  var codes_used = Set<Number>()
  for label, code in labels {
    if reserved_labels.has(label) { fail mistake(question, "a choice can't be called {label}") }
    if not codes_used.add(code) { fail mistake(question, "two choices have the code {code}") }
  }

  labels.map((label, code) => Choice { label, code }).sorted_by(choice => choice.code)
}

fn mistake(place: Str, problem: Str) -> Rejection {
  Rejection(:bad_questionnaire, "{place}: {problem}")
}

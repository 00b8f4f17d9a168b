// One question, and the answers that it accepts.
import json { Json }
import ./codes { Codes, Number }
import ./condition { Condition }
import ./names { Name }

// A question is asked once for the household, or once for each person in it.
pub type Scope = household | person

pub Scope is Json

pub data Choice { label: Name, code: Number }

pub type Values = range(min: Number, max: Number) | choices(List<Choice>)

pub data Question { name: Name, scope: Scope, values: Values, ask_if: Condition = condition.always }

pub fn Question.accepts(self, number: Number) -> Bool {
  match @values {
    :range(low, high) => low <= number <= high
    :choices(choices) => choices.any(choice => choice.code == number)
  }
}

pub fn Question.accepts_any_of(self, codes: Codes) -> Bool {
  claim every number: Number {
    if codes.reserves(number) and @accepts(number) { result }
  }

  @accepts(codes.refused)
    or @accepts(codes.unknown)
    or @accepts(codes.skipped)
    or @accepts(codes.missing)
}

pub fn Question.code_of(self, label: Str) -> Number? {
  :choices(choices) = @values else return none
  choices.first_where(choice => choice.label == label)?.code
}

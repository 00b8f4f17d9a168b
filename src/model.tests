// The survey in sample.tests, worked out by hand. This calls none of the server's code.

pub type Who = ann | bo | cy
pub type Question = tenure | rent | age | works | years | childcare

// The numbers lie on each side of the ages that the survey's rules mention.
pub table Said | number: Int {
  five         | 5
  six          | 6
  fourteen     | 14
  fifteen      | 15
  seventeen    | 17
  eighteen     | 18
  refused      | -7
  unknown      | -8
}

const skipped = -1
const missing = -9

pub fn Question.is_for_household(self) -> Bool { self is :tenure | :rent | :childcare }

// For a question with two choices, an odd number picks the first.
pub fn Said.code_for(self, question: Question) -> Int {
  has_choices = question is :tenure | :works | :childcare
  if has_choices and @number > 0 { 2 - @number % 2 } else { @number }
}

pub data Model { people: List<Who> = [:ann, :bo], answers: Map<(Who?, Question), Int> = Map() }

fn key(who: Who, question: Question) -> (Who?, Question) {
  (if question.is_for_household() { none } else { who }, question)
}

// ## Changes. Each returns whether the server should accept it.

pub fn Model.enter(edit self, who: Who, question: Question, said: Said?) -> Bool {
  if not question.is_for_household() and not @people.has(who) { return false }
  match said {
    some(answer) => @answers[key(who, question)] = answer.code_for(question)
    none => _ = @answers.swap_remove(key(who, question))
  }

  true
}

pub fn Model.join(edit self, who: Who) -> Bool {
  if @people.has(who) { return false }
  @people.push(who)
  true
}

pub fn Model.leave(edit self, who: Who) -> Bool {
  if not @people.has(who) or @people.size == 1 { return false }
  @people.retain(person => person != who)
  @answers.retain(((owner, _), _) => owner != who)
  true
}

// ## Records

// Returns none while it can't be told.
fn Model.is_asked(self, who: Who, question: Question) -> Bool? {
  match question {
    :tenure | :age => true
    :rent => try @known(who, :tenure) == 2
    :works => try @known(who, :age) >= 15
    :years => try @known(who, :works) == 1
    :childcare => {
      if @ages().any(age => 0 <= age < 6) { return true }
      if @ages().has(missing) { none } else { false }
    }
  }
}

fn Model.code(self, who: Who, question: Question) -> Int {
  is_asked = @is_asked(who, question) else return missing
  if is_asked { @answers.get(key(who, question)) else missing } else { skipped }
}

fn Model.known(self, who: Who, question: Question) -> Int? {
  code = @code(who, question)
  if code == missing { none } else { code }
}

fn Model.ages(self) -> List<Int> { @people.map(who => @code(who, :age)) }

pub fn Model.has_missing(self) -> Bool {
  @people.any(who => Question.all.any(question => @code(who, question) == missing))
}

// Returns them as JSON.
pub fn Model.records(self) -> Text {
  records = @people.map(who => {
    codes = Question.all.map(question => "\"{question.name}\":{@code(who, question)}").join(",")
    "\{\"person\":\"{who.name}\",\"codes\":\{{codes}}}"
  })

  "[{records.join(",")}]"
}

// ## Warnings

// Returns each one as JSON.
pub fn Model.warnings(self, is_finished: Bool = false) -> Set<Text> {
  var found = Set<Text>()
  if @ages().all(age => 0 <= age < 18) { found.add(warning("conflict", "check", "no_adult", none)) }
  for who in @people {
    if @code(who, :years) > @code(who, :age) >= 0 {
      found.add(warning("conflict", "check", "worked_too_long", who))
    }

    for question in Question.all {
      is_owed = @is_asked(who, question) == true and not @answers.has(key(who, question))
      if is_owed and (is_finished or @has_gone_past(who, question)) {
        found.add(warning("missed", "question", question.name, key(who, question).0))
      }
    }
  }

  found
}

fn Model.has_gone_past(self, who: Who, question: Question) -> Bool {
  Question.all.any(later => {
    Int(later) > Int(question) and @answers.has(key(who, later)) and @code(who, later) != skipped
  })
}

fn warning(kind: Str, field: Str, name: Str, who: Who?) -> Text {
  whose = if who is some(person) { ",\"person\":\"{person.name}\"" } else { "" }
  "\{\"type\":\"{kind}\",\"{field}\":\"{name}\"{whose}}"
}

// An interview on any made-up survey, worked out from README.md and NOTES.md. This calls none of
// the server's code.
import ./survey { Mention, Operand, Part, Rule, Survey }

pub type Held = number(Int) | refused | unknown | skipped | missing

// A question's position, with the person who answers it. That's "" for the household.
pub type Spot = (Int, Text)

// A check's position, with the person that it's made for. That's "" for the household.
pub type Made = (Int, Text)

// Unlike the server, this remembers what was read back to the respondent, and who was there.
pub data Vouched { note: Text, answers: Text, people: List<Text> }

pub data SurveyModel {
  survey: Survey,
  people: List<Text> = ["ann", "bo"],
  answers: Map<Spot, Held> = Map(),
  confirmations: Map<Made, Vouched> = Map(),
  is_finished: Bool = false,
}

fn SurveyModel.spot(self, question: Int, person: Str) -> Spot {
  (question, if @survey.questions[question].is_for_household { "" } else { person })
}

// They're in the order that they're asked.
pub fn SurveyModel.spots(self) -> List<Spot> {
  var spots = List<Spot>()
  for question in 0..@survey.questions.size {
    for person in @people { spots.push_unique(@spot(question, person)) }
  }

  spots
}

// ## Rules. A truth is none while it's undecided.

// Each spot's cell, filled in one after another.
data Sheet {
  model: read SurveyModel,
  cells: Map<Spot, Held> = Map(),
  is_asked: Map<Spot, Bool?> = Map(),
  is_checking: Bool = false,  // The skip rules come first, and then the checks.
}

fn SurveyModel.sheet(self) -> Sheet {
  var sheet = Sheet { model: self }
  for spot in @spots() {
    is_asked: Bool? = if @survey.questions[spot.0].rule is some(rule) {
      sheet.truth(rule, spot.1, "")
    } else {
      true
    }

    sheet.is_asked[spot] = is_asked
    sheet.cells[spot] = match is_asked {
      some(true) => @answers.get(spot) else :missing
      some(false) => :skipped
      none => :missing
    }
  }

  Sheet { ..sheet, is_checking: true }
}

fn Sheet.spot(self, mention: Mention, subject: Str, member: Str) -> Spot {
  @model.spot(mention.question, if mention.is_member { member } else { subject })
}

// There's only a member inside a count. There, a check can't tell what a refused or unknown answer
// would have been.
fn Sheet.cell(self, mention: Mention, subject: Str, member: Str) -> Held {
  held = @cells[@spot(mention, subject, member)]
  if @is_checking and member != "" and held is :refused | :unknown { :missing } else { held }
}

// What a spot could hold once nothing is missing. No word tells one number of a range from another,
// so the codes of the choices do for those too.
fn Sheet.prospects(self, spot: Spot, held: Held) -> List<Held> {
  if held is not :missing { return [held] }
  var prospects = survey.choices.map(((_, code)) => Held.number(code)) + [:refused, :unknown]
  if @is_asked[spot] is none { prospects.push(:skipped) }
  prospects
}

fn Held.is_called(self, word: Str) -> Bool {
  match self {
    :number(number) =>
      word == "answered" or survey.choices.any(((label, code)) => label == word and code == number)
    :refused => word == "refused"
    :unknown => word == "unknown"
    :skipped => word == "skipped"
    :missing => false
  }
}

// A rule is decided when it would come out the same in every case.
fn agreed(outcomes: [Bool]) -> Bool? {
  if outcomes.has(true) and outcomes.has(false) { none } else { outcomes[0] }
}

fn Sheet.truth(self, rule: Rule, subject: Str, member: Str) -> Bool? {
  match rule {
    :both(left, right) | :either(left, right) => {
      (first, second) = (@truth(left, subject, member), @truth(right, subject, member))
      decisive = rule is :either(_, _)
      if first == decisive or second == decisive {
        decisive
      } else if first == second {
        first
      } else {
        none
      }
    }
    :test(mention, word, is_negated) => {
      spot = @spot(mention, subject, member)
      is_label = survey.choices.any(((label, _)) => label == word)
      held = if is_label { @cell(mention, subject, member) } else { @cells[spot] }
      agreed(@prospects(spot, held).map(prospect => prospect.is_called(word) != is_negated))
    }
    :compare(left, symbol, right) => @comparison(
      left + right.map(part => Part { ..part, sign: -part.sign }),
      symbol,
      subject,
      member,
    )
  }
}

// Compares with 0 every total that the parts could come to.
fn Sheet.comparison(self, parts: [Part], symbol: Str, subject: Str, member: Str) -> Bool? {
  cells = parts.filter_map(part => {
    :answer(mention) = part.operand else return none
    @cell(mention, subject, member)
  })

  if cells.any(cell => cell is :refused | :unknown | :skipped) { return false }
  if cells.has(:missing) { return none }

  var totals: List<Int> = [0]
  for part in parts {
    values = @values(part.operand, subject, member)
    totals = totals.flat_map(total => values.map(value => total + part.sign * value))
  }

  outcomes = totals.map(total => match symbol {
    "==" => total == 0
    "!=" => total != 0
    "<" => total < 0
    "<=" => total <= 0
    ">" => total > 0
    else => total >= 0
  })

  agreed(outcomes)
}

fn Sheet.values(self, operand: Operand, subject: Str, member: Str) -> List<Int> {
  match operand {
    :literal(number) => [number]
    :answer(mention) => if @cell(mention, subject, member) is :number(number) {
      [number]
    } else {
      []
    }
    :count(rule) => {
      truths = @model.people.map(each_member => @truth(rule, subject, each_member))
      certain = truths.count(truth => truth == true)
      List.filled_by(truths.count(truth => truth is none) + 1, more => certain + more)
    }
  }
}

fn SurveyModel.is_personal(self, rule: Rule) -> Bool {
  match rule {
    :both(left, right) | :either(left, right) => @is_personal(left) or @is_personal(right)
    :test(mention, _, _) => @is_own_answer(mention)
    :compare(left, _, right) => (left + right).any(part => match part.operand {
      :literal(_) => false
      :answer(mention) => @is_own_answer(mention)
      :count(counted) => @is_personal(counted)
    })
  }
}

fn SurveyModel.is_own_answer(self, mention: Mention) -> Bool {
  not mention.is_member and not @survey.questions[mention.question].is_for_household
}

// ## Copying

// It's as if each answer had been sent for each of them, apart from those on a closed branch.
// Returns whether the server should accept it.
pub fn SurveyModel.copy_answers(edit self, from: Text, to: [Text], questions: [Int]) -> Bool {
  is_asked = copy @sheet().is_asked
  given = questions.filter(question => @answers.has((question, from)))
  if given.any(question => is_asked[(question, from)] is none) { return false }
  for person in to {
    for question in given.filter(question => is_asked[(question, from)] == true) {
      @answers[(question, person)] = @answers[(question, from)]
    }
  }

  true
}

// ## Confirmations

// They're in the order of the checks, and then the people.
pub fn SurveyModel.checks_made(self) -> List<Made> {
  var made = List<Made>()
  for at, rule in @survey.checks {
    subjects: List<Text> = if @is_personal(rule) { @people } else { [""] }
    for subject in subjects { made.push((at, subject)) }
  }

  made
}

pub fn SurveyModel.checks_that_hold(self) -> List<Made> {
  sheet = @sheet()
  @checks_made().filter(((at, subject)) => sheet.truth(@survey.checks[at], subject, "") == true)
}

// Returns the answers behind a check, as JSON. It finds them in the condition's text.
pub fn SurveyModel.behind(self, made: Made) -> Text {
  sheet = @sheet()
  text = @survey.checks[made.0].written().replace("(", " ").replace(")", " ")
  spots = @spots().filter(((question, person)) => {
    text.words().has("member.q{question}")
      or (text.words().has("q{question}") and (person == "" or person == made.1))
  })

  "[{spots.map(spot => "\{{place(spot)},\"code\":{sheet.code(spot)}}").join(",")}]"
}

// Returns whether the server should accept it.
pub fn SurveyModel.confirm(edit self, made: Made, note: Str) -> Bool {
  if not @survey.is_soft[made.0] or not @checks_that_hold().has(made) { return false }
  @confirmations[made] = Vouched { note, answers: @behind(made), people: @people }
  true
}

// This has to follow every change.
pub fn SurveyModel.lapse(edit self) {
  holding = @checks_that_hold()
  @confirmations = @confirmations.filter((made, vouched) => {
    holding.has(made)
      and vouched.answers == @behind(made)
      and (vouched.people == @people or not @survey.checks[made.0].written().contains("count("))
  })
}

// ## What the server should say. The texts are JSON.

pub data Expected {
  records: Text,
  warnings: Set<Text>,
  next: List<Spot>,
  set_aside: List<Spot>,
  confirmed: Text,
}

pub fn SurveyModel.expected(self) -> Expected {
  sheet = @sheet()
  owed = @spots().filter(spot => sheet.is_asked[spot] == true and not @answers.has(spot))
  reached = @spots().filter(spot => sheet.is_asked[spot] != false and @answers.has(spot))

  var warnings = Set<Text>()
  for spot in owed {
    is_passed = reached.any(
      later => later.0 > spot.0 and (later.1 == spot.1 or later.1 == "" or spot.1 == "")
    )
    if is_passed or @is_finished { warnings.add("\{\"type\":\"missed\",{place(spot)}}") }
  }

  var confirmed = List<Text>()
  for made in @checks_that_hold() {
    names = "\"check\":\"c{made.0}\"{whose(made.1)}"
    if @confirmations.get(made) is some(vouched) {
      confirmed.push("\{{names},\"note\":\"{vouched.note}\"}")
    } else {
      soft = if @survey.is_soft[made.0] { `,"soft":true` } else { "" }
      warnings.add("\{\"type\":\"conflict\",{names}{soft}}")
    }
  }

  Expected {
    records: "[{@people.map(person => sheet.record(person)).join(",")}]",
    warnings,
    next: owed.filter(spot => not owed.any(other => other.1 == spot.1 and other.0 < spot.0)),
    set_aside: @spots().filter(spot => sheet.is_asked[spot] != true and @answers.has(spot)),
    confirmed: "[{confirmed.join(",")}]",
  }
}

fn Sheet.code(self, spot: Spot) -> Int {
  reserved = @model.survey.codes
  match @cells[spot] {
    :number(number) => number
    :refused => reserved.refused
    :unknown => reserved.unknown
    :skipped => reserved.skipped
    :missing => reserved.missing
  }
}

fn Sheet.record(self, person: Str) -> Text {
  codes = List.filled_by(@model.survey.questions.size, question => {
    "\"q{question}\":{@code(@model.spot(question, person))}"
  })

  "\{\"person\":\"{person}\",\"codes\":\{{codes.join(",")}}}"
}

// The members that name a spot, in a request or a reply.
fn place(spot: Spot) -> Text { "\"question\":\"q{spot.0}\"{whose(spot.1)}" }

pub fn places(spots: [Spot]) -> Text { "[{spots.map(spot => "\{{place(spot)}}").join(",")}]" }

fn whose(person: Str) -> Text {
  if person.is_empty() { "" } else { ",\"person\":\"{person}\"" }
}

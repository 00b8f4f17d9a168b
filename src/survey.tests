// Makes up questionnaires, and writes them as a client would. This calls none of the server's code.
import random { Rng }

pub data Survey { questions: List<Item>, checks: List<Rule>, is_soft: List<Bool>, codes: Reserved }

// The question at position 2 is called q2, and the check there c2.
pub data Item { is_for_household: Bool, has_choices: Bool, rule: Rule? }

pub data Reserved { refused: Int, unknown: Int, skipped: Int, missing: Int }

pub data Mention { question: Int, is_member: Bool }

pub type Rule =
  | both(Rule, Rule)
  | either(Rule, Rule)
  | test(Mention, word: Text, is_negated: Bool)
  | compare(List<Part>, symbol: Text, List<Part>)

pub data Part { sign: Int, operand: Operand }

pub type Operand = literal(Int) | answer(Mention) | count(Rule)

pub const choices: List<(Text, Int)> = [("yes", 2), ("no", 0)]

const symbols: List<Text> = ["==", "!=", "<", "<=", ">", ">="]
const usual = Reserved { refused: -7, unknown: -8, skipped: -1, missing: -9 }
const unusual = Reserved { refused: 98, unknown: 97, skipped: 99, missing: 4 }

// Where the codes allow it, some of these are the usual codes.
pub fn Survey.numbers(self) -> List<Int> {
  if @codes == usual { [0, 1, 2, 3] } else { [-9, -7, -1, 0, 1, 2, 3] }
}

// ## Making one up

pub fn pick<T: Copy>(edit rng: Rng, options: [T]) -> T { options[rng.below(options.size)] }

pub fn Survey.new(edit rng: Rng) -> Survey {
  var questions = List<Item>()
  for at in 0..2 + rng.below(5) {
    var item = Item {
      is_for_household: rng.below(3) == 0,
      has_choices: rng.below(3) == 0,
      rule: none,
    }

    if at > 0 and rng.below(3) > 0 {
      item.rule =
        Context { questions, has_subject: not item.is_for_household }.rule(edit rng, depth: 2)
    }

    questions.push(item)
  }

  var checks = List<Rule>()
  for _ in 0..rng.below(4) {
    checks.push(Context { questions, has_subject: rng.below(3) > 0 }.rule(edit rng, depth: 1))
  }

  // Those seldom turn on a count, so there are always some that do.
  for _ in 0..4 {
    checks.push(Context { questions, has_subject: rng.below(2) == 0 }.head_count(edit rng))
  }

  is_soft = checks.map(_ => rng.below(4) > 0)
  Survey { questions, checks, is_soft, codes: pick(edit rng, [usual, unusual]) }
}

// What a rule may mention.
data Context { questions: [Item], has_subject: Bool, is_counting: Bool = false }

fn Context.rule(self, edit rng: Rng, depth: Int) -> Rule {
  kind = rng.below(if depth > 0 { 6 } else { 4 })
  if kind >= 4 {
    (left, right) = (@rule(edit rng, depth - 1), @rule(edit rng, depth - 1))
    return if kind == 4 { :both(left, right) } else { :either(left, right) }
  }

  if kind == 0 and @mention(edit rng) is some(mention) {
    var words: List<Text> = ["answered", "refused", "unknown", "skipped"]
    if @questions[mention.question].has_choices { words += ["yes", "no", "yes", "no"] }
    return :test(mention, pick(edit rng, words), is_negated: rng.below(2) == 0)
  }

  :compare(@sum(edit rng), pick(edit rng, symbols), @sum(edit rng))
}

fn Context.head_count(self, edit rng: Rng) -> Rule {
  counted = Context { ..self, is_counting: true }.rule(edit rng, depth: 1)
  :compare([Part { sign: 1, operand: :count(counted) }], pick(edit rng, symbols), [
    Part { sign: 1, operand: :literal(rng.below(3)) },
  ])
}

fn Context.sum(self, edit rng: Rng) -> List<Part> {
  var parts: List<Part> = [Part { sign: 1, operand: @operand(edit rng) }]
  while parts.size < 3 and rng.below(4) == 0 {
    parts.push(Part { sign: pick(edit rng, [1, -1]), operand: @operand(edit rng) })
  }

  parts
}

fn Context.operand(self, edit rng: Rng) -> Operand {
  kind = rng.below(6)
  if kind == 0 and not @is_counting {
    return :count(Context { ..self, is_counting: true }.rule(edit rng, depth: 1))
  }

  if kind < 4 and @mention(edit rng) is some(mention) { return :answer(mention) }
  :literal(rng.below(5) - 1)
}

// Returns none if the question that it draws can't be mentioned here.
fn Context.mention(self, edit rng: Rng) -> Mention? {
  question = rng.below(@questions.size)
  if @is_counting and rng.below(3) > 0 { return Mention { question, is_member: true } }
  if not @has_subject and not @questions[question].is_for_household { return none }
  Mention { question, is_member: false }
}

// ## Writing it

pub fn Survey.definition(self) -> Text {
  var questions = List<Text>(), checks = List<Text>()
  for at, item in @questions {
    scope = if item.is_for_household { `"scope":"household",` } else { "" }
    values = if item.has_choices {
      "\"choices\":\{{choices.map(((label, code)) => "\"{label}\":{code}").join(",")}}"
    } else {
      "\"min\":{@numbers()[0]},\"max\":3"
    }

    ask_if = if item.rule is some(rule) { ",\"ask_if\":\"{rule.written()}\"" } else { "" }
    questions.push("\{\"name\":\"q{at}\",{scope}{values}{ask_if}}")
  }

  for at, rule in @checks {
    soft = if @is_soft[at] { `,"soft":true` } else { "" }
    checks.push("\{\"name\":\"c{at}\",\"conflict_if\":\"{rule.written()}\"{soft}}")
  }

  Reserved { refused, unknown, skipped, missing } = @codes
  numbers =
    "\"refused\":{refused},\"unknown\":{unknown},\"skipped\":{skipped},\"missing\":{missing}"
  codes = if @codes == usual { "" } else { ",\"codes\":\{{numbers}}" }
  "\{\"questions\":[{questions.join(",")}],\"checks\":[{checks.join(",")}]{codes}}"
}

// There are parentheses only where they're needed, so that precedence is tested too.
pub fn Rule.written(self) -> Text {
  match self {
    :either(left, right) => "{left.written()} or {right.written()}"
    :both(left, right) => "{left.written_beside_and()} and {right.written_beside_and()}"
    :test(mention, word, is_negated) =>
      "{mention.written()} is {if is_negated { "not " } else { "" }}{word}"
    :compare(left, symbol, right) => "{written_sum(left)} {symbol} {written_sum(right)}"
  }
}

fn Rule.written_beside_and(self) -> Text {
  if self is :either(_, _) { "({@written()})" } else { @written() }
}

fn Mention.written(self) -> Text { "{if @is_member { "member." } else { "" }}q{@question}" }

fn written_sum(parts: [Part]) -> Text {
  var text = ""
  for at, part in parts {
    if at > 0 {
      text.add(if part.sign > 0 { " + " } else { " - " })
    }

    text.add(match part.operand {
      :literal(number) => "{number}"
      :answer(mention) => mention.written()
      :count(rule) => "count({rule.written()})"
    })
  }

  text
}

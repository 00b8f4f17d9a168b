// Reads a condition:
//
//     condition = all ("or" all)*
//     all       = test ("and" test)*
//     test      = "(" condition ")" | reference "is" ["not"] word | sum operator sum
//     sum       = term (("+" | "-") term)*
//     term      = number | "count(" condition ")" | reference
//     reference = ["member."] question
part terms/condition_parser

import scan { ParseError }
import ./codes { Number }
import ./condition { Condition, Operator, Pattern, Reference, Sum, Term }
import ./meaning { is_impersonal, is_impersonal_sum, is_impersonal_term }
import ./names { name_letters }
import ./question { Question, Scope }

const max_nesting = 16

// Where one symbol begins another, the longer comes first.
const operators: List<(Text, Operator)> = [
  ("==", :equal),
  ("!=", :unequal),
  ("<=", :at_most),
  (">=", :at_least),
  ("<", :less),
  (">", :greater),
]

// The scope is :person if the condition depends on who it's asked about.
pub data Parsed { condition: Condition, scope: Scope }

// The condition may mention only `questions`.
pub fn parse(text: Str, questions: [Question]) -> Parsed fails ParseError {
  claim if succeeds {
    (result.scope is :household) == is_impersonal(result.condition, questions, false)
  }

  var parser = Parser { input: scan.new(text), questions }
  condition = parser.condition()
  parser.input.expect_end()
  Parsed { condition, scope: parser.scope }
}

type Parser {
  input: scan.Scanner,
  questions: [Question],
  scope: Scope = :household,
  nesting: Int = 0,
  is_counting: Bool = false,
}

fn Parser.eat_keyword(edit self, keyword: Str) -> Bool { @input.eat_keyword(keyword, name_letters) }

// Returns the next word, and where it starts.
fn Parser.word(edit self) -> (Text, Size) {
  word: Text = @input.eat_word(name_letters)
  (word, @input.offset() - word.size)
}

// allow(may-not-terminate): it recurs only through `enclosed`, which limits the nesting.
fn Parser.condition(edit self) -> Condition fails ParseError {
  claim if succeeds {
    @has_read(old self, is_impersonal(result, @questions, @is_counting))
  }

  var parts: List<Condition> = [@all()]
  while @eat_keyword("or") {
    invariant @has_read(old self, parts.all(part => is_impersonal(part, @questions, @is_counting)))

    parts.push(@all())
  }

  if parts.size == 1 { parts.remove(0) } else { :any_of(parts) }
}

fn Parser.all(edit self) -> Condition fails ParseError {
  claim if succeeds {
    @has_read(old self, is_impersonal(result, @questions, @is_counting))
  }

  var parts: List<Condition> = [@test()]
  while @eat_keyword("and") {
    invariant @has_read(old self, parts.all(part => is_impersonal(part, @questions, @is_counting)))

    parts.push(@test())
  }

  if parts.size == 1 { parts.remove(0) } else { :all_of(parts) }
}

// Reads what follows an opening parenthesis.
fn Parser.enclosed(edit self) -> Condition fails ParseError {
  claim if succeeds {
    @has_read(old self, is_impersonal(result, @questions, @is_counting))
  }

  if @nesting == max_nesting {
    fail @input.error("parentheses can be {max_nesting} deep at most")
  }

  @nesting += 1
  inner = @condition()
  @nesting -= 1
  @input.expect_token(")")
  inner
}

fn Parser.test(edit self) -> Condition fails ParseError {
  claim if succeeds {
    @has_read(old self, is_impersonal(result, @questions, @is_counting))
  }

  if @input.eat_token("(") { return @enclosed() }
  left = @sum()
  if left.added is [:answer(reference)] and left.subtracted.is_empty() and @eat_keyword("is") {
    if @eat_keyword("not") { return :differs(reference, @pattern(reference)) }
    return :matches(reference, @pattern(reference))
  }

  for (symbol, operator) in operators {
    if @input.eat_token(symbol) { return :compare(left, operator, @sum()) }
  }

  fail @input.error("expected a comparison")
}

fn Parser.pattern(edit self, reference: Reference) -> Pattern fails ParseError {
  (word, start) = @word()
  question = @questions[reference.question]
  match word {
    "answered" => :answered
    "refused" => :exactly(:refused)
    "unknown" => :exactly(:unknown)
    "skipped" => :exactly(:skipped)
    else => {
      if question.code_of(word) is some(code) { return :exactly(:value(code)) }
      fail @input.error_at(
        start,
        "expected a choice of {question.name}, or answered, refused, unknown or skipped",
      )
    }
  }
}

fn Parser.sum(edit self) -> Sum fails ParseError {
  claim if succeeds {
    @has_read(old self, is_impersonal_sum(result, @questions, @is_counting))
  }

  var sum = Sum { added: [@term()] }
  loop {
    if @input.eat_token("+") {
      sum.added.push(@term())
    } else if @input.eat_token("-") {
      sum.subtracted.push(@term())
    } else {
      return sum
    }
  }
}

fn Parser.term(edit self) -> Term fails ParseError {
  claim if succeeds {
    @has_read(old self, is_impersonal_term(result, @questions, @is_counting))
  }

  sign = if @input.eat_token("-") { "-" } else { "" }
  (word, start) = @word()
  if sign == "-" or (word.get(0) is some(first) and first.is_digit()) {
    if "{sign}{word}".to_int() is some(number) and Number.of(number) is some(constant) {
      return :constant(constant)
    }

    fail @input.error_at(start, "expected a whole number of up to 12 digits")
  }

  if word == "count" and @input.eat_token("(") { return :count(@counted(start)) }
  if word == "member" and @input.eat_token(".") {
    if not @is_counting {
      fail @input.error_at(start, "member can only be used inside count")
    }

    (name, name_start) = @word()
    return :answer(Reference { question: @position_of(name, name_start), whose: :member })
  }

  question = @position_of(word, start)
  if @questions[question].scope is :person { @scope = :person }
  :answer(Reference { question, whose: :subject })
}

fn Parser.counted(edit self, start: Size) -> Condition fails ParseError {
  claim if succeeds { @has_read(old self, is_impersonal(result, @questions, true)) }

  if @is_counting {
    fail @input.error_at(start, "one count can't be inside another")
  }

  @is_counting = true
  condition = @enclosed()
  @is_counting = false
  condition
}

fn Parser.position_of(self, name: Str, start: Size) -> Size fails ParseError {
  if name.is_empty() {
    fail @input.error_at(start, "expected a question or a number")
  }

  @questions.find_where(question => question.name == name)
    else fail @input.error_at(start, "there's no earlier question {name.first_bytes(64)}")
}

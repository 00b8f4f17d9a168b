// Conditions are tested as they're written, from their text to their truth.
import ./codes { Cell }
import ./condition { Purpose, Truth }
import ./question { Choice }

const questions: List<Question> = [
  Question { name: "rooms", scope: :household, values: :range(1, 20) },
  Question { name: "age", scope: :person, values: :range(0, 120) },
  Question {
    name: "works",
    scope: :person,
    values: :choices([Choice { label: "yes", code: 1 }, Choice { label: "no", code: 2 }]),
  },
]

// Returns the truth for the first person, in a home with three rooms.
fn truth(text: Str, ages: [Cell], works: Cell = :missing, purpose: Purpose = :skip_rule) -> Truth {
  columns = [ages.map(_ => Cell.value(3)), copy ages, ages.map(_ => works)]
  parse(text, questions).condition.truth(columns, ages.size, 0, purpose)
}

fn mistake_in(text: Str) -> Text {
  _ = parse(text, questions) catch e { return "{e.offset}: {e.message}" }
  "nothing"
}

test "each operator compares numbers" {
  age = each(14, 15, 16)
  for (symbol, holds) in [
    ("==", age == 15),
    ("!=", age != 15),
    ("<", age < 15),
    ("<=", age <= 15),
    (">", age > 15),
    (">=", age >= 15),
  ] {
    expect truth("age {symbol} 15", [:value(age)]) == if holds { :yes } else { :no }
  }
}

test "sums go from left to right, and `and` binds tighter than `or`" {
  expect truth("age - 10 - rooms + 1 == 30 + -2", [:value(40)]) == :yes
  expect truth("age == 40 or age == 1 and age == 2", [:value(40)]) == :yes
  expect truth("(age == 40 or age == 1) and age == 2", [:value(40)]) == :no
}

test "no comparison holds of an answer that's refused, unknown or skipped" {
  cell = each(Cell.refused, Cell.unknown, Cell.skipped)
  expect truth(each("age < 15", "age >= 15", "age != 3", "age == -7", "works > age"), [cell]) == :no
}

test "`is` tells the kinds of cell apart" {
  kinds: List<(Text, Cell)> = [
    ("yes", :value(1)),
    ("no", :value(2)),
    ("refused", :refused),
    ("unknown", :unknown),
    ("skipped", :skipped),
  ]
  for (_, cell) in kinds {
    for (word, wanted) in kinds {
      expect truth("works is {word}", [:missing], cell) == if cell == wanted { :yes } else { :no }
      expect truth("works is not {word}", [:missing], cell)
        == if cell == wanted { :no } else { :yes }
    }

    expect truth("works is answered", [:missing], cell)
      == if cell is :value(_) { :yes } else { :no }
  }
}

test "a missing answer leaves a condition undecided, unless the rest settles it" {
  expect truth(
    each(
      "age > 3",
      "age is refused",
      "age is not answered",
      "age > 3 and rooms == 3",
      "age > 3 or rooms == 4",
    ),
    [each(Cell.missing, Cell.undecided)],
  ) == :undecided
  expect truth("age > 3 and rooms == 4", [:missing]) == :no
  expect truth("age > 3 or rooms == 3", [:missing]) == :yes
}

test "a question that's asked isn't skipped, even before it has an answer" {
  expect truth("age is skipped", [:missing]) == :no
  expect truth("age is not skipped", [:missing]) == :yes
  expect truth(each("age is skipped", "age is not skipped"), [:undecided]) == :undecided
  expect truth("count(member.age is not skipped) == 2", [:missing, :skipped, :refused]) == :yes
}

test "a count is decided as soon as the missing answers can't change the outcome" {
  ages: List<Cell> = [:value(40), :value(9), :value(4), :missing, :refused]
  expect truth("count(member.age < 18) >= 2", ages) == :yes
  expect truth("count(member.age < 18) != 1", ages) == :yes
  expect truth("count(member.age < 18) == 2", ages) == :undecided
  expect truth("count(member.age < 18) > 3", ages) == :no
  expect truth("5 - count(member.age < 18) >= 2", ages) == :yes
  expect truth("5 - count(member.age < 18) >= 3", ages) == :undecided
}

test "a check's count leaves a refused or unknown answer open, and a skip rule's doesn't" {
  withheld = each(Cell.refused, Cell.unknown)
  text = each(
    "count(member.age > 17) == 0",
    "count(member.age < age) == 0",
    "count(member.works is yes) == 0",
    "count(member.works is not yes) == 2",
  )
  expect truth(text, [withheld, :value(9)], withheld, :check) == :undecided
  expect truth(text, [withheld, :value(9)], withheld, :skip_rule) == :yes
  expect truth(text, [:skipped, :value(9)], :skipped, :check) == :yes
}

test "a count can compare each member with the subject" {
  expect truth("count(member.age > age) == 1", [:value(9), :value(40), :value(4)]) == :yes
}

test "a condition is about a person only if it uses that person's answers" {
  expect parse(each("rooms > 1", "count(member.age < 18) > rooms"), questions).scope is :household
  expect parse(each("age > rooms", "count(member.age < age) > 0"), questions).scope is :person
}

test "a mistake is reported with its place" {
  expect mistake_in("") == "0: expected a question or a number"
  expect mistake_in("age > 3 and agee < 9") == "12: there's no earlier question agee"
  expect mistake_in("age = 3") == "4: expected a comparison"
  expect mistake_in("age + 1 is refused") == "8: expected a comparison"
  expect mistake_in("works is maybe")
    == "9: expected a choice of works, or answered, refused, unknown or skipped"
  expect mistake_in("age > 1000000000000") == "6: expected a whole number of up to 12 digits"
  expect mistake_in("member.age > 3") == "0: member can only be used inside count"
  expect mistake_in("count(count(age > 1) > 1) > 1") == "6: one count can't be inside another"
  expect mistake_in("(".repeat(17)) == "17: parentheses can be 16 deep at most"
  expect mistake_in(each("(age > 3", "age > 3)", "1 < age < 3", "age > 1.5")) != "nothing"
}

test "whatever is read can be evaluated" (picks: List<u8>, age: Cell) {
  words: List<Text> = [
    "age", "works", "member.age", "count(", "(", ")", "1", "-", "+", "<", "==", "is", "not", "yes",
    "and", "or", "é",
  ]
  _ = truth(picks.map(pick => words[pick % words.size]).join(" "), [age]) catch _ { return }
}

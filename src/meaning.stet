// What a condition means, as README.md gives it. Only claims use this, and it calls none of the
// code that evaluates conditions, so that a slip there can't change both.
part proofs/meaning

import ./codes { Cell }
import ./condition { Column, Condition, Operator, Pattern, Purpose, Reference, Sum, Term, Truth }
import ./question { Question }

// A household's cells, with the positions of the person who's asked and the one who's counted.
pub spec data View {
  columns: List<Column>,
  people: Int,
  subject: Int,
  member: Int,
  purpose: Purpose,
  is_counting: Bool,
}

pub spec fn view_of(columns: [Column], people: Int, subject: Int, purpose: Purpose) -> View {
  View { columns, people, subject, member: subject, purpose, is_counting: false }
}

pub spec fn View.counting(self, member: Int) -> View { View { ..self, member, is_counting: true } }

// Evaluating a condition panics if it names a cell that isn't there, so any value will do for one.
pub spec fn View.cell_at(self, question: Int, person: Int) -> Cell {
  column = @columns.get(question) else return :skipped
  column.get(person) else :skipped
}

pub spec fn View.cell(self, reference: Reference) -> Cell {
  @cell_at(reference.question, if reference.whose is :member { @member } else { @subject })
}

// Inside a count in a check, a comparison takes a refused or unknown answer for a missing one.
pub spec fn View.compared_cell(self, reference: Reference) -> Cell {
  cell = @cell(reference)
  if @purpose is :check and @is_counting and cell is :refused | :unknown { :missing } else { cell }
}

// So does a test for a choice's label.
pub spec fn View.tested_cell(self, reference: Reference, pattern: Pattern) -> Cell {
  if pattern is :exactly(:value(_)) { @compared_cell(reference) } else { @cell(reference) }
}

pub spec fn truth_of(condition: Condition, view: View) -> Truth {
  match condition {
    :all_of(parts) => verdict(
      is_true: parts.all(part => truth_of(part, view) is :yes),
      is_false: parts.any(part => truth_of(part, view) is :no),
    )
    :any_of(parts) => verdict(
      is_true: parts.any(part => truth_of(part, view) is :yes),
      is_false: parts.all(part => truth_of(part, view) is :no),
    )
    :matches(reference, pattern) => verdict(
      is_true: fits(view.tested_cell(reference, pattern), pattern),
      is_false: misfits(view.tested_cell(reference, pattern), pattern),
    )
    :differs(reference, pattern) => verdict(
      is_true: misfits(view.tested_cell(reference, pattern), pattern),
      is_false: fits(view.tested_cell(reference, pattern), pattern),
    )
    :compare(left, operator, right) => {
      if lacks_number(left, view) or lacks_number(right, view) { return :no }
      if awaits_number(left, view) or awaits_number(right, view) { return :undecided }
      compared(
        operator,
        least(left, view) - most(right, view),
        most(left, view) - least(right, view),
      )
    }
  }
}

pub spec fn verdict(is_true: Bool, is_false: Bool) -> Truth {
  if is_true { :yes } else if is_false { :no } else { :undecided }
}

pub spec fn fits(cell: Cell, pattern: Pattern) -> Bool {
  match pattern {
    :answered => cell is :value(_)
    :exactly(wanted) => not cell.is_gap() and cell == wanted
  }
}

// Nothing that the cell could become would fit.
pub spec fn misfits(cell: Cell, pattern: Pattern) -> Bool {
  match pattern {
    :answered => not cell.is_gap() and cell is not :value(_)
    :exactly(wanted) => cell is not :undecided and (wanted.is_gap() or not can_become(cell, wanted))
  }
}

// What more answers could make of a cell. A question that's asked stays asked.
pub spec fn can_become(cell: Cell, later: Cell) -> Bool {
  match cell {
    :undecided => true
    :missing => later is not :skipped | :undecided
    :value(_) | :refused | :unknown | :skipped => later == cell
  }
}

// ## Comparisons

// The truth of a comparison whose left side minus its right is somewhere from `low` to `high`.
pub spec fn compared(operator: Operator, low: Int, high: Int) -> Truth {
  can_be_less = low < 0
  can_be_equal = low <= 0 <= high
  can_be_greater = high > 0
  (can_hold, can_fail) = match operator {
    :equal => (can_be_equal, can_be_less or can_be_greater)
    :unequal => (can_be_less or can_be_greater, can_be_equal)
    :less => (can_be_less, can_be_equal or can_be_greater)
    :at_most => (can_be_less or can_be_equal, can_be_greater)
    :greater => (can_be_greater, can_be_less or can_be_equal)
    :at_least => (can_be_greater or can_be_equal, can_be_less)
  }

  verdict(is_true: not can_fail, is_false: not can_hold)
}

pub spec fn is_absent(term: Term, view: View) -> Bool {
  term is :answer(reference) and view.compared_cell(reference) is :refused | :unknown | :skipped
}

pub spec fn is_awaited(term: Term, view: View) -> Bool {
  term is :answer(reference) and view.compared_cell(reference).is_gap()
}

pub spec fn lacks_number(sum: Sum, view: View) -> Bool {
  sum.added.any(term => is_absent(term, view)) or sum.subtracted.any(term => is_absent(term, view))
}

pub spec fn awaits_number(sum: Sum, view: View) -> Bool {
  sum.added.any(term => is_awaited(term, view))
    or sum.subtracted.any(term => is_awaited(term, view))
}

pub spec fn least(sum: Sum, view: View) -> Int {
  sum.added.sum(term => least_of(term, view)) - sum.subtracted.sum(term => most_of(term, view))
}

pub spec fn most(sum: Sum, view: View) -> Int {
  sum.added.sum(term => most_of(term, view)) - sum.subtracted.sum(term => least_of(term, view))
}

pub spec fn least_of(term: Term, view: View) -> Int {
  match term {
    :constant(number) => number
    :answer(reference) => if view.cell(reference) is :value(number) { number } else { 0 }
    :count(counted) => members_with(:yes, counted, view, view.people)
  }
}

pub spec fn most_of(term: Term, view: View) -> Int {
  :count(counted) = term else return least_of(term, view)

  // A member who's undecided may yet be counted.
  members_with(:yes, counted, view, view.people)
    + members_with(:undecided, counted, view, view.people)
}

// Counts those of the first `people` members for whom the condition has this truth.
pub spec fn members_with(truth: Truth, condition: Condition, view: View, people: Int) -> Int {
  claim result >= 0

  if people <= 0 { return 0 }
  last = if truth_of(condition, view.counting(people - 1)) == truth { 1 } else { 0 }
  members_with(truth, condition, view, people - 1) + last
}

// ## What a condition names

pub spec fn refers_to(condition: Condition, reference: Reference) -> Bool {
  match condition {
    :all_of(parts) | :any_of(parts) => parts.any(part => refers_to(part, reference))
    :matches(named, _) | :differs(named, _) => named == reference
    :compare(left, _, right) => sum_refers_to(left, reference) or sum_refers_to(right, reference)
  }
}

pub spec fn sum_refers_to(sum: Sum, reference: Reference) -> Bool {
  sum.added.any(term => term_refers_to(term, reference))
    or sum.subtracted.any(term => term_refers_to(term, reference))
}

pub spec fn term_refers_to(term: Term, reference: Reference) -> Bool {
  match term {
    :constant(_) => false
    :answer(named) => named == reference
    :count(counted) => refers_to(counted, reference)
  }
}

pub spec fn counts(condition: Condition) -> Bool {
  match condition {
    :all_of(parts) | :any_of(parts) => parts.any(part => counts(part))
    :matches(_, _) | :differs(_, _) => false
    :compare(left, _, right) => sum_counts(left) or sum_counts(right)
  }
}

spec fn sum_counts(sum: Sum) -> Bool {
  (any term in sum.added { term is :count(_) }) or any term in sum.subtracted { term is :count(_) }
}

// ## Conditions for the household

// It uses no answer of the subject's own, even inside a count. Outside a count, the member is the
// subject.
pub spec fn is_impersonal(condition: Condition, questions: [Question], is_counting: Bool) -> Bool {
  match condition {
    :all_of(parts) | :any_of(parts) =>
      parts.all(part => is_impersonal(part, questions, is_counting))
    :matches(reference, _) | :differs(reference, _) =>
      is_impersonal_reference(reference, questions, is_counting)
    :compare(left, _, right) => is_impersonal_sum(left, questions, is_counting)
      and is_impersonal_sum(right, questions, is_counting)
  }
}

pub spec fn is_impersonal_sum(sum: Sum, questions: [Question], is_counting: Bool) -> Bool {
  sum.added.all(term => is_impersonal_term(term, questions, is_counting))
    and sum.subtracted.all(term => is_impersonal_term(term, questions, is_counting))
}

pub spec fn is_impersonal_term(term: Term, questions: [Question], is_counting: Bool) -> Bool {
  match term {
    :constant(_) => true
    :answer(reference) => is_impersonal_reference(reference, questions, is_counting)
    :count(counted) => is_impersonal(counted, questions, true)
  }
}

pub spec fn is_impersonal_reference(
  reference: Reference,
  questions: [Question],
  is_counting: Bool,
) -> Bool {
  match reference.whose {
    :member => is_counting
    :subject => questions.get(reference.question)?.scope is some(:household)
  }
}

// The views differ only in their subject, and everyone has the same cells for the household.
pub spec fn View.is_beside(self, other: View, questions: [Question], is_counting: Bool) -> Bool {
  other.columns == @columns
    and (other.people, other.purpose, other.is_counting) == (@people, @purpose, @is_counting)
    and (other.member == @member or not is_counting)
    and every at, question in questions {
      question.scope is :person or @cell_at(at, @subject) == @cell_at(at, other.subject)
    }
}

// ## Answers that aren't known

// `later` is the same, except that some of the gaps may have been filled in. For the questions in
// `told`, so may the answers that were refused or unknown.
pub spec fn View.leads_to(self, later: View, told: [Size]) -> Bool {
  (later.people, later.subject, later.member) == (@people, @subject, @member)
    and (later.purpose, later.is_counting) == (@purpose, @is_counting)
    and later.columns.size == @columns.size
    and every at, column in @columns {
      later.columns[at].size == column.size and every person, cell in column {
        can_become(cell, later.columns[at][person])
          or (told.has(at)
            and cell is :refused | :unknown
            and later.columns[at][person] is :value(_))
      }
    }
}

// A question is `counted` where it's compared, or tested for a label, inside a count.
pub spec type Mention = counted | otherwise

pub spec fn mentions(
  condition: Condition,
  question: Size,
  how: Mention,
  is_counting: Bool,
) -> Bool {
  match condition {
    :all_of(parts) | :any_of(parts) => parts.any(part => mentions(part, question, how, is_counting))
    :matches(reference, pattern) | :differs(reference, pattern) => reference.question == question
      and (how is :counted) == (is_counting and pattern is :exactly(:value(_)))
    :compare(left, _, right) => sum_mentions(left, question, how, is_counting)
      or sum_mentions(right, question, how, is_counting)
  }
}

pub spec fn sum_mentions(sum: Sum, question: Size, how: Mention, is_counting: Bool) -> Bool {
  sum.added.any(term => term_mentions(term, question, how, is_counting))
    or sum.subtracted.any(term => term_mentions(term, question, how, is_counting))
}

pub spec fn term_mentions(term: Term, question: Size, how: Mention, is_counting: Bool) -> Bool {
  match term {
    :constant(_) => false
    :answer(reference) => reference.question == question and (how is :counted) == is_counting
    :count(counted) => mentions(counted, question, how, true)
  }
}

pub spec fn has_no_gaps(columns: [Column]) -> Bool {
  every column in columns {
    every cell in column { not cell.is_gap() }
  }
}

// This is a check's view, and someone's answer to the question is refused or unknown.
pub spec fn View.is_in_doubt(self, question: Size) -> Bool {
  @purpose is :check
    and @columns.get(question) is some(column)
    and column.any(cell => cell is :refused | :unknown)
}

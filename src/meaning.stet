// What a condition means, as README.md gives it. Only claims use this, and it calls none of the
// code that evaluates conditions, so that a slip there can't change both.
import ./codes { Cell }
import ./condition { Column, Condition, Operator, Pattern, Reference, Sum, Term, Truth }

// A household's cells, with the positions of the person who's asked and the one who's counted.
pub spec data View { columns: List<Column>, people: Int, subject: Int, member: Int }

pub spec fn view_of(columns: [Column], people: Int, subject: Int) -> View {
  View { columns, people, subject, member: subject }
}

pub spec fn View.counting(self, member: Int) -> View { View { ..self, member } }

pub spec fn View.cell(self, reference: Reference) -> Cell {
  person = if reference.whose is :member { @member } else { @subject }
  column = @columns.get(reference.question) else return :missing
  column.get(person) else :missing
}

pub spec fn truth_of(condition: Condition, view: View) -> Truth {
  match condition {
    :all_of(parts) => verdict(
      is_true: parts.all(part => truth_of(part, view) is :yes),
      is_false: parts.any(part => truth_of(part, view) is :no),
    )
    :any_of(parts) => verdict(
      is_true: parts.any(part => truth_of(part, view) is :yes),
      is_false: parts.all(part => truth_of(part, view) is :no),
    )
    :matches(reference, pattern) => verdict(
      is_true: fits(view.cell(reference), pattern),
      is_false: misfits(view.cell(reference), pattern),
    )
    :differs(reference, pattern) => verdict(
      is_true: misfits(view.cell(reference), pattern),
      is_false: fits(view.cell(reference), pattern),
    )
    :compare(left, operator, right) => {
      if lacks_number(left, view) or lacks_number(right, view) { return :no }
      if awaits_number(left, view) or awaits_number(right, view) { return :undecided }
      compared(
        operator,
        least(left, view) - most(right, view),
        most(left, view) - least(right, view),
      )
    }
  }
}

pub spec fn verdict(is_true: Bool, is_false: Bool) -> Truth {
  if is_true { :yes } else if is_false { :no } else { :undecided }
}

pub spec fn fits(cell: Cell, pattern: Pattern) -> Bool {
  match pattern {
    :answered => cell is :value(_)
    :exactly(wanted) => cell is not :missing and cell == wanted
  }
}

pub spec fn misfits(cell: Cell, pattern: Pattern) -> Bool {
  cell is not :missing and not fits(cell, pattern)
}

// ## Comparisons

// The truth of a comparison whose left side minus its right is somewhere from `low` to `high`.
pub spec fn compared(operator: Operator, low: Int, high: Int) -> Truth {
  can_be_less = low < 0
  can_be_equal = low <= 0 <= high
  can_be_greater = high > 0
  (can_hold, can_fail) = match operator {
    :equal => (can_be_equal, can_be_less or can_be_greater)
    :unequal => (can_be_less or can_be_greater, can_be_equal)
    :less => (can_be_less, can_be_equal or can_be_greater)
    :at_most => (can_be_less or can_be_equal, can_be_greater)
    :greater => (can_be_greater, can_be_less or can_be_equal)
    :at_least => (can_be_greater or can_be_equal, can_be_less)
  }

  verdict(is_true: not can_fail, is_false: not can_hold)
}

pub spec fn is_absent(term: Term, view: View) -> Bool {
  term is :answer(reference) and view.cell(reference) is :refused | :unknown | :skipped
}

pub spec fn is_awaited(term: Term, view: View) -> Bool {
  term is :answer(reference) and view.cell(reference) is :missing
}

pub spec fn lacks_number(sum: Sum, view: View) -> Bool {
  sum.added.any(term => is_absent(term, view)) or sum.subtracted.any(term => is_absent(term, view))
}

pub spec fn awaits_number(sum: Sum, view: View) -> Bool {
  sum.added.any(term => is_awaited(term, view))
    or sum.subtracted.any(term => is_awaited(term, view))
}

pub spec fn least(sum: Sum, view: View) -> Int {
  sum.added.sum(term => least_of(term, view)) - sum.subtracted.sum(term => most_of(term, view))
}

pub spec fn most(sum: Sum, view: View) -> Int {
  sum.added.sum(term => most_of(term, view)) - sum.subtracted.sum(term => least_of(term, view))
}

pub spec fn least_of(term: Term, view: View) -> Int {
  match term {
    :constant(number) => number
    :answer(reference) => if view.cell(reference) is :value(number) { number } else { 0 }
    :count(counted) => members_with(:yes, counted, view, view.people)
  }
}

pub spec fn most_of(term: Term, view: View) -> Int {
  :count(counted) = term else return least_of(term, view)

  // A member who's undecided may yet be counted.
  members_with(:yes, counted, view, view.people)
    + members_with(:undecided, counted, view, view.people)
}

// Counts those of the first `people` members for whom the condition has this truth.
pub spec fn members_with(truth: Truth, condition: Condition, view: View, people: Int) -> Int {
  claim result >= 0

  if people <= 0 { return 0 }
  last = if truth_of(condition, view.counting(people - 1)) == truth { 1 } else { 0 }
  members_with(truth, condition, view, people - 1) + last
}

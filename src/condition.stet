// The conditions that skip rules and checks are made of, and whether they hold.
part terms/condition

import ./codes { Cell, Number }
import ./limits { max_people }
import ./meaning { truth_of, View }

// A question's cell for each person. If it's for the household, they all get the same one.
pub type Column = List<Cell>

// The subject is the person who's being asked or checked, and the member is the one being counted.
pub type Whose = subject | member

pub data Reference { question: Size, whose: Whose }

pub type Term = constant(Number) | answer(Reference) | count(Condition)

pub data Sum { added: List<Term>, subtracted: List<Term> = [] }

pub type Operator = equal | unequal | less | at_most | greater | at_least

// What can follow `is`.
pub type Pattern = answered | exactly(Cell)

pub type Condition =
  | all_of(List<Condition>)
  | any_of(List<Condition>)
  | compare(left: Sum, operator: Operator, right: Sum)
  | matches(Reference, Pattern)
  | differs(Reference, Pattern)

pub const always: Condition = :all_of([])

// A condition is undecided while it turns on an answer that's missing. A check is also undecided if
// it turns on counting an answer that's refused or unknown.
pub type Truth = yes | no | undecided

pub type Purpose = skip_rule | check

// The positions in the household that a Reference can mean.
data Viewpoint { subject: Size, member: Size }

// `columns` has to include every question that the condition mentions.
pub fn Condition.truth(
  self,
  columns: [Column],
  people: Size,
  subject: Size,
  purpose: Purpose,
) -> Truth {
  claim result == truth_of(self, meaning.view_of(columns, people, subject, purpose))

  @truth_in(Household { columns, people, purpose }, Viewpoint { subject, member: subject })
}

data Household { columns: [Column], people: Size, purpose: Purpose, is_counting: Bool = false }

fn Household.cell(self, reference: Reference, viewpoint: Viewpoint) -> Cell {
  person = match reference.whose {
    :subject => viewpoint.subject
    :member => viewpoint.member
  }

  @columns[reference.question][person]
}

// Someone who didn't give an answer may or may not count, so a check mustn't rely on either. A skip
// rule can't wait like that, since the answer will never come.
fn Household.leaves_withheld_open(self) -> Bool { @is_counting and @purpose is :check }

inline fn Household.test(
  self,
  reference: Reference,
  pattern: Pattern,
  viewpoint: Viewpoint,
) -> Truth {
  cell = @cell(reference, viewpoint)
  if cell is :refused | :unknown and pattern is :exactly(:value(_)) and @leaves_withheld_open() {
    return :undecided
  }

  pattern.fits(cell)
}

fn Condition.truth_in(self, household: Household, viewpoint: Viewpoint) -> Truth {
  claim result == truth_of(self, household.view(viewpoint))

  match self {
    :all_of(parts) => combine(parts, household, viewpoint, decisive: :no)
    :any_of(parts) => combine(parts, household, viewpoint, decisive: :yes)
    :matches(reference, pattern) => household.test(reference, pattern, viewpoint)
    :differs(reference, pattern) => household.test(reference, pattern, viewpoint).opposite()
    :compare(left, operator, right) => {
      match left.amount(household, viewpoint).minus(right.amount(household, viewpoint)) {
        :between(low, high) => operator.truth(low, high)
        :absent => :no
        :awaited => :undecided
      }
    }
  }
}

// One part that's `decisive` settles the whole, even if others are undecided.
fn combine(
  parts: [Condition],
  household: Household,
  viewpoint: Viewpoint,
  decisive: Truth,
) -> Truth {
  claim if decisive is not :undecided {
    (result == decisive) == parts.any(part => truth_of(part, household.view(viewpoint)) == decisive)
  }

  claim if decisive is not :undecided and result != decisive {
    (result is :undecided)
      == parts.any(part => truth_of(part, household.view(viewpoint)) is :undecided)
  }

  var whole = decisive.opposite()
  for part in parts {
    truth = part.truth_in(household, viewpoint)
    if truth == decisive { return decisive }
    if truth is :undecided { whole = :undecided }
  }

  whole
}

table Truth.opposite(self) -> Truth {
  :yes       => :no
  :no        => :yes
  :undecided => :undecided
}

fn Pattern.fits(self, cell: Cell) -> Truth {
  if cell is :undecided { return :undecided }

  // A question that's asked isn't skipped, whatever its answer turns out to be.
  if cell is :missing {
    return if self is :answered | :exactly(:value(_) | :refused | :unknown) {
      :undecided
    } else {
      :no
    }
  }

  fits = match self {
    :answered => cell is :value(_)
    :exactly(wanted) => cell == wanted
  }

  if fits { :yes } else { :no }
}

// ## Numbers

type Amount =
  | between(low: Int, high: Int)  // Only a count can be a range, while some members are undecided.
  | absent                        // An answer in it is refused, unknown or skipped.
  | awaited                       // An answer in it is missing, or is taken to be.

fn Amount.plus(self, other: Amount) -> Amount {
  match (self, other) {
    (:between(a, b), :between(c, d)) => :between(a + c, b + d)
    (:absent, _) | (_, :absent) => :absent
    (:awaited, _) | (_, :awaited) => :awaited
  }
}

fn Amount.minus(self, other: Amount) -> Amount {
  @plus(if other is :between(low, high) { :between(-high, -low) } else { other })
}

fn Sum.amount(self, household: Household, viewpoint: Viewpoint) -> Amount {
  claim result.is_total_of(@added, @subtracted, household.view(viewpoint))

  var total = Amount.between(0, 0)
  for at, term in @added {
    invariant total.is_total_of(@added[..at], [], household.view(viewpoint))

    total = total.plus(term.amount(household, viewpoint))
  }

  for at, term in @subtracted {
    invariant total.is_total_of(@added, @subtracted[..at], household.view(viewpoint))

    total = total.minus(term.amount(household, viewpoint))
  }

  total
}

fn Term.amount(self, household: Household, viewpoint: Viewpoint) -> Amount {
  spec view = household.view(viewpoint)
  claim match result {
    :absent => meaning.is_absent(self, view)
    :awaited => meaning.is_awaited(self, view)
    :between(low, high) => not meaning.is_absent(self, view)
      and not meaning.is_awaited(self, view)
      and low == meaning.least_of(self, view)
      and high == meaning.most_of(self, view)
      and low <= high
  }

  match self {
    :constant(number) => :between(number, number)
    :answer(reference) => match household.cell(reference, viewpoint) {
      :value(number) => :between(number, number)
      :refused | :unknown if household.leaves_withheld_open() => :awaited
      :refused | :unknown | :skipped => :absent
      :missing | :undecided => :awaited
    }
    :count(condition) => {
      counted = Household { ..household, is_counting: true }
      var certain = 0, possible = 0
      for member in 0..household.people {
        invariant possible == certain + meaning.members_with(:undecided, condition, view, member)

        truth = condition.truth_in(counted, Viewpoint { ..viewpoint, member })
        if truth is :yes { certain += 1 }
        if truth is not :no { possible += 1 }
      }

      :between(certain, possible)
    }
  }
}

// Compares two sides, given the least and the most that left minus right could be.
fn Operator.truth(self, low: Int, high: Int) -> Truth {
  // It's only decided if whatever is answered later couldn't overturn it.
  claim every difference in low..=high {
    result is :undecided or (result is :yes) == is_true_for(self, difference)
  }

  claim if low == high { result is not :undecided }

  (is_certain, is_impossible) = match self {
    :equal => (low == 0 and high == 0, low > 0 or high < 0)
    :unequal => (low > 0 or high < 0, low == 0 and high == 0)
    :less => (high < 0, low >= 0)
    :at_most => (high <= 0, low > 0)
    :greater => (low > 0, high <= 0)
    :at_least => (low >= 0, high < 0)
  }

  if is_certain { :yes } else if is_impossible { :no } else { :undecided }
}

// ## What a condition names

pub fn Condition.add_references(self, edit found: Set<Reference>) {
  claim every wanted: Reference {
    found.has(wanted) == ((old found).has(wanted) or meaning.refers_to(self, wanted))
  }

  match self {
    :all_of(parts) | :any_of(parts) => for part in parts { part.add_references(edit found) }
    :compare(left, _, right) => {
      left.add_references(edit found)
      right.add_references(edit found)
    }
    :matches(reference, _) | :differs(reference, _) => found.add(reference)
  }
}

fn Sum.add_references(self, edit found: Set<Reference>) {
  claim every wanted: Reference {
    found.has(wanted) == ((old found).has(wanted) or meaning.sum_refers_to(self, wanted))
  }

  for term in @added { term.add_references(edit found) }
  for term in @subtracted { term.add_references(edit found) }
}

fn Term.add_references(self, edit found: Set<Reference>) {
  claim every wanted: Reference {
    found.has(wanted) == ((old found).has(wanted) or meaning.term_refers_to(self, wanted))
  }

  match self {
    :constant(_) => {}
    :answer(reference) => found.add(reference)
    :count(counted) => counted.add_references(edit found)
  }
}

pub fn Condition.has_count(self) -> Bool {
  claim result == meaning.counts(self)

  match self {
    :all_of(parts) | :any_of(parts) => parts.any(part => part.has_count())
    :compare(left, _, right) => left.has_count() or right.has_count()
    :matches(_, _) | :differs(_, _) => false
  }
}

fn Sum.has_count(self) -> Bool {
  @added.any(term => term is :count(_)) or @subtracted.any(term => term is :count(_))
}

// ## Cost

// How many terms it takes to evaluate this for one person, in a household of `people`.
pub fn Condition.cost(self, people: Size = max_people) -> Int {
  match self {
    :all_of(parts) | :any_of(parts) => parts.sum(part => part.cost(people))
    :compare(left, _, right) => left.cost(people) + right.cost(people)
    :matches(_, _) | :differs(_, _) => 1
  }
}

fn Sum.cost(self, people: Size) -> Int {
  @added.sum(term => term.cost(people)) + @subtracted.sum(term => term.cost(people))
}

fn Term.cost(self, people: Size) -> Int {
  if self is :count(counted) { people * counted.cost(people) } else { 1 }
}

// What follows from the meaning of conditions. Each section has its lemmas, and then their steps
// through a comparison's sums, terms and counts.
part of meaning

// ## A condition for the household is the same for everyone

pub proof fn is_same_for_everyone(
  condition: Condition,
  view: View,
  other: View,
  questions: [Question],
  is_counting: Bool,
) {
  require is_impersonal(condition, questions, is_counting),
    view.is_beside(other, questions, is_counting)

  claim truth_of(condition, view) == truth_of(condition, other)

  match condition {
    :all_of(parts) | :any_of(parts) => prove every part in parts {
      truth_of(part, view) == truth_of(part, other)
    } by {
      is_same_for_everyone(part, view, other, questions, is_counting)
    }
    :compare(left, _, right) => {
      sum_is_same(left, view, other, questions, is_counting)
      sum_is_same(right, view, other, questions, is_counting)
    }
    :matches(_, _) | :differs(_, _) => {}
  }
}

spec fn is_alike(term: Term, view: View, other: View) -> Bool {
  is_absent(term, view) == is_absent(term, other)
    and is_awaited(term, view) == is_awaited(term, other)
    and least_of(term, view) == least_of(term, other)
    and most_of(term, view) == most_of(term, other)
}

proof fn sum_is_same(sum: Sum, view: View, other: View, questions: [Question], is_counting: Bool) {
  require is_impersonal_sum(sum, questions, is_counting),
    view.is_beside(other, questions, is_counting)

  claim lacks_number(sum, view) == lacks_number(sum, other)
  claim awaits_number(sum, view) == awaits_number(sum, other)
  claim least(sum, view) == least(sum, other) and most(sum, view) == most(sum, other)

  prove every term in sum.added { is_alike(term, view, other) } by {
    term_is_same(term, view, other, questions, is_counting)
  }

  prove every term in sum.subtracted { is_alike(term, view, other) } by {
    term_is_same(term, view, other, questions, is_counting)
  }
}

proof fn term_is_same(
  term: Term,
  view: View,
  other: View,
  questions: [Question],
  is_counting: Bool,
) {
  require is_impersonal_term(term, questions, is_counting),
    view.is_beside(other, questions, is_counting)

  claim is_alike(term, view, other)

  if term is :count(counted) { count_is_same(counted, view, other, questions, view.people) }
}

proof fn count_is_same(
  counted: Condition,
  view: View,
  other: View,
  questions: [Question],
  people: Int,
) {
  require is_impersonal(counted, questions, true), view.is_beside(other, questions, false)

  claim every truth: Truth {
    members_with(truth, counted, view, people) == members_with(truth, counted, other, people)
  }

  if people > 0 {
    is_same_for_everyone(
      counted,
      view.counting(people - 1),
      other.counting(people - 1),
      questions,
      true,
    )
    count_is_same(counted, view, other, questions, people - 1)
  }
}

// ## A condition that's decided stays so

// There are no false alarms, and nobody is sent down a branch on a guess. Whatever the missing
// answers turn out to be, they can't overturn a condition that has been decided.
pub proof fn decided_is_final(condition: Condition, view: View, later: View) {
  require view.leads_to(later, [])

  claim truth_of(condition, view) is :undecided
    or truth_of(condition, later) == truth_of(condition, view)

  stays_decided(condition, view, later, [])
}

// A count in a check never guesses. Whatever the refused and unknown answers would have been, a
// check that only counts them would have been flagged, or passed, just the same.
pub proof fn a_count_never_guesses(check: Condition, view: View, later: View, told: [Size]) {
  require view.purpose is :check and not view.is_counting and view.leads_to(later, told)
  require every question in told { not mentions(check, question, :otherwise, false) }

  claim truth_of(check, view) is :undecided or truth_of(check, later) == truth_of(check, view)

  stays_decided(check, view, later, told)
}

proof fn stays_decided(condition: Condition, view: View, later: View, told: [Size]) {
  require view.leads_to(later, told)
  require every question in told {
    view.purpose is :check and not mentions(condition, question, :otherwise, view.is_counting)
  }

  claim truth_of(condition, view) is :undecided
    or truth_of(condition, later) == truth_of(condition, view)

  match condition {
    :all_of(parts) | :any_of(parts) => prove every part in parts {
      truth_of(part, view) is :undecided or truth_of(part, later) == truth_of(part, view)
    } by {
      stays_decided(part, view, later, told)
    }
    :compare(left, _, right) => {
      sum_narrows(left, view, later, told)
      sum_narrows(right, view, later, told)
    }
    :matches(_, _) | :differs(_, _) => {}
  }
}

spec fn narrows(term: Term, view: View, later: View) -> Bool {
  is_absent(term, later) == is_absent(term, view)
    and not is_awaited(term, later)
    and least_of(term, view) <= least_of(term, later) <= most_of(term, later) <= most_of(term, view)
}

proof fn sum_narrows(sum: Sum, view: View, later: View, told: [Size]) {
  require view.leads_to(later, told)
  require every question in told {
    view.purpose is :check and not sum_mentions(sum, question, :otherwise, view.is_counting)
  }

  claim if lacks_number(sum, view) { lacks_number(sum, later) }
  claim if not lacks_number(sum, view) and not awaits_number(sum, view) {
    not lacks_number(sum, later)
      and not awaits_number(sum, later)
      and least(sum, view) <= least(sum, later) <= most(sum, later) <= most(sum, view)
  }

  prove every term in sum.added { is_awaited(term, view) or narrows(term, view, later) } by {
    term_narrows(term, view, later, told)
  }

  prove every term in sum.subtracted { is_awaited(term, view) or narrows(term, view, later) } by {
    term_narrows(term, view, later, told)
  }
}

proof fn term_narrows(term: Term, view: View, later: View, told: [Size]) {
  require view.leads_to(later, told)
  require every question in told {
    view.purpose is :check and not term_mentions(term, question, :otherwise, view.is_counting)
  }

  claim is_awaited(term, view) or narrows(term, view, later)

  if term is :count(counted) { count_narrows(counted, view, later, told, view.people) }
}

proof fn count_narrows(counted: Condition, view: View, later: View, told: [Size], people: Int) {
  require view.leads_to(later, told)
  require every question in told {
    view.purpose is :check and not mentions(counted, question, :otherwise, true)
  }

  claim members_with(:yes, counted, view, people) <= members_with(:yes, counted, later, people)
  claim members_with(:yes, counted, later, people)
      + members_with(:undecided, counted, later, people)
    <= members_with(:yes, counted, view, people) + members_with(:undecided, counted, view, people)

  if people > 0 {
    stays_decided(counted, view.counting(people - 1), later.counting(people - 1), told)
    count_narrows(counted, view, later, told, people - 1)
  }
}

// ## What can leave a condition undecided

// Only a missing answer can leave a condition undecided, unless it's a check that counts a question
// with a refused or unknown answer.
pub proof fn is_decided_without_gaps(condition: Condition, view: View) {
  require has_no_gaps(view.columns)
  require every question: Size {
    not (view.is_in_doubt(question) and mentions(condition, question, :counted, view.is_counting))
  }

  claim truth_of(condition, view) is not :undecided

  match condition {
    :all_of(parts) | :any_of(parts) => prove every part in parts {
      truth_of(part, view) is not :undecided
    } by {
      is_decided_without_gaps(part, view)
    }
    :compare(left, _, right) => {
      sum_is_exact(left, view)

      // With both sides exact, their difference is one number.
      sum_is_exact(right, view)
    }
    :matches(_, _) | :differs(_, _) => {}
  }
}

spec fn is_exact(term: Term, view: View) -> Bool {
  not is_awaited(term, view) and least_of(term, view) == most_of(term, view)
}

proof fn sum_is_exact(sum: Sum, view: View) {
  require has_no_gaps(view.columns)
  require every question: Size {
    not (view.is_in_doubt(question) and sum_mentions(sum, question, :counted, view.is_counting))
  }

  claim not awaits_number(sum, view) and least(sum, view) == most(sum, view)

  prove every term in sum.added { is_exact(term, view) } by { term_is_exact(term, view) }

  // A range in what's subtracted would widen the sum just as much.
  prove every term in sum.subtracted { is_exact(term, view) } by {
    // It's exact for the same reason as a term that's added.
    term_is_exact(term, view)
  }
}

proof fn term_is_exact(term: Term, view: View) {
  require has_no_gaps(view.columns)
  require every question: Size {
    not (view.is_in_doubt(question) and term_mentions(term, question, :counted, view.is_counting))
  }

  claim is_exact(term, view)

  if term is :count(counted) { count_is_exact(counted, view, view.people) }
}

proof fn count_is_exact(counted: Condition, view: View, people: Int) {
  require has_no_gaps(view.columns)
  require every question: Size {
    not (view.is_in_doubt(question) and mentions(counted, question, :counted, true))
  }

  claim members_with(:undecided, counted, view, people) == 0

  if people > 0 {
    is_decided_without_gaps(counted, view.counting(people - 1))
    count_is_exact(counted, view, people - 1)
  }
}

// The terms for claims about evaluating a condition. meaning.stet says what one means.
part of condition

spec fn Household.view(self, viewpoint: Viewpoint) -> View {
  View {
    ..meaning.view_of(@columns, @people, viewpoint.subject, @purpose),
    member: viewpoint.member,
    is_counting: @is_counting,
  }
}

spec fn Amount.is_total_of(self, added: [Term], subtracted: [Term], view: View) -> Bool {
  is_absent = added.any(term => meaning.is_absent(term, view))
    or subtracted.any(term => meaning.is_absent(term, view))
  is_awaited = added.any(term => meaning.is_awaited(term, view))
    or subtracted.any(term => meaning.is_awaited(term, view))
  match self {
    :absent => is_absent
    :awaited => is_awaited and not is_absent
    :between(low, high) => not is_absent
      and not is_awaited
      and low <= high
      and low
        == added.sum(term => meaning.least_of(term, view))
          - subtracted.sum(term => meaning.most_of(term, view))
      and high
        == added.sum(term => meaning.most_of(term, view))
          - subtracted.sum(term => meaning.least_of(term, view))
  }
}

// A comparison's outcome, if its left side minus its right is `difference`.
spec fn is_true_for(operator: Operator, difference: Int) -> Bool {
  match operator {
    :equal => difference == 0
    :unequal => difference != 0
    :less => difference < 0
    :at_most => difference <= 0
    :greater => difference > 0
    :at_least => difference >= 0
  }
}

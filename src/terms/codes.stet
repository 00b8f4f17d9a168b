// The terms for claims about what a code means.
part of codes

pub spec fn Cell.is_gap(self) -> Bool { self is :missing | :undecided }

// Each reserved code has one meaning, and a value is written as itself.
pub spec fn Codes.stands_for(self, code: Number, cell: Cell) -> Bool {
  match cell {
    :value(number) => code == number and not @reserves(code)
    :refused => code == @refused
    :unknown => code == @unknown
    :skipped => code == @skipped
    :missing | :undecided => code == @missing
  }
}

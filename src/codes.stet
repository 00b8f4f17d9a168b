// What a record can say about one question, and the number that it's written as.
import json { Json }

pub const max_number = 999_999_999_999

pub type Number = Int where -max_number <= it <= max_number

pub type Cell =
  | value(Number)
  | refused  // The respondent wouldn't say.
  | unknown  // The respondent didn't know.
  | skipped  // The skip rules say that it isn't asked.
  | missing  // It should have been asked, or it can't be told whether it should.

// The numbers that a questionnaire reserves for cells with no value.
pub data Codes { refused: Number, unknown: Number, skipped: Number, missing: Number }
  where refused != unknown
      and refused != skipped
      and refused != missing
      and unknown != skipped
      and unknown != missing
      and skipped != missing, "refused, unknown, skipped and missing need four different codes"

pub Codes is Json

pub const usual: Codes = Codes { refused: -7, unknown: -8, skipped: -1, missing: -9 }

pub fn Codes.reserves(self, number: Number) -> Bool {
  number == @refused or number == @unknown or number == @skipped or number == @missing
}

fn Codes.can_encode(self, cell: Cell) -> Bool { not (cell is :value(number) and @reserves(number)) }

pub fn Codes.encode(self, cell: Cell) -> Number {
  require @can_encode(cell)

  // Each reserved code has one meaning, and a value is written as itself.
  claim (result == @refused) == (cell is :refused)
  claim (result == @unknown) == (cell is :unknown)
  claim (result == @skipped) == (cell is :skipped)
  claim (result == @missing) == (cell is :missing)
  claim if cell is :value(number) { result == number }

  match cell {
    :value(number) => number
    :refused => @refused
    :unknown => @unknown
    :skipped => @skipped
    :missing => @missing
  }
}

// Whoever reads a record can never take one kind of cell for another.
pub proof fn different_cells_have_different_codes(codes: Codes, a: Cell, b: Cell) {
  require codes.can_encode(a), codes.can_encode(b), a != b

  claim codes.encode(a) != codes.encode(b)
}

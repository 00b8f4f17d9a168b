// What a record can say about one question, and the number that it's written as.
part terms/codes, proofs/codes

import json { Json }

pub const max_number = 999_999_999_999

pub type Number = Int where -max_number <= it <= max_number

pub type Cell =
  | value(Number)
  | refused    // The respondent wouldn't say.
  | unknown    // The respondent didn't know.
  | skipped    // The skip rules say that it isn't asked.
  | missing    // It's asked, and has no answer.
  | undecided  // It can't be told whether it's asked. A record codes this as missing too.

// The numbers that a questionnaire reserves for cells with no value.
pub data Codes { refused: Number, unknown: Number, skipped: Number, missing: Number }
  where refused != unknown
      and refused != skipped
      and refused != missing
      and unknown != skipped
      and unknown != missing
      and skipped != missing, "refused, unknown, skipped and missing need four different codes"

pub Codes is Json

pub const usual: Codes = Codes { refused: -7, unknown: -8, skipped: -1, missing: -9 }

pub fn Codes.reserves(self, number: Number) -> Bool {
  number == @refused or number == @unknown or number == @skipped or number == @missing
}

pub fn Codes.encode(self, cell: Cell) -> Number {
  require not (cell is :value(number) and @reserves(number))

  claim @stands_for(result, cell)

  match cell {
    :value(number) => number
    :refused => @refused
    :unknown => @unknown
    :skipped => @skipped
    :missing | :undecided => @missing
  }
}

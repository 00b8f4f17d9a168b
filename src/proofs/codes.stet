// Why a code in a record can't be misread.
part of codes

// Whoever reads a record can never take a value, refused, unknown, skipped or a gap for another.
pub proof fn a_code_has_one_meaning(codes: Codes, code: Number, a: Cell, b: Cell) {
  require codes.stands_for(code, a), codes.stands_for(code, b)

  claim a == b or (a.is_gap() and b.is_gap())
}

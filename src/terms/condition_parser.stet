// The terms for claims about reading a condition.
part of condition_parser

// Since `earlier`, the scope has become :person just if something personal was read.
spec fn Parser.has_read(self, earlier: Parser, is_all_impersonal: Bool) -> Bool {
  identical(@questions, earlier.questions)
    and @is_counting == earlier.is_counting
    and (@scope is :household) == (earlier.scope is :household and is_all_impersonal)
}

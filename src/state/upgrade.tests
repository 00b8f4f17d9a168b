test "old interviews' records are kept a batch at a time, until none is left" {
  var state = stored()
  for i in 0..interviews_per_batch {
    state.interviews.put(Id("old-{i}"), state.case("old").interview)
  }

  state.keep_some_records()
  expect state.has_unkept_records()
  state.keep_some_records()
  expect not state.has_unkept_records()

  done = state.case("done").interview
  expect state.interviews.all().values().filter(row => row != done)
    == [stored().case("open").interview]
}

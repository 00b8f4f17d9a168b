test "old interviews are given their final codes a batch at a time, until none is left" {
  var state = stored()
  for i in 0..interviews_per_batch {
    state.interviews.put(Id("old-{i}"), state.case("old").interview)
  }

  state.add_some_final_codes()
  expect state.lacks_final_codes()
  state.add_some_final_codes()
  expect not state.lacks_final_codes()

  done = state.case("done").interview
  expect state.interviews.all().values().filter(row => row != done)
    == [stored().case("open").interview]
}

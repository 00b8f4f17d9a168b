// Whether there's room for new work.
part of state

// Says whether something that takes `bytes` to store, and `reply` to answer, can be taken on. The
// data and the largest reply must fit in three fifths of memory. The store refuses any growth at
// three quarters, and what lies between is for the calls that are open.
fn State.has_room_for(self, bytes: Int, reply: Int, usage: Usage?) -> Bool {
  Usage { limit, lasting } = usage else return true

  // What's measured can't stand alone, since it wavers, and can be a third more after a restart.
  estimate = @questionnaires.sum_by(it => it.memory, every_row)
    + @interviews.sum_by(it => it.memory, every_row)
  spare = limit / 5 * 3 - max(estimate, lasting) - bytes
  reply <= spare and @every_reply_fits_in(spare)
}

// This runs for every `start`, so it only looks at the interviews that could be too large.
fn State.every_reply_fits_in(self, bytes: Int) -> Bool {
  in_doubt = @questionnaires.all_by(it => it.largest_reply).after(bytes).keys()
  in_doubt.all(questionnaire => {
    largest = @interviews.all_by(it => it.household_size).under(questionnaire).reversed().limit(1)
    largest.keys().all(id => {
      @read_case(id, (followed, row) => footprint.of_reply(followed, row) <= bytes) == true
    })
  })
}

fn no_room() -> Rejection {
  Rejection(
    :full,
    "there isn't the memory to take this on, so delete finished interviews or give the server more",
  )
}

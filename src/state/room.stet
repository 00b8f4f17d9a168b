// What the stored data takes of memory, for `memory.has_room_for` to judge new work by.
part of state

pub fn State.stored_footprint(self) -> Int {
  @questionnaires.sum_by(it => it.memory, every_row)
    + @interviews.sum_by(it => it.memory, every_row)
}

// This runs for every `start`, so it only looks at the interviews that could be too large.
pub fn State.every_reply_fits_in(self, bytes: Int) -> Bool {
  in_doubt = @questionnaires.all_by(it => it.largest_reply).after(bytes).keys()
  in_doubt.all(questionnaire => {
    largest = @interviews.all_by(it => it.household_size).under(questionnaire).reversed().limit(1)
    largest.keys().all(id => {
      @read_case(id, (followed, row) => footprint.of_reply(followed, row) <= bytes) == true
    })
  })
}

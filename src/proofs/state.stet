// The stored data starts out valid, and its rules prove that each change keeps it so.
part of state

pub proof fn new_state_is_valid() { claim State {}.is_valid() }

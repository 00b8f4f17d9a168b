// Has requests take turns at the memory that the stored data leaves.
import runtime
import server/listener

// In bytes. `lasting` is what the stored data takes, along with the gaps that deleting has left.
pub data Usage { limit: Int, lasting: Int }

// Returns none if memory has no limit.
pub fn usage() -> Usage? {
  Usage { limit: try runtime.read(:memory_limit), lasting: try runtime.read(:memory_long_lived) }
}

// The most that one request waits for, which is two thirds of what the data leaves. The listener
// gives out a little under three quarters of memory, and the connections hold some of that, so a
// wait for more might never end. A request that needs more is tried anyway, since an estimate is
// usually well over what's used.
fn largest_share() -> Size {
  Usage { limit, lasting } = usage() else return Size.largest()
  max(limit / 10 * 7 - lasting, 0) / 3 * 2
}

pub fn reserve(edit connection: listener.Connection, bytes: Size) {
  claim if succeeds {
    any largest_share() returned share {
      listener.Connection.reserve_memory(_, min(bytes, share)) returned _
    }
  }

  connection.reserve_memory(min(bytes, largest_share()))
}

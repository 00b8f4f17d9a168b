// Has requests take turns at the memory that the stored data leaves.
import runtime
import server/listener
import server/slots

// In bytes. `lasting` is what the stored data takes, along with the gaps that deleting has left.
pub data Usage { limit: Int, lasting: Int }

// Returns none if memory has no limit.
pub fn usage() -> Usage? {
  Usage { limit: try runtime.read(:memory_limit), lasting: try runtime.read(:memory_long_lived) }
}

// The most that one request waits for, which is two thirds of what the data leaves. The listener
// gives out a little under three quarters of memory, and the connections hold some of that, so a
// wait for more might never end. A request that needs more is tried anyway, since an estimate is
// usually well over what's used.
fn largest_share() -> Size {
  Usage { limit, lasting } = usage() else return Size.largest()
  max(limit / 10 * 7 - lasting, 0) / 3 * 2
}

// Runs `work` once its `bytes` fit in one share with the others' in `queue`, or else by itself.
pub fn in_turn<T, E>(queue: Str, bytes: Size, work: fn() -> T fails E | listener.EndReason) -> T {
  slots.run_when_free_by_size(queue, bytes, largest_share(), 30s, f: work)
    else fail listener.EndReason.full
}

// The listener doesn't reserve this much or less.
const max_unreserved = 64 << 10

// The memory for one request, which it holds until its reply is sent.
pub type Reservation { is_held: Bool = false }

pub fn Reservation.new() -> Reservation { Reservation {} }

// This only waits once, even if it's then asked for more. Requests that held some memory while they
// waited for more could each be waiting for the others.
pub fn Reservation.make(edit self, edit connection: listener.Connection, bytes: Size) {
  claim if succeeds and bytes > max_unreserved { @is_held }
  claim if @is_held and not old @is_held {
    any largest_share() returned share {
      listener.Connection.reserve_memory(_, min(bytes, share)) returned _
    }
  }

  if @is_held or bytes <= max_unreserved { return }

  // Large requests wait in a queue of ours, since the listener's crawls once it has a few hundred
  // in it. Ordinary ones go past them.
  if bytes <= largest_share() / 128 {
    connection.reserve_memory(bytes)
  } else {
    in_turn("replies", bytes, () => connection.reserve_memory(min(bytes, largest_share())))
  }

  @is_held = true
}

// The memory policy. Everything that's stored is held in memory, and requests share what it leaves.
// footprint.stet estimates what each thing takes. A request meets the policy in this order:
// 1. A long `define` waits its turn to be parsed (`in_turn_to_parse`).
// 2. A request about an interview waits for the memory that its reply will take (`Reservation`).
// 3. A `start` or a new `define` is only stored if it leaves room for the rest (`has_room_for`).
//
// The server library has two limits of its own. The store refuses any growth at three quarters of
// memory, and `config.has_memory_for_growth` stops the upgrade of old data at 70%.
import runtime
import server/listener
import server/slots
import ./footprint
import ./protocol
import ./state { State }

// ## The numbers

// The stored data and the largest reply must fit in this much of memory, or new work is refused.
// What lies between this and the store's limit is for the calls that are open.
const new_work_share = Fraction { numerator: 3, denominator: 5 }

// The stored data and the requests can count on this much of memory between them. The listener
// gives out a little under three quarters.
const usable_share = Fraction { numerator: 7, denominator: 10 }

// One request waits for at most this much of the usable memory that the data leaves. The
// connections hold some of that too, so a wait for more might never end.
const request_share = Fraction { numerator: 2, denominator: 3 }

// A request is ordinary if this many of its size would fit in the request budget at once. It takes
// a crowd of well over that to make them queue, so they needn't wait behind the large ones.
const ordinary_requests_at_once = 128

// The listener doesn't reserve this many bytes or fewer.
const max_unreserved = 64 << 10

// A line of up to this many bytes isn't worth reading twice, just to see whether it's a `define`.
const max_short_line = 4 << 10

const max_wait_for_turn = 30s

data Fraction { numerator: Int, denominator: Int }

fn Fraction.of(self, bytes: Int) -> Int { bytes / @denominator * @numerator }

// In bytes. `lasting` is what the stored data takes, along with the gaps that deleting has left.
pub data Usage { limit: Int, lasting: Int }

// Returns none if memory has no limit.
pub fn usage() -> Usage? {
  Usage { limit: try runtime.read(:memory_limit), lasting: try runtime.read(:memory_long_lived) }
}

// The most that one request waits for. One that needs more is tried anyway, since an estimate is
// usually well over what's used.
fn request_budget() -> Size {
  Usage { limit, lasting } = usage() else return Size.largest()
  request_share.of(max(usable_share.of(limit) - lasting, 0))
}

// ## Taking turns

// Runs `work` once its `bytes` fit in the budget with the others' in `queue`, or else by itself.
fn in_turn<T, E>(queue: Str, bytes: Size, work: fn() -> T fails E | listener.EndReason) -> T {
  slots.run_when_free_by_size(queue, bytes, request_budget(), max_wait_for_turn, f: work)
    else fail listener.EndReason.full
}

// A definition takes many times the size of its line, so only a few are parsed at once. They can't
// wait for a Reservation, since the lines that they hold might keep it from ever coming.
pub fn in_turn_to_parse<T, E>(line: [u8], work: fn() -> T fails E | listener.EndReason) -> T {
  if line.size <= max_short_line or not protocol.is_define(line) { return work() }
  in_turn("definitions", footprint.of_definition(line.size), work)
}

// ## Reserving for a reply

// The memory for one request, which it holds until its reply is sent.
pub type Reservation { is_held: Bool = false }

pub fn Reservation.new() -> Reservation { Reservation {} }

// This only waits once, even if it's then asked for more. Requests that held some memory while they
// waited for more could each be waiting for the others.
pub fn Reservation.make(edit self, edit connection: listener.Connection, bytes: Size) {
  claim if succeeds and bytes > max_unreserved { @is_held }
  claim if @is_held and not old @is_held {
    any request_budget() returned budget {
      listener.Connection.reserve_memory(_, min(bytes, budget)) returned _
    }
  }

  if @is_held or bytes <= max_unreserved { return }

  // Large requests wait in a queue of ours, since the listener's crawls once it has a few hundred
  // in it. Ordinary ones go past them.
  if bytes <= request_budget() / ordinary_requests_at_once {
    connection.reserve_memory(bytes)
  } else {
    in_turn("replies", bytes, () => connection.reserve_memory(min(bytes, request_budget())))
  }

  @is_held = true
}

// ## Room for new work

// Says whether something that takes `bytes` to store, and `reply` to answer, can be taken on.
pub fn has_room_for(state: State, bytes: Int, reply: Int, measured: Usage?) -> Bool {
  Usage { limit, lasting } = measured else return true

  // What's measured can't stand alone, since it wavers, and can be a third more after a restart.
  spare = new_work_share.of(limit) - max(state.stored_footprint(), lasting) - bytes
  reply <= spare and state.every_reply_fits_in(spare)
}

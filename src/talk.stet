// Handles one connection: it reads each request, and sends the reply.
import error
import net
import tasks
import server/auth_throttle
import server/config
import server/listener
import ./commands
import ./footprint
import ./limits { max_line_size, max_sign_in_size }
import ./memory { Reservation }
import ./outcome { Outcome }
import ./protocol { Reply, Request }
import ./rejection { Reason, Rejection }
import ./state { database }

pub const options: listener.Options = listener.Options {
  idle_timeout: 30s,  // until the client has signed in
  read_timeout: 30s,
  request_read_timeout: 30s,
  shutdown_timeout: 4s,
}

const stopped_message =
  "the server ran short of memory or had a fault, so a change may not have been saved"

pub fn handle_connection(edit connection: listener.Connection, tokens: config.Tokens) {
  // Nobody reads or changes anything without a valid token.
  claim before reserve_and_perform(_, _, _) { auth_throttle.verify_token_text returned :valid(_) }

  if not signs_in(edit connection, tokens) {
    return connection.send(
      error_line(:unauthorized, "the first line must be a sign_in with a valid token")
    )
  }

  connection.idle_timeout = 1h  // A connection may be quiet between calls.
  connection.send(Reply.ok.line())
  serve_requests(edit connection)
}

fn signs_in(edit connection: listener.Connection, tokens: config.Tokens) -> Bool {
  token = protocol.parse_token(connection.read_line(max_sign_in_size)) else return false
  auth_throttle.verify_token_text(connection.socket, token, tokens) is :valid(_)
}

fn serve_requests(edit connection: listener.Connection) {
  // A reply waits for its memory, since running out while it's made would end the connection.
  claim before Outcome.reply(outcome) {
    last Reservation.make(_, _, footprint.of_reply_after(outcome)) returned _
  }

  loop {
    connection.flush()      // The last reply mustn't wait for a request that has already arrived.
    connection.mark_idle()  // A shutdown doesn't wait for a connection that is between requests.
    line = connection.read_line(max_line_size)
    var reservation = Reservation()
    outcome = memory.in_turn_to_parse(line, () => {
      reserve_and_perform(protocol.parse(line), edit reservation, edit connection)
    }) catch e {
      match e {
        Rejection(rejection) => Outcome.rejected(rejection)
        listener.EndReason(reason) => fail reason

        // The requests behind this one may rely on it, so they mustn't run.
        error.Error(failure) => {
          Log.line("can't save a change: {failure}")
          return connection.send(error_line(:unavailable, "the change may not have been saved"))
        }
      }
    }

    // There was nothing to go by earlier, if the interview is new.
    reservation.make(edit connection, footprint.of_reply_after(outcome))
    connection.send(commands.compute(() => outcome.reply().line()))
  }
}

// The wait for memory comes before the interview is read, since a crowd of requests that each held
// a copy while they waited would leave no room for any of them.
pub fn reserve_and_perform(
  request: Request,
  edit reservation: Reservation,
  edit connection: listener.Connection,
) -> Outcome {
  claim before commands.perform(performed) { identical(performed, request) }
  claim if succeeds {
    any commands.perform(_) returned outcome { identical(outcome, result) }
  }

  if footprint.of_reply_before(request, database.state()) is some(bytes) {
    reservation.make(edit connection, bytes)
  }

  commands.perform(request)
}

pub fn send_goodbye(socket: net.Conn, reason: listener.EndReason) {
  match reason {
    :full => _ = Net.write(socket, error_line(:unavailable, "the server is too busy"))
    :too_long => _ = Net.write(socket, error_line(:bad_request, "the line is too long"))
    :stopped(:shutdown) | :draining | :idle | :closed | :aborted => {}

    // Any other stop comes as a request is read or worked on. If one ever came partway through a
    // reply, the two together wouldn't be valid JSON, so they couldn't be taken for an answer.
    :stopped(_) => {
      _ = Net.write(socket, error_line(:unavailable, stopped_message))
      let_client_finish(socket)
    }
  }
}

// A client that's still sending its line would be reset before it got to read the reply. The
// listener ends this after about 10 s.
fn let_client_finish(socket: net.Conn) {
  Net.shutdown(socket)
  loop {
    var discarded = List<u8>()
    if tasks.limit_waits(2s, () => Net.read(socket, edit discarded, 16 << 10)) is not :ok(_) {
      return
    }
  }
}

fn error_line(reason: Reason, message: Str) -> Text { Reply.of(Rejection(reason, message)).line() }

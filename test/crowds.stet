// Checks that each of many clients gets its reply, when there's only memory for a few at a time.
import tasks
import ./helpers/client { Client, ok, send_at_once, size_of }
import ./helpers/expectations { insist }
import ./helpers/requests { about, confirm, define, force_finish, question, roster, start }
import ./helpers/samples {
  complete, costly_lines, every_request, household, large_definition, long_name, numbered,
  open_large, plain_questions,
}
import ./helpers/server { kill, start_server }

fn main() {
  server = start_server("256M")
  check_fetches()
  check_each_request_from_a_crowd()
  check_long_queue()
  check_costly_lines()
  check_late_readers()
  kill(server)

  check_definitions_at_once(20, "256M", "twenty")
  check_definitions_at_once(200, "1G", "two-hundred")
}

fn check_fetches() {
  var client = Client()
  insist(client.send(define("large", plain_questions(1_000))) == ok, "it's defined")
  _ = client.send(start("done", "large", numbered("p", 50)))
  _ = complete(edit client, "done", 1_000, 50)
  for (count, kind, expected) in [
    (60, "status", "status"),
    (100, "status", "status"),
    (100, "finish", "records"),
  ] {
    replies = send_at_once(List.filled(count, about(kind, "done")))
    insist(replies.all(reply => reply == expected), "all {count} get their {expected}")
  }
}

// Whatever a crowd asks about the largest interview, each of them is told what one alone would be.
fn check_each_request_from_a_crowd() {
  var client = Client()
  open_large(edit client, "open")
  for (line, expected) in every_request("open") {
    replies = send_at_once(List.filled(100, line))
    insist(replies.all(reply => reply == expected), "all get {expected} for {line.first_bytes(80)}")
  }

  // Each of these changes what the replies behind it in the queue will take.
  confirms = numbered("p", 50).map(person => confirm("open", person, "odd", "True"))
  insist(send_at_once(confirms).all(reply => reply == "progress"), "all get progress for confirm")
  for kind in ["remove_person", "add_person"] {
    replies = send_at_once(numbered("p", 50)[1..].map(person => roster(kind, "open", person)))
    insist(replies.all(reply => reply == "progress"), "all get progress for {kind}")
  }
}

fn check_long_queue() {
  replies = send_at_once(List.filled(700, about("status", "done")))
  insist(replies.all(reply => reply == "status"), "a long queue keeps moving")
}

// These may be too much at once, but whoever loses out is told so, whatever they had asked.
fn check_costly_lines() {
  requests = (costly_lines() + every_request("open")).flat_map(sent => List.filled(15, sent))
  replies = send_at_once(requests.map(sent => sent.0))
  for at, (line, expected) in requests {
    insist(
      replies[at] == expected or replies[at] == "unavailable",
      "{line.first_bytes(80)} gets a reply",
    )
  }
}

// There's only memory for a few of these replies at a time, so the rest have to wait their turn.
fn check_late_readers() {
  var first = Client()
  _ = first.send(define("crowd", List.filled_by(1_000, i => question(long_name("q", i)))))
  _ = first.send(start("crowd", "crowd", household()))
  _ = first.send(force_finish("crowd"))
  ask = about("status", "crowd")
  status = first.send(ask)
  insist(size_of(status, "draft") == 50, "there's a status")

  var clients = List.filled_by(20, _ => Client())
  for edit client in clients { client.socket.add("{ask}\n".bytes) }

  // Replies pile up while nobody reads. The server drops a client that takes over 2 s to start.
  _ = tasks.sleep(500ms)
  tasks.each(edit clients, (_, client) => {
    insist(client.socket.next_line(edit client.lines), "nobody is cut off")
  })

  insist(clients.all(client => client.lines.line() == status.bytes), "everyone gets the status")
}

// Clients that define their questionnaire as they connect do this after a restart.
fn check_definitions_at_once(count: Size, memory: Str, data: Literal) {
  server = start_server(memory, data)
  replies = send_at_once(List.filled(count, large_definition("b0")))
  insist(replies.all(reply => reply == "ok" or reply == "unavailable"), "each define is answered")
  insist(replies.has("ok"), "it's defined")
  kill(server)
}

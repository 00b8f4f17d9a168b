// Checks the built server on data that it had more memory for when it was written.
import tasks
import ./helpers/client { Client, kind_of, ok }
import ./helpers/expectations { insist, promptly }
import ./helpers/requests { about, define, delete_questionnaire, roster, start }
import ./helpers/samples {
  complete, costly_lines, every_request, large_definition, numbered, open_large, plain_questions,
}
import ./helpers/server { kill, start_server }

fn main() {
  roomy = start_server()
  var client = Client()
  insist(client.send(define("large", plain_questions(1_000))) == ok, "it's defined")
  records = tasks.map(numbered("h", 18), id => {
    var caller = Client()
    _ = caller.send(start(id, "large", numbered("p", 50)))
    complete(edit caller, id, 1_000, 50)
  })

  open_large(edit client, "open")
  kill(roomy)

  // The estimate for one of these replies is more than the data leaves, though it does fit.
  cramped = start_server("128M")
  check_records_are_in_reach(records)
  kill(cramped)

  for memory in ["96M", "112M", "128M"] {
    server = start_server(memory)
    check_no_request_waits()
    kill(server)
  }

  for memory in ["56M", "64M", "72M"] {
    server = start_server(memory)
    check_too_little_memory()
    kill(server)
  }

  check_overfull()
}

fn check_records_are_in_reach(records: [Text]) {
  var client = Client()
  promptly("fetching all the records", () => {
    for at, id in numbered("h", 18) {
      client.insist_on("status", about("status", id))
      insist(client.send(about("finish", id)) == records[at], "{id} has its records")
    }
  })
}

// A request that fits beside the data is carried out, and never waits on an idle server.
fn check_no_request_waits() {
  var client = Client()
  requests = every_request("open") + [
    (roster("remove_person", "open", "p49"), "progress"),
    (roster("add_person", "open", "p49"), "progress"),
    (about("finish", "h0"), "records"),
  ]

  for (line, kind) in requests { promptly(line, () => client.insist_on(kind, line)) }
}

// A request that doesn't fit is told so at once.
fn check_too_little_memory() {
  for (line, expected) in every_request("open") + costly_lines() {
    var client = Client()
    reply = kind_of(promptly(line, () => client.send(line)))
    is_turned_away = reply == "unavailable" or (expected == "ok" and reply == "full")
    insist(reply == expected or is_turned_away, "{line.first_bytes(80)} gets a reply")
  }
}

// An earlier version took these 40 in 256 MB. They take over nine tenths of that after a restart.
fn check_overfull() {
  roomy = start_server(data: "overfull")
  var client = Client()
  for id in numbered("b", 40) { client.insist_on("ok", large_definition(id)) }
  kill(roomy)

  server = start_server("256M", "overfull")
  for (id, expected) in [("b0", "ok"), ("new", "full")] {
    client = Client()
    reply = kind_of(client.send(large_definition(id)))
    insist(reply == expected or reply == "unavailable", "defining {id} gets a reply")
  }

  // On a slow line, the server gives up on the request long before all of it has been sent.
  client = Client()
  for piece in large_definition("b0").bytes.chunks(20_000) {
    client.socket.add(piece)
    _ = tasks.sleep(50ms)
  }

  slowly = kind_of(client.send(""))
  insist(slowly == "ok" or slowly == "unavailable", "a slow sender gets a reply")

  client = Client()
  client.insist_on("ok", delete_questionnaire("b1"))
  kill(server)
}

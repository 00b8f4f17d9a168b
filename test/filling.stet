// Checks that the built server turns new work away while it can still finish and return the rest.
import ./helpers/client { Client, fill, kind_of, ok }
import ./helpers/expectations { insist, promptly }
import ./helpers/requests { about, define, roster, start }
import ./helpers/samples { complete, large_definition, numbered, plain_questions }
import ./helpers/server { kill, start_server }

fn main() {
  check_open_calls()
  check_joining()
  check_largest_records()
  check_largest_definitions()
}

// Returns the reply to the `start` if that's refused, and otherwise the records.
fn interview(edit client: Client, id: Str, questions: Size, people: Size) -> Text {
  started = client.send(start(id, "survey", numbered("p", people)))
  if kind_of(started) == "progress" {
    complete(edit client, id, questions, people)
  } else {
    started
  }
}

fn check_open_calls() {
  server = start_server("64M", "calls")
  var client = Client()
  six = numbered("p", 6)
  insist(client.send(define("survey", plain_questions(100))) == ok, "it's defined")
  for id in numbered("open", 20) { _ = client.send(start(id, "survey", six)) }
  count = fill(i => interview(edit client, "h{i}", 100, 6))
  insist(count >= 800, "800 fit, and not just {count}")

  client.insist_on("not_found", about("status", "h{count}"))
  insist(kind_of(client.send(start("h0", "survey", six))) == "exists", "a taken id is the reason")
  insist(client.send(define("survey", plain_questions(100))) == ok, "it can be defined again")
  for id in numbered("open", 20) { _ = complete(edit client, id, 100, 6) }

  // Deleting every other one frees hardly a page.
  for i in 0..count by 2 { client.insist_on("ok", about("delete_interview", "h{i}")) }
  insist(
    kind_of(client.send(start("h{count}", "survey", six))) == "progress",
    "deleting makes room",
  )
  kill(server)
}

// Someone who joins is part of an open call, so only the size of a household can keep them out.
fn check_joining() {
  server = start_server("64M", "joining")
  var client = Client()
  insist(client.send(define("survey", plain_questions(100))) == ok, "it's defined")
  _ = fill(i => client.send(start("h{i}", "survey", numbered("p", 49))))

  client.insist_on("progress", roster("add_person", "h0", "p49"))
  refusal = client.send(roster("add_person", "h0", "p50"))
  insist(kind_of(refusal) == "full", "the household is full")
  insist(refusal.contains("a household can have 50 people"), "its size is the reason")
  kill(server)
}

fn check_largest_records() {
  first = start_server("128M", "largest")
  var client = Client()
  insist(client.send(define("survey", plain_questions(1_000))) == ok, "it's defined")
  count = fill(i => interview(edit client, "h{i}", 1_000, 50))
  insist(count >= 4, "4 fit, and not just {count}")
  check_every_fetch_is_whole(count)
  kill(first)

  second = start_server("128M", "largest")
  check_every_fetch_is_whole(count)
  kill(second)
}

fn check_every_fetch_is_whole(count: Size) {
  var client = Client()
  for id in numbered("h", count) {
    for kind in ["status", "finish"] {
      reply = promptly(kind, () => client.send(about(kind, id)))
      insist(reply.count(":1") == 50_000, "{kind} has {id}'s records")
    }
  }
}

fn check_largest_definitions() {
  server = start_server("256M", "definitions")
  var client = Client()
  _ = fill(i => client.send(large_definition("b{i}")))
  client.insist_on("ok", large_definition("b0"))
  client.insist_on("full", large_definition("new"))
  kill(server)
}

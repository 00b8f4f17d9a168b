// Checks that each of many clients gets its reply, when there's only memory for a few at a time.
import ./harness {
  about, Client, insist, kill, numbered, ok, plain_questions, send_at_once, start_server,
}

fn main() {
  server = start_server("256M")
  check_fetches()
  kill(server)
}

fn check_fetches() {
  var client = Client()
  insist(client.define("large", plain_questions(1_000)) == ok, "it's defined")
  _ = client.start("done", "large", numbered("p", 50))
  _ = client.complete("done", 1_000, 50)
  for (count, kind, expected) in [
    (60, "status", "status"),
    (100, "status", "status"),
    (100, "finish", "records"),
  ] {
    replies = send_at_once(List.filled(count, about(kind, "done")))
    insist(replies.all(reply => reply == expected), "all {count} get their {expected}")
  }
}

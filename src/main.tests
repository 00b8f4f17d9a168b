// These tests run the real main on a simulated network, disk and clock.
import json
import server/scenarios { checkpoint, power_loss, send_sigterm, set_disk_fault, start, write_bytes }

with scenarios

const ok = `{"type":"ok"}`
const ages = `{"questions":[{"name":"age","min":0,"max":120}]}`

fn with_server(scenario: fn()) {
  scenarios.run(main, settings: ["--listen", "127.0.0.1:8090"], scenario)
}

// Sends a request on the named connection, which stays open. Returns the reply, which is empty if
// there wasn't one.
fn send(request: Str, on: Str = "client") -> Text {
  write_bytes(on, "{request}\n", 10s).bytes().utf8_lossy().trim_end()
}

fn define(id: Str, definition: Str) -> Text {
  `{"type":"define","questionnaire":"` + id + `","definition":` + definition + "}"
}

fn reason_of(reply: Str) -> Text { json.parse(reply).at("reason").text() }

test "a questionnaire can be sent again but not changed, even after a power failure" {
  with_server(() => {
    expect send(define("ages", ages)) == ok
    power_loss()
    start([])
    expect reason_of(send(define("ages", ages.replace("120", "99")), on: "later")) == "exists"
    expect send(define("ages", ages), on: "later") == ok
  })
}

test "a bad request is explained, and the connection carries on" {
  with_server(() => {
    for request in ["", "hello", "\{}", `{"type":"dance"}`, define("a b", ages)] {
      expect reason_of(send(request)) == "bad_request"
    }

    expect send(define("ages", ages.replace("min", "least"))).contains("definition.questions[0]")
    expect reason_of(send(define("ages", ages.replace(":0", ":-1")))) == "bad_questionnaire"
    expect send(define("ages", ages)) == ok
  })
}

test "when a change can't be saved, the requests behind it aren't run" {
  with_server(() => {
    set_disk_fault(:full)
    reply = write_bytes("client", define("ages", ages) + "\nhello\n", 10s)
    expect reason_of(reply.bytes().utf8_lossy()) == "unavailable"
    expect reply.is_closed()
  })
}

test "a shutdown doesn't wait for an idle client" {
  with_server(() => {
    expect send(define("ages", ages)) == ok
    since = checkpoint()
    send_sigterm()
    expect since.exit_codes() == [0]
    expect checkpoint().at - since.at < 1000
  })
}

// Signing in, and how a connection's requests and replies follow one another.
import server/scenarios { checkpoint, send_sigterm, set_disk_fault, wait, write_bytes }
import /src/main { with_server }
import ./helpers/client { send, sign_in, start_interview, token }
import ./helpers/replies { is_progress, ok, reason_of }
import ./helpers/requests { answer, define, force_finish, status }
import ./helpers/surveys { ages }

with scenarios

// ## Signing in

test "a client that doesn't sign in is turned away, and its later lines aren't run" {
  greeting = each(`{"type":"sign_in","token":"guess"}`, `{"type":"sign_in"}`, "hello", force_finish)
  with_server(() => {
    start_interview(ages)
    reply = write_bytes("stranger", "{greeting}\n{force_finish}\n", 1s)
    expect reason_of(reply.bytes().utf8_lossy()) == "unauthorized"
    expect reply.is_closed()
    expect is_progress(send(answer("ann", "age", "40")))
  })
}

test "a sign_in is read like any other request, with no unknown or repeated field" {
  extra = each(`"read_only":true`, `"token":"guess"`)
  with_server(() => {
    expect reason_of(send("\{\"type\":\"sign_in\",\"token\":\"{token}\",{extra}}", on: "other"))
      == "unauthorized"
  })
}

test "a client can begin its stream with a byte-order mark" {
  with_server(() => {
    expect send("\u{feff}\{\"type\":\"sign_in\",\"token\":\"{token}\"}", on: "other") == ok
  })
}

test "a stranger is told the same thing, whatever is stored and however close their guess" {
  guess = each("", token.first_bytes(31), "{token}0", token.upper_ascii(), "center:{token}")
  has_interview = each(true, false)
  with_server(() => {
    if has_interview { start_interview(ages) }
    expect send("\{\"type\":\"sign_in\",\"token\":\"{guess}\"}\n{status}", on: "stranger")
      == `{"type":"error","reason":"unauthorized","message":"the first line must be a sign_in with a valid token"}`
  })
}

test "only a client that has signed in can keep a quiet connection" {
  with_server(() => {
    expect not write_bytes("stranger", "", 1s).is_closed()
    wait(2m)
    expect write_bytes("stranger", "", 1s).is_closed()
    expect send(define("ages", ages)) == ok
  })
}

// ## Requests and replies

test "a bad request is explained, and the connection carries on" {
  with_server(() => {
    for request in ["", "hello", "\{}", `{"type":"dance"}`, define("a b", ages)] {
      expect reason_of(send(request)) == "bad_request"
    }

    expect send(define("ages", ages.replace("min", "least"))).contains("definition.questions[0]")
    expect reason_of(send(define("ages", ages.replace(":0", ":-1")))) == "bad_questionnaire"
    expect send(define("ages", ages)) == ok
  })
}

test "when a change can't be saved, the requests behind it aren't run" {
  with_server(() => {
    set_disk_fault(:full)
    reply = write_bytes("client", define("ages", ages) + "\nhello\n", 10s)
    expect reason_of(reply.bytes().utf8_lossy()) == "unavailable"
    expect reply.is_closed()
  })
}

test "while the disk is failing, every request still gets a reply" {
  with_server(() => {
    start_interview(ages)
    set_disk_fault(each(:full, :error))
    for age in 0..5 {
      sign_in("client-{age}")
      expect reason_of(send(answer("ann", "age", "{age}"), on: "client-{age}")) == "unavailable"
    }
  })
}

test "a reply doesn't wait for the requests that were sent behind it" {
  with_server(() => {
    start_interview(ages)
    set_disk_fault(:slow(1s))
    requests = List.filled_by(3, age => answer("ann", "age", "{age}") + "\n").join("")
    for sent in [requests, "", ""] {
      replies = write_bytes("client", sent, 10s).bytes().utf8_lossy().lines().map(is_progress)
      expect replies == [true]
    }
  })
}

test "a shutdown doesn't wait for an idle client" {
  with_server(() => {
    expect send(define("ages", ages)) == ok
    since = checkpoint()
    send_sigterm()
    expect since.exit_codes() == [0]
    expect checkpoint().at - since.at < 1000
  })
}

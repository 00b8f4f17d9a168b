// Talks to the server in a scene, on the connection "client" unless another is named.
import json
import server/scenarios { power_loss, start, write_bytes }
import ./replies { field, is_progress, ok }
import ./requests { answer, define, explain, status }

pub const token = "0123456789abcdef0123456789abcdef"

// Sends a request on the named connection, which stays open. Returns the reply, which is empty if
// there wasn't one.
pub fn send(request: Str, on: Str = "client") -> Text {
  write_bytes(on, "{request}\n", 10s).bytes().utf8_lossy().trim_end()
}

pub fn sign_in(connection: Str) {
  expect send(`{"type":"sign_in","token":"` + token + `"}`, on: connection) == ok
}

// Cuts the power, which loses whatever wasn't synced, and then starts and signs in again.
pub fn restart() {
  power_loss()
  scenarios.close("client")
  start([])
  sign_in("client")
}

// Starts the interview "h". `people` is JSON.
pub fn start_interview(definition: Str, people: Str = `["ann","bo"]`) {
  expect send(define("survey", definition)) == ok
  expect is_progress(
    send(`{"type":"start","interview":"h","questionnaire":"survey","people":` + people + "}")
  )
}

// Enters a person's answers, such as "age=41 works=yes". Returns the last reply.
pub fn enter(person: Str, answers: Str) -> Text {
  var reply = ""
  for given in answers.words() {
    (question, some(value)) = given.cut('=') else panic("an answer has an =")
    reply = send(answer(person, question, if value[0].is_digit() { value } else { "\"{value}\"" }))
    expect is_progress(reply)
  }

  reply
}

// Returns everyone's codes in the draft, such as "2 1, 2 -9" for two people and two questions.
pub fn codes_for(questions: Str, on: Str = "client") -> Text {
  json.parse(send(status, on))
    .at("draft")
    .items()
    .map(record => questions.words().map(name => record.at("codes").at(name).json()).join(" "))
    .join(", ")
}

// Returns a check's explanation, such as "tenure=1 ann.age=40".
pub fn behind(check: Str, person: Str) -> Text {
  json.parse(send(explain(check, person)))
    .at("answers")
    .items()
    .map(item => {
      whose = if item.at("person").opt_text() is some(id) { "{id}." } else { "" }
      "{whose}{item.at("question").text()}={item.at("code").int()}"
    })
    .join(" ")
}

pub fn confirmed(on: Str = "client") -> Text { field(send(status, on), "confirmed") }

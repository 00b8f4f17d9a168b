// Writes each kind of request as a line of JSON.
import json

fn request(kind: Str, fields: Str) -> Text { "\{\"type\":\"{kind}\",{fields}}" }

pub fn sign_in(token: Str) -> Text { request("sign_in", "\"token\":\"{token}\"") }

// ## Questionnaires

pub fn question(name: Str) -> Text { "\{\"name\":\"{name}\",\"min\":0,\"max\":999999999999}" }

pub fn rule(name: Str, condition: Str) -> Text {
  "\{\"name\":\"{name}\",\"conflict_if\":\"{condition}\"}"
}

pub fn soft_rule(name: Str, condition: Str) -> Text {
  rule(name, condition).replace("}", `,"soft":true}`)
}

pub fn define(id: Str, questions: [Text], checks: [Text] = []) -> Text {
  lists = "\"questions\":[{questions.join(",")}],\"checks\":[{checks.join(",")}]"
  request("define", "\"questionnaire\":\"{id}\",\"definition\":\{{lists}}")
}

pub fn delete_questionnaire(id: Str) -> Text {
  request("delete_questionnaire", "\"questionnaire\":\"{id}\"")
}

// ## Interviews

pub fn start(id: Str, questionnaire: Str, people: List<Text>) -> Text {
  request(
    "start",
    "\"interview\":\"{id}\",\"questionnaire\":\"{questionnaire}\",\"people\":{json.encode(people)}",
  )
}

// A `status`, a `finish` or a `delete_interview`.
pub fn about(kind: Str, interview: Str) -> Text { request(kind, "\"interview\":\"{interview}\"") }

pub fn force_finish(interview: Str) -> Text {
  request("finish", "\"interview\":\"{interview}\",\"force\":true")
}

fn member(interview: Str, person: Str) -> Text {
  "\"interview\":\"{interview}\",\"person\":\"{person}\""
}

// An `add_person` or a `remove_person`.
pub fn roster(kind: Str, interview: Str, person: Str) -> Text {
  request(kind, member(interview, person))
}

// `value` is JSON.
pub fn answer(interview: Str, person: Str, name: Str, value: Str) -> Text {
  request("answer", "{member(interview, person)},\"question\":\"{name}\",\"value\":{value}")
}

pub fn clear(interview: Str, person: Str, name: Str) -> Text {
  request("clear", "{member(interview, person)},\"question\":\"{name}\"")
}

// Copies from the first of the people to the rest.
pub fn copy_to_all(interview: Str, questions: List<Text>, people: [Text]) -> Text {
  lists = "\"to\":{json.encode(copy people[1..])},\"questions\":{json.encode(questions)}"
  request("copy", "\"interview\":\"{interview}\",\"from\":\"{people[0]}\",{lists}")
}

pub fn explain(interview: Str, person: Str, check: Str) -> Text {
  request("explain", "{member(interview, person)},\"check\":\"{check}\"")
}

pub fn confirm(interview: Str, person: Str, check: Str, note: Str) -> Text {
  request(
    "confirm",
    "{member(interview, person)},\"check\":\"{check}\",\"note\":{json.quote(note)}",
  )
}

pub fn unconfirm(interview: Str, person: Str, check: Str) -> Text {
  request("unconfirm", "{member(interview, person)},\"check\":\"{check}\"")
}

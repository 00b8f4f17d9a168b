// The requests that the scenes send. Those about an interview are about "h".
import json

pub const finish = `{"type":"finish","interview":"h"}`
pub const force_finish = `{"type":"finish","interview":"h","force":true}`
pub const status = `{"type":"status","interview":"h"}`

pub fn define(id: Str, definition: Str) -> Text {
  `{"type":"define","questionnaire":"` + id + `","definition":` + definition + "}"
}

pub fn roster(change: Str, person: Str) -> Text {
  "\{\"type\":\"{change}_person\",\"interview\":\"h\",\"person\":\"{person}\"}"
}

// Whatever is for the household has "" as its person.
fn whose(person: Str) -> Text {
  if person.is_empty() { "" } else { ",\"person\":\"{person}\"" }
}

// `value` is JSON.
pub fn answer(person: Str, question: Str, value: Str) -> Text {
  `{"type":"answer","interview":"h"`
    + "{whose(person)},\"question\":\"{question}\",\"value\":{value}}"
}

pub fn clear(person: Str, question: Str) -> Text {
  `{"type":"clear","interview":"h"` + "{whose(person)},\"question\":\"{question}\"}"
}

// Each list has spaces between its names.
pub fn copy_to(people: Str, questions: Str, from: Str = "ann") -> Text {
  to = json.encode(people.words().map(word => Text(word)))
  names = json.encode(questions.words().map(word => Text(word)))
  "\{\"type\":\"copy\",\"interview\":\"h\",\"from\":\"{from}\",\"to\":{to},\"questions\":{names}}"
}

// The members that name a check.
pub fn topic(check: Str, person: Str) -> Text { "\"check\":\"{check}\"{whose(person)}" }

pub fn explain(check: Str, person: Str) -> Text {
  `{"type":"explain","interview":"h",` + topic(check, person) + "}"
}

// An item of `confirmed`.
pub fn noted(check: Str, person: Str, note: Str = "Two jobs") -> Text {
  "\{{topic(check, person)},\"note\":{json.quote(note)}}"
}

pub fn confirm(check: Str, person: Str, note: Str = "Two jobs") -> Text {
  `{"type":"confirm","interview":"h",` + noted(check, person, note)[1..]
}

pub fn unconfirm(check: Str, person: Str) -> Text {
  `{"type":"unconfirm","interview":"h",` + topic(check, person) + "}"
}

// Reads the server's replies.
import json

pub const ok = `{"type":"ok"}`

pub fn is_progress(reply: Str) -> Bool { reply.starts_with(`{"type":"progress",`) }

pub fn field(reply: Str, name: Str) -> Text { json.parse(reply).at(name).json() }

pub fn set_in(reply: Str, name: Str) -> Set<Text> {
  Set.of(json.parse(reply).at(name).items().map(item => item.json()))
}

pub fn records_in(reply: Str) -> Text { field(reply, "records") }

pub fn reason_of(reply: Str) -> Text { json.parse(reply).at("reason").text() }

// Returns the names of the checks that a reply flags.
pub fn flagged_in(reply: Str) -> Text {
  json.parse(reply)
    .at("warnings")
    .items()
    .filter(warning => warning.at("type").text() == "conflict")
    .map(warning => warning.at("check").text())
    .join(" ")
}

// The change raised no warning, and withdrew none.
pub fn is_quiet(reply: Str) -> Bool {
  field(reply, "raised") == "[]" and field(reply, "withdrawn") == "[]"
}

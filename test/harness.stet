// What the scripts use to start the built server and talk to it.
import exec
import json
import net
import settings
import streams

const token = "0123456789abcdef0123456789abcdef"
pub const ok = `{"type":"ok"}`

pub fn insist(is_true: Bool, what: Str) {
  if not is_true { panic("expected that {what}") }
}

fn port() -> net.Port { settings.port("PORT") else panic("PORT isn't set") }

pub fn start_server(memory: Str? = none) -> exec.Child {
  program = Env.get("PROGRAM") else panic("PROGRAM isn't set")
  command = exec.any_program(program, ["--listen", "127.0.0.1:{port()}"])
  var env: List<exec.Variable> = [exec.Variable { name: "TOKENS", value: "center:{token}" }]
  if memory is some(limit) {
    env.push(exec.Variable { name: "STET_MEMORY", value: limit })
  }

  :started(server) = exec.start(command, exec.Start { output: :pipe, error: :inherit, env })
    else panic("the server didn't start")
  insist(Exec.stream(server, :output)?.next() is not none, "the server is listening")
  server
}

// ## A client

pub type Client { pub socket: net.Conn, pub lines: streams.LineReader }

pub fn Client.new() -> Client {
  var client = Client {
    socket: net.connect("127.0.0.1", port()),
    lines: streams.LineReader.new_fail_fast(max_line_bytes: 64 << 20),
  }

  insist(client.send("sign_in", "\"token\":\"{token}\"") == ok, "the token is accepted")
  client
}

pub fn request(kind: Str, fields: Str) -> Text { "\{\"type\":\"{kind}\",{fields}}" }

pub fn Client.send(edit self, kind: Str, fields: Str) -> Text { @send_line(request(kind, fields)) }

pub fn Client.send_line(edit self, line: Str) -> Text {
  @socket.add("{line}\n".bytes)
  insist(@socket.next_line(edit @lines), "there's a reply")
  @lines.line().utf8_lossy()
}

pub fn Client.define(edit self, id: Str, questions: [Text], checks: [Text] = []) -> Text {
  @send_line(definition(id, questions, checks))
}

pub fn definition(id: Str, questions: [Text], checks: [Text] = []) -> Text {
  lists = "\"questions\":[{questions.join(",")}],\"checks\":[{checks.join(",")}]"
  request("define", "\"questionnaire\":\"{id}\",\"definition\":\{{lists}}")
}

pub fn Client.start(edit self, id: Str, questionnaire: Str, people: List<Text>) -> Text {
  @send(
    "start",
    "\"interview\":\"{id}\",\"questionnaire\":\"{questionnaire}\",\"people\":{json.encode(people)}",
  )
}

pub fn place(interview: Str, person: Str, name: Str) -> Text {
  "\"interview\":\"{interview}\",\"person\":\"{person}\",\"question\":\"{name}\""
}

pub fn topic(interview: Str, person: Str, check: Str) -> Text {
  "\"interview\":\"{interview}\",\"person\":\"{person}\",\"check\":\"{check}\""
}

pub fn Client.answer(edit self, interview: Str, person: Str, name: Str, value: Int) -> Text {
  @send("answer", "{place(interview, person, name)},\"value\":{value}")
}

pub fn question(name: Str) -> Text { "\{\"name\":\"{name}\",\"min\":0,\"max\":999999999999}" }

pub fn rule(name: Str, condition: Str) -> Text {
  "\{\"name\":\"{name}\",\"conflict_if\":\"{condition}\"}"
}

pub fn size_of(reply: Str, list: Str) -> Int { json.parse(reply).at(list).items().count() }

pub fn is_error(reply: Str, reason: Str) -> Bool {
  reply.starts_with("\{\"type\":\"error\",\"reason\":\"{reason}\"")
}

pub fn long_name(prefix: Str, number: Int) -> Text { "{prefix}{number}".pad_end(32, '_') }

pub fn long_id(number: Int) -> Text { "{number}".pad_end(64, '_') }

pub fn household() -> List<Text> { List.filled_by(50, i => long_id(i)) }

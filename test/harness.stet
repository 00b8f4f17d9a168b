// What the scripts use to start the built server and talk to it.
import exec
import json
import net
import settings
import streams
import tasks

const token = "0123456789abcdef0123456789abcdef"
pub const ok = `{"type":"ok"}`

pub fn insist(is_true: Bool, what: Str) {
  if not is_true { panic("expected that {what}") }
}

// Insists that `work` doesn't wait for memory, which would take up to 30 s.
pub fn promptly<T, E>(what: Str, work: fn() -> T fails E) -> T {
  began = Clock.monotonic()
  done = work()
  insist(Clock.monotonic() - began < 5s, "{what.first_bytes(80)} doesn't wait")
  done
}

fn port() -> net.Port { settings.port("PORT") else panic("PORT isn't set") }

pub fn start_server(memory: Str? = none, data: Literal = "data") -> exec.Child {
  program = Env.get("PROGRAM") else panic("PROGRAM isn't set")
  command = exec.any_program(program, ["--listen", "127.0.0.1:{port()}", "--data", data])
  var env: List<exec.Variable> = [exec.Variable { name: "TOKENS", value: "center:{token}" }]
  if memory is some(limit) {
    env.push(exec.Variable { name: "STET_MEMORY", value: limit })
  }

  :started(server) = exec.start(command, exec.Start { output: :pipe, error: :inherit, env })
    else panic("the server didn't start")
  insist(Exec.stream(server, :output)?.next() is not none, "the server is listening")
  server
}

pub fn kill(take server: exec.Child) { _ = exec.stop(server, :kill, 10s) }

pub fn stops_cleanly(take server: exec.Child) -> Bool {
  exec.stop(server, :term, 10s) is :exited(0)
}

// ## A client

pub type Client { pub socket: net.Conn, pub lines: streams.LineReader }

pub fn Client.new() -> Client {
  var client = Client {
    socket: net.connect("127.0.0.1", port()),
    lines: streams.LineReader.new_fail_fast(max_line_bytes: 64 << 20),
  }

  insist(client.send(sign_in(token)) == ok, "the token is accepted")
  client
}

pub fn Client.send(edit self, line: Str) -> Text {
  @socket.add("{line}\n".bytes)
  insist(@socket.next_line(edit @lines), "there's a reply")
  @lines.line().utf8_lossy()
}

pub fn Client.insist_on(edit self, kind: Str, line: Str) {
  reply = @send(line)
  insist(
    kind_of(reply) == kind,
    "{line.first_bytes(80)} gets {kind}, and not {reply.first_bytes(120)}",
  )
}

// Returns a reply's type, or its reason if it's an error. This reads just the start, since a reply
// can take megabytes, and a crowd gets hundreds.
pub fn kind_of(reply: Str) -> Text {
  rest = reply.strip_prefix(`{"type":"error","reason":"`)
    else reply.strip_prefix(`{"type":"`)
    else panic("a reply begins with its type")
  (kind, _) = rest.cut('"')
  kind
}

pub fn size_of(reply: Str, list: Str) -> Int { json.parse(reply).at(list).items().count() }

// ## Requests

fn request(kind: Str, fields: Str) -> Text { "\{\"type\":\"{kind}\",{fields}}" }

pub fn sign_in(secret: Str) -> Text { request("sign_in", "\"token\":\"{secret}\"") }

pub fn question(name: Str) -> Text { "\{\"name\":\"{name}\",\"min\":0,\"max\":999999999999}" }

pub fn rule(name: Str, condition: Str) -> Text {
  "\{\"name\":\"{name}\",\"conflict_if\":\"{condition}\"}"
}

pub fn soft_rule(name: Str, condition: Str) -> Text {
  rule(name, condition).replace("}", `,"soft":true}`)
}

pub fn define(id: Str, questions: [Text], checks: [Text] = []) -> Text {
  lists = "\"questions\":[{questions.join(",")}],\"checks\":[{checks.join(",")}]"
  request("define", "\"questionnaire\":\"{id}\",\"definition\":\{{lists}}")
}

pub fn delete_questionnaire(id: Str) -> Text {
  request("delete_questionnaire", "\"questionnaire\":\"{id}\"")
}

pub fn start(id: Str, questionnaire: Str, people: List<Text>) -> Text {
  request(
    "start",
    "\"interview\":\"{id}\",\"questionnaire\":\"{questionnaire}\",\"people\":{json.encode(people)}",
  )
}

// A `status`, a `finish` or a `delete_interview`.
pub fn about(kind: Str, interview: Str) -> Text { request(kind, "\"interview\":\"{interview}\"") }

pub fn force_finish(interview: Str) -> Text {
  request("finish", "\"interview\":\"{interview}\",\"force\":true")
}

fn member(interview: Str, person: Str) -> Text {
  "\"interview\":\"{interview}\",\"person\":\"{person}\""
}

// An `add_person` or a `remove_person`.
pub fn roster(kind: Str, interview: Str, person: Str) -> Text {
  request(kind, member(interview, person))
}

// `value` is JSON.
pub fn answer(interview: Str, person: Str, name: Str, value: Str) -> Text {
  request("answer", "{member(interview, person)},\"question\":\"{name}\",\"value\":{value}")
}

pub fn clear(interview: Str, person: Str, name: Str) -> Text {
  request("clear", "{member(interview, person)},\"question\":\"{name}\"")
}

// Copies from the first of the people to the rest.
pub fn copy_to_all(interview: Str, questions: List<Text>, people: [Text]) -> Text {
  lists = "\"to\":{json.encode(copy people[1..])},\"questions\":{json.encode(questions)}"
  request("copy", "\"interview\":\"{interview}\",\"from\":\"{people[0]}\",{lists}")
}

pub fn explain(interview: Str, person: Str, check: Str) -> Text {
  request("explain", "{member(interview, person)},\"check\":\"{check}\"")
}

pub fn confirm(interview: Str, person: Str, check: Str, note: Str) -> Text {
  request(
    "confirm",
    "{member(interview, person)},\"check\":\"{check}\",\"note\":{json.quote(note)}",
  )
}

pub fn unconfirm(interview: Str, person: Str, check: Str) -> Text {
  request("unconfirm", "{member(interview, person)},\"check\":\"{check}\"")
}

// ## The longest names

pub fn long_name(prefix: Str, number: Int) -> Text { "{prefix}{number}".pad_end(32, '_') }

pub fn long_id(number: Int) -> Text { "{number}".pad_end(64, '_') }

pub fn household() -> List<Text> { List.filled_by(50, i => long_id(i)) }

// ## Plain interviews, of p0, p1 and so on, who answer 1 to q0, q1 and so on

pub fn numbered(prefix: Str, count: Size) -> List<Text> {
  List.filled_by(count, i => "{prefix}{i}")
}

pub fn plain_questions(count: Size) -> List<Text> {
  numbered("q", count).map(name => "\{\"name\":\"{name}\",\"min\":0,\"max\":120}")
}

// A large household steps out while p0 answers, since each reply about all of it takes a while.
pub fn Client.answer_all(edit self, interview: Str, questions: Size, people: Size) {
  absent: List<Text> = if questions * people > 10_000 {
    copy numbered("p", people)[1..]
  } else {
    []
  }

  for person in absent {
    @insist_on("progress", roster("remove_person", interview, person))
  }

  for name in numbered("q", questions) {
    @insist_on("progress", answer(interview, "p0", name, "1"))
  }

  for person in absent {
    @insist_on("progress", roster("add_person", interview, person))
  }

  @insist_on("progress", copy_to_all(interview, numbered("q", questions), numbered("p", people)))
}

// Returns the records.
pub fn Client.complete(edit self, interview: Str, questions: Size, people: Size) -> Text {
  @answer_all(interview, questions, people)
  records = @send(about("finish", interview))
  insist(records.count(":1") == questions * people, "{interview} finishes with every answer")
  records
}

// Starts the largest interview, and answers it in full. Its soft check holds for everyone.
pub fn Client.open_large(edit self, interview: Str) {
  soft = soft_rule("odd", "q0 > 0")
  insist(@send(define("checked", plain_questions(1_000), [soft])) == ok, "it's defined")
  _ = @send(start(interview, "checked", numbered("p", 50)))
  @answer_all(interview, 1_000, 50)
}

// Returns each kind of request about such an interview, with the kind of its reply. In this order,
// they leave it as it was, and each can be repeated.
pub fn every_request(interview: Str) -> List<(Text, Text)> {
  [
    (about("status", interview), "status"),
    (explain(interview, "p0", "odd"), "explanation"),
    (confirm(interview, "p0", "odd", "True"), "progress"),
    (unconfirm(interview, "p0", "odd"), "progress"),
    (clear(interview, "p1", "q9"), "progress"),
    (answer(interview, "p1", "q9", "2"), "progress"),
    (copy_to_all(interview, numbered("q", 1_000), numbered("p", 50)), "progress"),
    (about("finish", interview), "unresolved"),
  ]
}

// Sends each line on a connection of its own, all at once, and returns the kind of each reply.
pub fn send_at_once(lines: [Text]) -> List<Text> {
  var clients = lines.map(_ => Client())
  began = Clock.monotonic()
  tasks.each(edit clients, (at, client) => { _ = client.send(lines[at]) })
  insist(Clock.monotonic() - began < 20s, "nobody is left waiting")
  clients.map(client => kind_of(client.lines.line().utf8_lossy()))
}

// A line of 818 KB, with 1,000 questions of 90 choices.
pub fn large_definition(id: Str) -> Text {
  choices = List.filled_by(90, i => "\"c{i}\":{i}").join(",")
  define(id, numbered("q", 1_000).map(name => "\{\"name\":\"{name}\",\"choices\":\{{choices}}}"))
}

// Returns the lines that take the most memory to read, with the kind of reply that each has.
pub fn costly_lines() -> List<(Text, Text)> {
  long_sum = rule("c", "{"q0+".repeat(340_000)}q0 > 0")
  [
    (large_definition("costly"), "ok"),
    (define("sum", plain_questions(1), [long_sum]), "bad_questionnaire"),
    (start("x", "large", List.filled(260_000, Text("p"))), "exists"),
    (answer("none", "p0", "q0", "[{"0,".repeat(500_000)}0]"), "not_found"),
  ]
}

// Calls `add` with 0, 1 and so on until it's refused, and returns how many were accepted.
pub fn fill<E>(add: fn(Size) -> Text fails E) -> Size {
  var count = 0
  loop {
    reply = add(count)
    if kind_of(reply) == "full" and reply.contains("delete finished interviews") { return count }
    insist(
      not reply.starts_with(`{"type":"error"`),
      "number {count} isn't refused with {reply.first_bytes(120)}",
    )
    count += 1
  }
}

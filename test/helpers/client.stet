// Talks to the built server, and reads its replies.
import json
import net
import streams
import tasks
import ./expectations { insist }
import ./requests { sign_in }
import ./server { port, token }

pub const ok = `{"type":"ok"}`

pub type Client { pub socket: net.Conn, pub lines: streams.LineReader }

pub fn Client.new() -> Client {
  var client = Client {
    socket: net.connect("127.0.0.1", port()),
    lines: streams.LineReader.new_fail_fast(max_line_bytes: 64 << 20),
  }

  insist(client.send(sign_in(token)) == ok, "the token is accepted")
  client
}

pub fn Client.send(edit self, line: Str) -> Text {
  @socket.add("{line}\n".bytes)
  insist(@socket.next_line(edit @lines), "there's a reply")
  @lines.line().utf8_lossy()
}

pub fn Client.insist_on(edit self, kind: Str, line: Str) {
  reply = @send(line)
  insist(
    kind_of(reply) == kind,
    "{line.first_bytes(80)} gets {kind}, and not {reply.first_bytes(120)}",
  )
}

// Sends each line on a connection of its own, all at once, and returns the kind of each reply.
pub fn send_at_once(lines: [Text]) -> List<Text> {
  var clients = lines.map(_ => Client())
  began = Clock.monotonic()
  tasks.each(edit clients, (at, client) => { _ = client.send(lines[at]) })
  insist(Clock.monotonic() - began < 20s, "nobody is left waiting")
  clients.map(client => kind_of(client.lines.line().utf8_lossy()))
}

// Calls `add` with 0, 1 and so on until it's refused, and returns how many were accepted.
pub fn fill<E>(add: fn(Size) -> Text fails E) -> Size {
  var count = 0
  loop {
    reply = add(count)
    if kind_of(reply) == "full" and reply.contains("delete finished interviews") { return count }
    insist(
      not reply.starts_with(`{"type":"error"`),
      "number {count} isn't refused with {reply.first_bytes(120)}",
    )
    count += 1
  }
}

// ## Replies

// Returns a reply's type, or its reason if it's an error. This reads just the start, since a reply
// can take megabytes, and a crowd gets hundreds.
pub fn kind_of(reply: Str) -> Text {
  rest = reply.strip_prefix(`{"type":"error","reason":"`)
    else reply.strip_prefix(`{"type":"`)
    else panic("a reply begins with its type")
  (kind, _) = rest.cut('"')
  kind
}

pub fn size_of(reply: Str, list: Str) -> Int { json.parse(reply).at(list).items().count() }

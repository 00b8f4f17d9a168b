// The messages. Each is one line of JSON, and every request gets one reply, in order.
import json { Json }
import ./names { Id }
import ./questionnaire { Definition }
import ./rejection { Reason, Rejection }

pub type Request = define(Define)

pub data Define { questionnaire: Id, definition: Definition }

pub Request is Json { tag = :member("type") }

pub type Reply = ok | error(Error)

pub data Error { reason: Reason, message: Text }

pub Reply is Json { tag = :member("type") }

// This is strict, because a misspelled field that was ignored could leave out a rule.
pub fn parse(line: [u8]) -> Request fails Rejection {
  json.decode_strict<Request>(line) catch e { fail Rejection(:bad_request, "{e}") }
}

pub fn Reply.of(rejection: Rejection) -> Reply {
  :error(Error { reason: rejection.reason, message: rejection.message })
}

pub fn Reply.line(self) -> Text { "{json.encode(self)}\n" }

// The messages. Each is one line of JSON, and every request gets one reply, in order.
import json { Json }
import ./confirmation { Confirmation }
import ./explanation { CodedAnswer }
import ./interview { Given, Note, Topic }
import ./names { Id, Name }
import ./questionnaire { Definition }
import ./rejection { Reason, Rejection }
import ./review { Place, Warning }
import ./sheet { Record }

// A connection's first line.
type Greeting = sign_in(SignIn)

data SignIn { token: Text }

Greeting is Json { tag = :member("type") }

pub type Request =
  | define(Define)
  | start(Start)
  | add_person(Member)
  | remove_person(Member)
  | answer(Answer)
  | clear(Clear)
  | copy_answers(CopyAnswers)
  | explain(CheckTarget)
  | confirm(Confirm)
  | unconfirm(CheckTarget)
  | status(Target)
  | finish(Finish)
  | delete_interview(Target)
  | delete_questionnaire(QuestionnaireTarget)

pub data Define { questionnaire: Id, definition: Definition }
pub data QuestionnaireTarget { questionnaire: Id }
pub data Start { interview: Id, questionnaire: Id, people: List<Id> }
pub data Member { interview: Id, person: Id }
pub data Answer { interview: Id, person: Id?, question: Name, value: json.RawJson }
pub data Clear { interview: Id, person: Id?, question: Name }
pub data CheckTarget { interview: Id, check: Name, person: Id? }
pub data Confirm { interview: Id, check: Name, person: Id?, note: Note }
pub data Target { interview: Id }
pub data Finish { interview: Id, force: Bool = false }

// The lists are Sets, so a name that's in one twice is rejected as it's read.
pub data CopyAnswers { interview: Id, from: Id, to: Set<Id>, questions: Set<Name> }
  where not to.is_empty() and not questions.is_empty(), "`to` and `questions` can't be empty",
    not to.has(from), "`to` can't have `from` in it"

pub Request is Json {
  tag = :member("type")
  copy_answers as "copy"
}

pub type Reply =
  | ok
  | progress(Progress)
  | status(Status)
  | records(Records)
  | explanation(Explanation)
  | error(Error)

pub data Progress {
  raised: Set<Warning>,
  withdrawn: Set<Warning>,
  warnings: Set<Warning>,
  next: List<Place>,
  set_aside: List<Place>,
}

// `draft` has the records as they'd be if the interview finished now.
pub data Status {
  finished: Bool,
  warnings: Set<Warning>,
  next: List<Place>,
  set_aside: List<Place>,
  draft: List<Record>,
  confirmed: List<Confirmation>,
}

pub data Records {
  records: List<Record>,
  warnings: Set<Warning>,
  set_aside: List<Place>,
  confirmed: List<Confirmation>,
}

pub data Explanation { answers: List<CodedAnswer> }
pub data Error { reason: Reason, message: Text }

pub Reply is Json { tag = :member("type") }

pub fn parse_token(line: [u8]) -> Text? {
  :sign_in(sign_in) = json.decode_strict<Greeting>(line) catch _ { return none }
  sign_in.token
}

// This is strict, because a misspelled field that was ignored could leave out a rule.
pub fn parse(line: [u8]) -> Request fails Rejection {
  json.decode_strict<Request>(line) catch e { fail Rejection(:bad_request, "{e}") }
}

data Kind { type: Text }

Kind is Json

// Unlike parsing, this takes hardly any memory.
pub fn is_define(line: [u8]) -> Bool {
  line.utf8() is some(text) and json.try_decode<Kind>(text)?.type == "define"
}

pub fn Answer.given(self) -> Given fails Rejection {
  if json.try_decode<Int>(@value.text()) is some(number) { return :number(number) }
  if json.try_decode<Text>(@value.text()) is some(word) { return :word(word) }
  fail Rejection(:bad_answer, "a value must be a whole number or a string")
}

pub fn CheckTarget.topic(self) -> Topic { Topic { check: @check, person: @person } }

pub fn Confirm.topic(self) -> Topic { Topic { check: @check, person: @person } }

pub fn Reply.of(rejection: Rejection) -> Reply {
  :error(Error { reason: rejection.reason, message: rejection.message })
}

pub fn Reply.line(self) -> Text { "{json.encode(self)}\n" }

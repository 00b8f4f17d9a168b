// The questionnaires, households and interviews that several scripts use.
import ./client { Client, ok }
import ./expectations { insist }
import ./requests {
  about, answer, clear, confirm, copy_to_all, define, explain, roster, rule, soft_rule, start,
  unconfirm,
}

// ## The longest names

pub fn long_name(prefix: Str, number: Int) -> Text { "{prefix}{number}".pad_end(32, '_') }

pub fn long_id(number: Int) -> Text { "{number}".pad_end(64, '_') }

pub fn household() -> List<Text> { List.filled_by(50, i => long_id(i)) }

// ## Plain interviews, of p0, p1 and so on, who answer 1 to q0, q1 and so on

pub fn numbered(prefix: Str, count: Size) -> List<Text> {
  List.filled_by(count, i => "{prefix}{i}")
}

pub fn plain_questions(count: Size) -> List<Text> {
  numbered("q", count).map(name => "\{\"name\":\"{name}\",\"min\":0,\"max\":120}")
}

// A large household steps out while p0 answers, since each reply about all of it takes a while.
fn answer_all(edit client: Client, interview: Str, questions: Size, people: Size) {
  absent: List<Text> = if questions * people > 10_000 {
    copy numbered("p", people)[1..]
  } else {
    []
  }

  for person in absent {
    client.insist_on("progress", roster("remove_person", interview, person))
  }

  for name in numbered("q", questions) {
    client.insist_on("progress", answer(interview, "p0", name, "1"))
  }

  for person in absent {
    client.insist_on("progress", roster("add_person", interview, person))
  }

  client.insist_on(
    "progress",
    copy_to_all(interview, numbered("q", questions), numbered("p", people)),
  )
}

// Returns the records.
pub fn complete(edit client: Client, interview: Str, questions: Size, people: Size) -> Text {
  answer_all(edit client, interview, questions, people)
  records = client.send(about("finish", interview))
  insist(records.count(":1") == questions * people, "{interview} finishes with every answer")
  records
}

// Starts the largest interview, and answers it in full. Its soft check holds for everyone.
pub fn open_large(edit client: Client, interview: Str) {
  soft = soft_rule("odd", "q0 > 0")
  insist(client.send(define("checked", plain_questions(1_000), [soft])) == ok, "it's defined")
  _ = client.send(start(interview, "checked", numbered("p", 50)))
  answer_all(edit client, interview, 1_000, 50)
}

// Returns each kind of request about such an interview, with the kind of its reply. In this order,
// they leave it as it was, and each can be repeated.
pub fn every_request(interview: Str) -> List<(Text, Text)> {
  [
    (about("status", interview), "status"),
    (explain(interview, "p0", "odd"), "explanation"),
    (confirm(interview, "p0", "odd", "True"), "progress"),
    (unconfirm(interview, "p0", "odd"), "progress"),
    (clear(interview, "p1", "q9"), "progress"),
    (answer(interview, "p1", "q9", "2"), "progress"),
    (copy_to_all(interview, numbered("q", 1_000), numbered("p", 50)), "progress"),
    (about("finish", interview), "unresolved"),
  ]
}

// ## The longest lines

// A line of 818 KB, with 1,000 questions of 90 choices.
pub fn large_definition(id: Str) -> Text {
  choices = List.filled_by(90, i => "\"c{i}\":{i}").join(",")
  define(id, numbered("q", 1_000).map(name => "\{\"name\":\"{name}\",\"choices\":\{{choices}}}"))
}

// Returns the lines that take the most memory to read, with the kind of reply that each has.
pub fn costly_lines() -> List<(Text, Text)> {
  long_sum = rule("c", "{"q0+".repeat(340_000)}q0 > 0")
  [
    (large_definition("costly"), "ok"),
    (define("sum", plain_questions(1), [long_sum]), "bad_questionnaire"),
    (start("x", "large", List.filled(260_000, Text("p"))), "exists"),
    (answer("none", "p0", "q0", "[{"0,".repeat(500_000)}0]"), "not_found"),
  ]
}

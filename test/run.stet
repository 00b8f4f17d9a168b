// Checks the built server for what a simulation can't show: real sockets, many clients, the
// largest sizes, and a kill. It starts in an empty folder, with PROGRAM and PORT set.
import tasks
import ./helpers/client { Client, kind_of, ok, size_of }
import ./helpers/expectations { insist }
import ./helpers/requests {
  about, answer, clear, confirm, copy_to_all, define, delete_questionnaire, explain, force_finish,
  question, roster, rule, soft_rule, start, unconfirm,
}
import ./helpers/samples { household, long_id, long_name, numbered }
import ./helpers/server { kill, start_server, stops_cleanly }

const max_line_size = 1 << 20

fn main() {
  first = start_server()
  check_many_clients()
  check_longest_line()
  check_costliest_counts()
  records = finish_largest_interview()
  confirmed = confirm_the_most()
  copied = copy_the_most()
  kill(first)

  second = start_server(memory: "256M")
  var client = Client()
  insist(client.send(about("finish", "big")) == records, "the records survive a kill")
  insist(client.send(about("status", "odd")) == confirmed, "so do the confirmations")
  insist(client.send(about("status", "same")) == copied, "so do the copied answers")
  insist(client.send(about("delete_interview", "big")) == ok, "the interview is deleted")
  insist(client.send(delete_questionnaire("big")) == ok, "so is its survey")
  insist(stops_cleanly(second), "the server stops cleanly")
}

fn check_many_clients() {
  _ = tasks.map_index(100, i => {
    var client = Client()
    questions: List<Text> = [question("age"), question("years")]
    defined = client.send(define("work", questions, [rule("long", "years > age")]))
    insist(defined == ok, "it's defined")

    id = "call-{i}"
    _ = client.send(start(id, "work", ["ann"]))
    _ = client.send(answer(id, "ann", "age", "{i}"))
    raised = client.send(answer(id, "ann", "years", "100"))
    insist(size_of(raised, "raised") == 1, "a warning is raised")
    corrected = client.send(answer(id, "ann", "years", "0"))
    insist(size_of(corrected, "withdrawn") == 1, "it's withdrawn")
    records = client.send(about("finish", id))
    insist(records.contains("\{\"age\":{i},\"years\":0}"), "each call has its own answers")
  })
}

fn check_longest_line() {
  choices = List.filled_by(1_000, i => "\"{long_name("choice", i)}\":{i}").join(",")
  questions = List.filled_by(25, i => "\{\"name\":\"q{i}\",\"choices\":\{{choices}}}")
  longest = define("choices", questions).pad_end(max_line_size)

  var client = Client()
  insist(client.send(longest) == ok, "the longest line is accepted")
  insist(kind_of(client.send("{longest} ")) == "bad_request", "a longer one isn't")
}

// Each check costs 50 terms, and is evaluated for each of 50 people.
fn check_costliest_counts() {
  checks = List.filled_by(1_000, i => rule("c{i}", "count(member.age is refused) > age"))
  var client = Client()
  too_many = client.send(define("counts", [question("age")], checks))
  insist(kind_of(too_many) == "bad_questionnaire", "51,000 terms are too many")
  insist(client.send(define("counts", [question("age")], checks[..980])) == ok, "49,980 aren't")
  _ = client.send(start("counts", "counts", household()))
  _ = client.send(answer("counts", long_id(0), "age", "0"))
  refusal = client.send(answer("counts", long_id(1), "age", `"refused"`))
  insist(size_of(refusal, "raised") == 980, "every check is made")
}

// Each person answers only the last question, which misses all the others and fails every check.
fn finish_largest_interview() -> Text {
  questions = List.filled_by(999, i => question(long_name("q", i))) + [question("last")]
  condition = List.filled_by(25, _ => "last > 0").join(" and ")
  checks = List.filled_by(1_000, i => rule(long_name("c", i), condition))

  var client = Client()
  defined = client.send(define("big", questions, checks))
  insist(defined == ok, "the largest questionnaire is accepted")
  _ = client.send(start("big", "big", household()))
  for person in household() { _ = client.send(answer("big", person, "last", "1")) }

  all_warnings = 50 * (999 + 1_000)
  status = client.send(about("status", "big"))
  insist(size_of(status, "warnings") == all_warnings, "everything is flagged")
  insist(kind_of(client.send(roster("add_person", "big", "x"))) == "full", "it's full")

  cleared = client.send(clear("big", long_id(0), "last"))
  insist(size_of(cleared, "withdrawn") == 999 + 1_000, "a person's warnings are withdrawn")
  left = client.send(roster("remove_person", "big", long_id(0)))
  insist(size_of(left, "next") == 49, "a person leaves")
  joined = client.send(roster("add_person", "big", long_id(0)))
  insist(size_of(joined, "next") == 50, "a person joins")

  records = client.send(force_finish("big"))
  insist(size_of(records, "records") == 50, "there's a record for each person")
  records
}

// Four soft checks hold for each person, and the first has nearly every answer behind it. Each is
// confirmed with the note that takes the most to write. Returns the status.
fn confirm_the_most() -> Text {
  names = List.filled_by(990, i => long_name("q", i))
  everyones = names.map(name => "member.{name}").join(" + ")
  conditions: List<Text> = [
    "count(age > 0 or {everyones} > 0) > 0",
    "age > 0",
    "age > 1",
    "age > 2",
  ]
  checks = List.filled_by(4, i => soft_rule("c{i}", conditions[i]))

  var client = Client()
  _ = client.send(define("odd", [question("age")] + names.map(name => question(name)), checks))
  _ = client.send(start("odd", "odd", household()))
  for person in household() { _ = client.send(answer("odd", person, "age", "101")) }

  note = "\u{1}".repeat(500)
  for check in reverse 0..4 {
    for person in household() {
      reply = client.send(confirm("odd", person, "c{check}", note))
      insist(size_of(reply, "withdrawn") == 1, "a conflict is confirmed")
    }
  }

  explanation = client.send(explain("odd", long_id(0), "c0"))
  insist(size_of(explanation, "answers") == 1 + 990 * 50, "every answer is listed")
  insist(size_of(client.send(about("status", "odd")), "confirmed") == 200, "all are kept")
  changed = client.send(answer("odd", long_id(49), names[989], "1"))
  insist(size_of(changed, "raised") == 989 + 50, "50 lapse")
  unconfirmed = client.send(unconfirm("odd", long_id(0), "c3"))
  insist(size_of(unconfirmed, "raised") == 1, "one is taken back")
  client.send(about("status", "odd"))
}

// One person's answers to every question are copied to everyone else, which fails every check for
// each of them. Returns the status.
fn copy_the_most() -> Text {
  names = List.filled_by(999, i => long_name("q", i)) + ["last"]
  condition = List.filled_by(25, _ => "last > 0").join(" and ")
  checks = List.filled_by(1_000, i => rule(long_name("c", i), condition))

  var client = Client()
  defined = client.send(define("same", names.map(name => question(name)), checks))
  insist(defined == ok, "it's defined")

  // The others join last, since a thousand replies about all of them would take minutes.
  _ = client.send(start("same", "same", [long_id(0)]))
  for name in names {
    _ = client.send(answer("same", long_id(0), name, "999999999999"))
  }

  for person in household()[1..] { _ = client.send(roster("add_person", "same", person)) }

  // A list that fills the line is still read.
  strangers = numbered("p", 100_000)
  client.insist_on("not_found", copy_to_all("same", names, [long_id(0)] + strangers))
  client.insist_on("not_found", copy_to_all("same", strangers, household()))

  copied = client.send(copy_to_all("same", names, household()))
  insist(size_of(copied, "next") == 0, "nothing is left to ask")
  insist(size_of(copied, "raised") == 49 * 1_000, "everyone's answers are checked")
  status = client.send(about("status", "same"))
  insist(status.count(":999999999999") == 50 * 1_000, "everyone has every answer")
  status
}

// Checks the limit that README.md gives. Whatever has filled the server, the open calls can add a
// tenth of its memory, and the largest records can be fetched, before a restart and after it.
import ./helpers/client { Client, fill, kind_of, ok }
import ./helpers/expectations { insist }
import ./helpers/requests {
  about, answer, confirm, define, force_finish, question, rule, soft_rule, start,
}
import ./helpers/samples { complete, household, long_id, long_name, numbered, plain_questions }
import ./helpers/server { kill, start_server }

// A list or a map takes the most for its size just after it has doubled, hence 33, 65 and 513.
table Filler  | data: Literal {
  empty_calls | "empty-calls"
  answers     | "answers"
  notes       | "notes"
  questions   | "questions"
  choices     | "choices"
  conditions  | "conditions"
}

fn main() {
  for filler in Filler.all { check(filler) }
}

fn check(filler: Filler) {
  first = start_server("64M", filler.data)
  var client = Client()
  soft = soft_rule("odd", "q0 > 1")
  insist(client.send(define("survey", plain_questions(65), [soft])) == ok, "it's defined")

  // Their 94,250 answers come to a tenth of 64 MB.
  open = numbered("open", 29)
  for id in open { _ = client.send(start(id, "survey", numbered("p", 50))) }

  // Every question is missed, so the reply takes nearly all of its estimate.
  _ = client.send(define("gaps", List.filled_by(300, i => question(long_name("q", i)))))
  _ = client.send(start("gaps", "gaps", household()))
  records = client.send(force_finish("gaps"))
  insist(kind_of(records) == "records", "the largest interview finishes")

  count = fill(i => add(edit client, filler, long_id(i)))
  insist(count > 1, "there's room for some {filler.name}")
  for id in open[..15] { _ = complete(edit client, id, 65, 50) }
  insist(client.send(about("finish", "gaps")) == records, "{filler.name} leave room to fetch")
  kill(first)

  second = start_server("64M", filler.data)
  client = Client()
  for id in open[15..] { _ = complete(edit client, id, 65, 50) }
  insist(client.send(about("finish", "gaps")) == records, "they still do after a restart")
  kill(second)
}

// Returns the reply to the `start` or the `define`.
fn add(edit client: Client, filler: Filler, id: Str) -> Text {
  match filler {
    :empty_calls => client.send(start(id, "survey", numbered("p", 3)))
    :answers | :notes => {
      started = client.send(start(id, "survey", numbered("p", 33)))
      if kind_of(started) != "progress" { return started }
      if filler is :notes {
        confirm_all(edit client, id)
      } else {
        _ = complete(edit client, id, 65, 33)
      }

      started
    }
    :questions => client.send(define(id, List.filled_by(513, i => question(long_name("q", i)))))
    :choices => {
      choices = List.filled_by(65, i => "\"{long_name("c", i)}\":{i}").join(",")
      client.send(
        define(id, numbered("q", 65).map(name => "\{\"name\":\"{name}\",\"choices\":\{{choices}}}"))
      )
    }
    :conditions => {
      nested = "{"(q0 is refused or ".repeat(15)}q0 > 0{")".repeat(15)}"
      client.send(
        define(id, plain_questions(1), numbered("c", 129).map(name => rule(name, nested)))
      )
    }
  }
}

fn confirm_all(edit client: Client, id: Str) {
  note = "\u{1F4DE}".repeat(500)
  for person in numbered("p", 33) {
    _ = client.send(answer(id, person, "q0", "2"))
    client.insist_on("progress", confirm(id, person, "odd", note))
  }
}

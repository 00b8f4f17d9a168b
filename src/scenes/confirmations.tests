// Soft checks, and confirming their conflicts.
import json
import server/scenarios
import /src/main { with_server }
import ./helpers/client { confirmed, enter, restart, send, start_interview }
import ./helpers/replies { field, flagged_in, is_progress, is_quiet, ok, reason_of, records_in }
import ./helpers/requests {
  confirm, define, finish, force_finish, noted, roster, status, unconfirm,
}
import ./helpers/surveys {
  ages, enter_ann_as_worker, finish_newcomers, jobs, labor, long_week, start_long_week, too_long,
  with_soft_check,
}

with scenarios

// ## Soft checks

test "a soft check's conflict says so wherever it's listed, and holds up a finish" {
  with_server(() => {
    start_long_week()
    expect field(enter("ann", "years=20"), "warnings") == "[{long_week}]"
    expect reason_of(send(finish)) == "unresolved"
    expect field(enter("ann", "hours=40"), "withdrawn") == "[{long_week}]"

    _ = enter("ann", "hours=90")
    for request in [status, force_finish] {
      expect field(send(request), "warnings") == "[{long_week}]"
    }
  })
}

test "a check is hard whether `soft` is false or left out" {
  with_server(() => {
    start_interview(labor.replace(`"years > age"`, `"years > age","soft":false`))
    expect send(define("survey", labor)) == ok
    enter_ann_as_worker()
    expect field(enter("ann", "years=30"), "raised") == "[{too_long}]"
  })
}

// ## Confirming

test "a soft conflict that's confirmed lets a call finish, and a hard one can't be confirmed" {
  with_server(() => {
    start_long_week()
    expect field(enter("ann", "years=50"), "raised")
      == `[{"type":"conflict","check":"too_long","person":"ann"}]`
    expect field(send(confirm("long_week", "ann")), "withdrawn") == "[{long_week}]"
    expect reason_of(send(confirm("too_long", "ann"))) == "not_confirmable"
    expect is_quiet(send(unconfirm("too_long", "ann")))
    expect reason_of(send(finish)) == "unresolved"

    _ = enter("ann", "years=20")
    finished = send(finish)
    expect records_in(finished)
      == `[{"person":"ann","codes":{"age":41,"relation":1,"works":1,"hours":90,"years":20}}]`
    expect field(finished, "warnings") == "[]"
    expect field(finished, "confirmed")
      == `[{"check":"long_week","person":"ann","note":"Two jobs"}]`

    restart()
    for check in ["long_week", "too_long"] {
      for request in [unconfirm(check, "ann"), confirm(check, "ann", "Farm")] {
        expect reason_of(send(request)) == "finished"
      }
    }

    expect send(finish) == finished
  })
}

test "confirmations are listed in order, and each can be replaced or taken back" {
  with_server(() => {
    start_interview(jobs)
    for person in ["ann", "bo"] {
      _ = enter(person, "age=40 relation=other works=yes hours=90 years=20")
    }

    _ = send(confirm("long_week", "bo", "Farm"))
    _ = send(confirm("long_week", "ann"))
    expect is_quiet(send(confirm("long_week", "bo", "Récolte")))
    expect confirmed() == "[{noted("long_week", "ann")},{noted("long_week", "bo", "Récolte")}]"

    expect field(send(unconfirm("long_week", "ann")), "raised") == "[{long_week}]"
    expect is_quiet(send(unconfirm("long_week", "ann")))

    for change in ["remove", "add"] { expect is_quiet(send(roster(change, "bo"))) }
    _ = enter("bo", "age=40 relation=other works=yes hours=90 years=20")
    finished = send(force_finish)
    expect field(finished, "warnings") == "[{long_week},{long_week.replace("ann", "bo")}]"
    expect field(finished, "confirmed") == "[]"
  })
}

test "an interview can have 200 confirmations at a time" {
  checks =
    List.filled_by(5, i => "\{\"name\":\"c{i}\",\"conflict_if\":\"age > 100\",\"soft\":true}")
  people = List.filled_by(50, i => "p{i}")
  with_server(() => {
    start_interview(ages.replace("]", `],"checks":[` + checks.join(",") + "]"), json.encode(people))
    for person in people { _ = enter(person, "age=101") }
    for i in 0..200 {
      expect is_progress(send(confirm("c{i / 50}", people[i % 50])))
    }

    expect reason_of(send(confirm("c4", "p0"))) == "full"
    expect is_progress(send(confirm("c0", "p0", "Born in 1925")))
    _ = send(unconfirm("c1", "p7"))
    expect is_progress(send(confirm("c4", "p0")))
    expect reason_of(send(confirm("c1", "p7"))) == "full"
  })
}

test "a note has 1 to 500 code points, and comes back as it was sent" {
  character = each("é", "a", " ", "\n", "\"", "\u{0}", "\u{301}", "農", "😀")
  with_server(() => {
    start_long_week()
    for size in [1, 500] {
      expect is_progress(send(confirm("long_week", "ann", character.repeat(size))))
    }

    for size in [0, 501] {
      expect reason_of(send(confirm("long_week", "ann", character.repeat(size)))) == "bad_request"
    }

    restart()
    expect json.parse(confirmed()).root().item(0).at("note").text() == character.repeat(500)
  })
}

test "a note that isn't text is rejected" {
  with_server(() => {
    start_long_week()
    for note in ["", `,"note":null`, `,"note":7`, `,"note":"\ud83d"`] {
      request = confirm("long_week", "ann").replace(`,"note":"Two jobs"`, note)
      expect reason_of(send(request)) == "bad_request"
    }
  })
}

test "a confirm with several faults is rejected for the first, in the order that NOTES.md gives" {
  with_server(() => {
    finish_newcomers()
    for (request, reason) in [
      (confirm("newcomer", "bo", note: "").replace(`"h"`, `"i"`), "bad_request"),
      (confirm("nope", ""), "not_found"),
      (confirm("newcomer", ""), "bad_request"),
      (confirm("newcomer", "zed"), "not_found"),
      (confirm("newcomer", "bo"), "finished"),
    ] {
      expect reason_of(send(request)) == reason
    }
  })
}

test "whatever fails, a confirmation that was acknowledged is kept" {
  with_server(() => {
    start_long_week()
    reply = simulate(() => send(confirm("long_week", "ann")))

    restart()
    seen = send(status)
    if field(seen, "confirmed") == "[]" {
      expect not is_progress(reply) and field(seen, "warnings") == "[{long_week}]"
    } else {
      expect field(seen, "confirmed") == "[{noted("long_week", "ann")}]"
      expect field(seen, "warnings") == "[]"
    }
  })
}

test "a refusal that skips a counted question can raise a conflict, which can be confirmed" {
  with_server(() => {
    start_interview(with_soft_check(jobs, "no_work", "count(member.works is yes) == 0"), `["ann"]`)
    expect flagged_in(enter("ann", "age=refused relation=head")) == "no_work"
    _ = send(confirm("no_work", "", "She wouldn't give her age"))
    expect field(send(finish), "warnings") == "[]"
  })
}

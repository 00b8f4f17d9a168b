// Starting an interview, changing who is in it, asking for its status, and deleting it.
import runtime
import server/scenarios
import /src/main { with_server }
import ./helpers/client { restart, send, sign_in, start_interview }
import ./helpers/replies { field, is_progress, ok, reason_of, records_in }
import ./helpers/requests { answer, define, finish, force_finish, roster, status }
import ./helpers/surveys {
  ages, enter_ann_as_worker, finish_newcomers, homes, labor, newcomers, too_long,
}

with scenarios

// ## Starting

test "an interview needs a new id, a questionnaire and different people" {
  with_server(() => {
    expect reason_of(send(finish)) == "not_found"
    start_interview(homes)
    for (fields, reason) in [
      (`"interview":"h","questionnaire":"survey","people":["cy"]`, "exists"),
      (`"interview":"i","questionnaire":"other","people":["cy"]`, "not_found"),
      (`"interview":"i","questionnaire":"survey","people":[]`, "bad_request"),
      (`"interview":"i","questionnaire":"survey","people":["cy","cy"]`, "exists"),
    ] {
      expect reason_of(send(`{"type":"start",` + fields + "}")) == reason
    }
  })
}

test "while memory is short, new work is full, unless it has some other fault" {
  with_server(() => {
    start_interview(ages)
    runtime.simulate_memory_shortage(true)
    for (fields, reason) in [
      (`"interview":"i","questionnaire":"survey","people":["cy"]`, "full"),
      (`"interview":"h","questionnaire":"survey","people":["cy"]`, "exists"),
      (`"interview":"i","questionnaire":"other","people":["cy"]`, "not_found"),
      (`"interview":"i","questionnaire":"survey","people":[]`, "bad_request"),
    ] {
      expect reason_of(send(`{"type":"start",` + fields + "}")) == reason
    }

    expect field(send(define("new", ages)), "message").contains("delete finished interviews")
    expect reason_of(send(define("new", ages.replace(":0", ":-1")))) == "bad_questionnaire"
    expect reason_of(send(define("survey", homes))) == "exists"
    expect send(define("survey", ages)) == ok

    runtime.simulate_memory_shortage(false)
    expect reason_of(send(status.replace(`"h"`, `"i"`))) == "not_found"
    expect send(define("new", homes)) == ok
  })
}

test "there can be more interviews than the quota of questionnaires" {
  with_server(() => {
    expect send(define("survey", ages)) == ok
    replies = List.filled_by(1_001, i => {
      send(`{"type":"start","questionnaire":"survey","people":["ann"],"interview":"h` + "{i}\"}")
    })

    expect is_progress(replies[0]) and replies.all(reply => reply == replies[0])
  })
}

// ## People

test "people can join and leave, and their answers and warnings leave with them" {
  with_server(() => {
    start_interview(labor)
    enter_ann_as_worker()
    _ = send(answer("ann", "years", "30"))
    _ = send(answer("bo", "age", "50"))
    expect field(send(roster("add", "cy")), "next").contains(`{"question":"age","person":"cy"}`)
    expect reason_of(send(roster("add", "cy"))) == "exists"

    removed = send(roster("remove", "ann"))
    expect field(removed, "withdrawn") == "[{too_long}]" and field(removed, "raised") == "[]"
    expect reason_of(send(roster("remove", "ann"))) == "not_found"
    expect is_progress(send(roster("remove", "cy")))
    expect reason_of(send(roster("remove", "bo"))) == "bad_request"

    _ = send(roster("add", "ann"))
    bo =
      `{"person":"bo","codes":{"tenure":1,"rent":-1,"age":50,"works":-9,"years":-9,"childcare":-9}}`
    ann = bo.replace("bo", "ann").replace("50", "-9")
    expect records_in(send(force_finish)) == "[{bo},{ann}]"
    for request in [roster("add", "cy"), roster("remove", "bo")] {
      expect reason_of(send(request)) == "finished"
    }
  })
}

// ## Status

test "another client can pick an interview up from its status" {
  with_server(() => {
    start_interview(labor)
    enter_ann_as_worker()
    _ = send(answer("ann", "years", "30"))

    sign_in("other")
    seen = send(status, on: "other")
    expect field(seen, "finished") == "false" and field(seen, "warnings") == "[{too_long}]"
    expect field(seen, "next") == `[{"question":"age","person":"bo"}]`
    expect field(seen, "draft") == records_in(send(force_finish))
  })
}

test "the status says whether an interview has finished, even after a restart" {
  with_server(() => {
    start_interview(labor)
    expect reason_of(send(finish)) == "unresolved"
    expect field(send(status), "finished") == "false"

    finished = send(force_finish)
    restart()
    seen = send(status)
    expect field(seen, "finished") == "true"
    expect field(seen, "draft") == records_in(finished)
    expect field(seen, "warnings") == field(finished, "warnings")
  })
}

// ## Deleting

const delete_interview = `{"type":"delete_interview","interview":"h"}`
const delete_questionnaire = `{"type":"delete_questionnaire","questionnaire":"survey"}`

test "an interview can be deleted, finished or not, and then its questionnaire can" {
  with_server(() => {
    for is_finished in [true, false] {
      start_interview(if is_finished { labor } else { ages })
      if is_finished { _ = records_in(send(force_finish)) }
      expect reason_of(send(delete_questionnaire)) == "in_use"
      expect send(delete_interview) == ok
      expect send(delete_questionnaire) == ok
      for request in [finish, delete_interview, delete_questionnaire] {
        expect reason_of(send(request)) == "not_found"
      }
    }
  })
}

test "an interview that takes a deleted one's id has nothing of it, even after a restart" {
  with_server(() => {
    finish_newcomers()
    expect send(delete_interview) == ok
    start_interview(newcomers, `["ann"]`)

    restart()
    seen = send(status)
    expect field(seen, "finished") == "false"
    expect field(seen, "warnings") == "[]" and field(seen, "confirmed") == "[]"
    expect field(seen, "draft") == `[{"person":"ann","codes":{"age":-9,"born":-9,"years_here":-9}}]`
  })
}

// Finishing an interview, with `force` or without, and the records that come back.
import tasks
import server/scenarios
import /src/main { with_server }
import ./helpers/client { restart, send, sign_in, start_interview }
import ./helpers/replies { field, is_progress, reason_of, records_in }
import ./helpers/requests { answer, clear, finish, force_finish, roster, status }
import ./helpers/surveys { ages, enter_ann_as_worker, homes, labor, too_long }

with scenarios

test "a finished interview has a record for each person, with the latest answers" {
  with_server(() => {
    start_interview(homes)
    for request in [
      answer("", "tenure", `"rent"`),
      answer("ann", "age", "4"),
      answer("ann", "age", "45"),
      answer("ann", "income", `"refused"`),
      answer("bo", "age", `"unknown"`),
      answer("bo", "income", "7"),
      clear("bo", "income"),
    ] {
      expect is_progress(send(request))
    }

    ann = `{"person":"ann","codes":{"tenure":2,"age":45,"income":-7}}`
    bo = `{"person":"bo","codes":{"tenure":2,"age":-8,"income":-9}}`
    expect records_in(send(force_finish)) == "[{ann},{bo}]"

    expect reason_of(send(answer("ann", "age", "46"))) == "finished"
    expect records_in(send(finish)) == "[{ann},{bo}]"
  })
}

test "an interview finishes once nothing is left to ask or to put right" {
  with_server(() => {
    start_interview(labor)
    enter_ann_as_worker()
    _ = send(answer("ann", "years", "3"))
    expect reason_of(send(finish)) == "unresolved"

    _ = send(answer("ann", "years", "30"))
    expect field(send(answer("bo", "age", "9")), "next") == "[]"
    expect reason_of(send(finish)) == "unresolved"

    corrected = send(answer("ann", "works", `"no"`))
    expect field(corrected, "set_aside") == `[{"question":"years","person":"ann"}]`
    expect records_in(send(finish)).contains(`"age":24,"works":2,"years":-1`)
  })
}

test "an interview that's cut short comes back with what's wrong in it" {
  with_server(() => {
    start_interview(labor)
    enter_ann_as_worker()
    _ = send(answer("ann", "years", "30"))
    missed = `{"type":"missed","question":"age","person":"bo"}`
    expect field(send(force_finish), "warnings") == "[{too_long},{missed}]"
  })
}

const travel = `
  {"questions":[
    {"name":"age","min":0,"max":120},
    {"name":"travel","scope":"household","min":0,"max":50,"ask_if":"count(member.age < 6) == 0"}]}
  `.replace("\n", "")

test "a forced finish says which answers it leaves out, even after a restart" {
  with_server(() => {
    start_interview(travel, `["ann"]`)
    for request in [answer("ann", "age", "40"), answer("", "travel", "3"), roster("add", "bo")] {
      expect is_progress(send(request))
    }

    finished = send(force_finish)
    ann = `{"person":"ann","codes":{"age":40,"travel":-9}}`
    bo = `{"person":"bo","codes":{"age":-9,"travel":-9}}`
    expect records_in(finished) == "[{ann},{bo}]"
    expect field(finished, "warnings") == `[{"type":"missed","question":"age","person":"bo"}]`
    expect finished.contains(`"set_aside":[{"question":"travel"}]`)

    restart()
    expect send(finish) == finished
  })
}

// ## Failures and races

test "whatever fails, records that were handed over never change" {
  with_server(() => {
    start_interview(ages)
    _ = send(answer("ann", "age", "4"))
    reply = simulate(() => send(force_finish))

    restart()
    correction = send(answer("ann", "age", "45"))
    if reply.starts_with(`{"type":"records",`) {
      expect reason_of(correction) == "finished"
      expect send(finish) == reply
    } else {
      expect records_in(send(force_finish)).contains(`"age":45}`) == is_progress(correction)
    }
  })
}

test "when a contradiction races with a finish, just one of them is accepted" {
  with_server(() => {
    start_interview(labor)
    enter_ann_as_worker()
    _ = send(answer("ann", "years", "3"))
    _ = send(answer("bo", "age", "9"))
    requests: List<Text> = [answer("ann", "years", "30"), finish]
    for i in 0..2 { sign_in("client-{i}") }
    replies = simulate(only: [], () => tasks.map_index(2, i => send(requests[i], on: "client-{i}")))

    draft = field(send(status), "draft")
    if is_progress(replies[0]) {
      expect reason_of(replies[1]) == "unresolved" and draft.contains(`"years":30,`)
    } else {
      expect reason_of(replies[0]) == "finished" and draft.contains(`"years":3,`)
      expect records_in(replies[1]) == draft
    }
  })
}

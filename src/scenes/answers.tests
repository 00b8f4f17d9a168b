// Entering and correcting answers, and the warnings that follow.
import tasks
import server/scenarios
import /src/main { with_server }
import ./helpers/client { restart, send, sign_in, start_interview }
import ./helpers/replies { field, is_progress, reason_of, records_in }
import ./helpers/requests { answer, force_finish, status }
import ./helpers/surveys { ages, enter_ann_as_worker, homes, labor, too_long }

with scenarios

test "an answer that doesn't fit its question is rejected" {
  with_server(() => {
    start_interview(homes)
    for value in [
      "121",
      "-7",
      "4.5",
      "null",
      `"45"`,
      `"skipped"`,
      `"missing"`,
      "9223372036854775807",
    ] {
      expect reason_of(send(answer("ann", "age", value))) == "bad_answer"
    }

    for value in ["3", `"lease"`] {
      expect reason_of(send(answer("", "tenure", value))) == "bad_answer"
    }

    expect reason_of(send(answer("ann", "tenure", "1"))) == "bad_request"
    expect reason_of(send(answer("", "age", "1"))) == "bad_request"
    expect reason_of(send(answer("cy", "age", "1"))) == "not_found"
    expect reason_of(send(answer("ann", "height", "1"))) == "not_found"
  })
}

test "a contradiction is raised once, and withdrawn when it's corrected, even after a restart" {
  with_server(() => {
    start_interview(labor)
    enter_ann_as_worker()
    expect field(send(answer("ann", "years", "30")), "raised") == "[{too_long}]"

    still = send(answer("ann", "years", "25"))
    expect field(still, "raised") == "[]" and field(still, "warnings") == "[{too_long}]"

    restart()
    corrected = send(answer("ann", "age", "42"))
    expect field(corrected, "withdrawn") == "[{too_long}]" and field(corrected, "warnings") == "[]"
  })
}

const hours = `
  {"questions":[
    {"name":"age","min":0,"max":120},
    {"name":"works","choices":{"yes":1,"no":2},"ask_if":"age >= 15"},
    {"name":"hours","min":0,"max":168,"ask_if":"works is not skipped"},
    {"name":"grade","min":0,"max":12,"ask_if":"works is skipped"}],
   "checks":[{"name":"overworked","conflict_if":"hours > 40 and age < 18"}]}
  `.replace("\n", "")

test "a rule on whether a question is skipped doesn't wait for that question's answer" {
  with_server(() => {
    start_interview(hours)
    _ = send(answer("ann", "age", "15"))
    reply = send(answer("ann", "hours", "60"))
    expect field(reply, "set_aside") == "[]"
    expect field(reply, "raised").contains("overworked")

    // Bo has no age, so nobody knows whether he's asked about work.
    ann = `{"person":"ann","codes":{"age":15,"works":-9,"hours":60,"grade":-1}}`
    bo = `{"person":"bo","codes":{"age":-9,"works":-9,"hours":-9,"grade":-9}}`
    expect records_in(send(force_finish)) == "[{ann},{bo}]"
  })
}

// ## Failures and races

// This runs many times, with a crash, a power loss or a disk fault at each write and sync in turn.
test "whatever fails, a correction that was acknowledged is kept" {
  with_server(() => {
    start_interview(ages)
    _ = send(answer("ann", "age", "4"))
    reply = simulate(() => send(answer("ann", "age", "45")))

    sign_in("later")
    is_acknowledged = is_progress(reply)
    records = records_in(send(force_finish, on: "later"))
    expect records.contains(`"age":45}`) or (records.contains(`"age":4}`) and not is_acknowledged)
  })
}

// The second of these changes nothing, but mustn't be acknowledged before the first is on disk.
test "whatever fails, an answer that two clients send at once is kept if either is told so" {
  with_server(() => {
    start_interview(ages)
    for i in 0..2 { sign_in("client-{i}") }
    replies =
      simulate(() => tasks.map_index(2, i => send(answer("ann", "age", "45"), on: "client-{i}")))

    restart()
    draft = field(send(status), "draft")
    is_acknowledged = replies.any(reply => is_progress(reply))
    expect draft.contains(`"age":45}`) or (not draft.contains("45") and not is_acknowledged)
  })
}

test "when clients correct one interview at once, none is lost and just one sees the withdrawal" {
  with_server(() => {
    start_interview(labor)
    enter_ann_as_worker()
    _ = send(answer("ann", "years", "30"))
    requests = [answer("ann", "age", "42"), answer("ann", "years", "3"), answer("bo", "age", "9")]
    for i in 0..3 { sign_in("client-{i}") }
    replies = simulate(only: [], () => tasks.map_index(3, i => send(requests[i], on: "client-{i}")))

    expect replies.count(reply => field(reply, "withdrawn") == "[{too_long}]") == 1
    records = records_in(send(force_finish))
    expect records.contains(`"age":42,"works":1,"years":3`) and records.contains(`"age":9`)
  })
}

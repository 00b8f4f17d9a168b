// Opening the data that earlier versions wrote.
import server/scenarios { checkpoint, power_loss, start, stored_rows }
import /src/main { with_data }
import ./helpers/client { send, sign_in }
import ./helpers/replies { field, ok, reason_of, records_in }
import ./helpers/requests { answer, confirm, define, finish, status }
import ./helpers/surveys { jobs }

with scenarios

// ## Data from before final codes were stored

// The last version that didn't store them wrote this. Its survey has `age`, then `works` if
// `age >= 15`, and the household's `travel` if `count(member.age < 6) == 0`. Ann is 15 in "h",
// which is open.
const old_files = embed "old_data/"

// These are its finished interviews, with the records that it gave for them.
const old_records: List<(Text, Text)> = [
  (
    "done",
    `[{"person":"ann","codes":{"age":15,"works":1,"travel":-8}},`
      + `{"person":"bo","codes":{"age":14,"works":-1,"travel":-8}},`
      + `{"person":"cy","codes":{"age":-7,"works":-1,"travel":-8}}]`,
  ),
  (
    "forced",
    `[{"person":"ann","codes":{"age":40,"works":-9,"travel":-9}},`
      + `{"person":"bo","codes":{"age":-9,"works":-9,"travel":-9}}]`,
  ),
]

fn expect_old_records(on: Str = "client") {
  sign_in(on)
  for (id, records) in old_records {
    expect field(send(status.replace(`"h"`, "\"{id}\""), on), "draft") == records
    expect records_in(send(finish.replace(`"h"`, "\"{id}\""), on)) == records
  }
}

fn interviews_with_final_codes() -> List<Text> {
  stored_rows("interviews")
    .filter(row => row.value.contains(`"packed_codes":[`))
    .map(row => row.key)
}

test "old interviews give the same records, and an open one can be carried on" {
  with_data(old_files, () => {
    start([])
    expect_old_records()
    expect field(send(status.replace(`"h"`, `"done"`)), "set_aside")
      == `[{"question":"works","person":"bo"}]`

    _ = send(answer("ann", "works", `"no"`))
    _ = send(answer("", "travel", "7"))
    expect records_in(send(finish)) == `[{"person":"ann","codes":{"age":15,"works":2,"travel":7}}]`
  })
}

test "old interviews get their final codes before the next upgrade, though nobody asks for them" {
  with_data(old_files, () => {
    start([])
    power_loss()
    expect interviews_with_final_codes() == ["done", "forced"]
  })
}

test "whatever fails while old interviews get their final codes, their records end up the same" {
  with_data(old_files, () => {
    since = checkpoint()
    simulate(() => start([]))

    // A start that has been delayed returns before the server listens.
    scenarios.wait_for(1m, () => since.output().contains("listening"))
    expect_old_records()

    power_loss()
    start([])
    expect interviews_with_final_codes() == ["done", "forced"]
    expect_old_records(on: "later")
  })
}

// ## Data from before checks could be soft

// The last version without soft checks wrote this. Its survey is `jobs` with every check hard. Ann
// works 90 hours in "h", which is open, and in "done", which was finished by force.
const hard_files = embed "hard_data/"

test "data from before checks could be soft opens, and its checks are hard" {
  conflict = `[{"type":"conflict","check":"long_week","person":"ann"}]`
  records = `[{"person":"ann","codes":{"age":41,"relation":1,"works":1,"hours":90,"years":20}}]`
  with_data(hard_files, () => {
    start([])
    sign_in("client")
    finished = send(finish.replace(`"h"`, `"done"`))
    expect records_in(finished) == records and field(finished, "warnings") == conflict
    expect field(finished, "confirmed") == "[]"

    expect reason_of(send(confirm("long_week", "ann"))) == "not_confirmable"
    seen = send(status)
    expect field(seen, "draft") == records and field(seen, "warnings") == conflict

    expect send(define("survey", jobs.replace(`,"soft":true`, ""))) == ok
    expect send(define("survey", jobs.replace(`"soft":true`, `"soft":false`))) == ok
    expect reason_of(send(define("survey", jobs))) == "exists"
  })
}

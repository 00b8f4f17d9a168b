// When a confirmation lapses, and when it lasts.
import tasks
import server/scenarios
import /src/main { with_server }
import ./helpers/client { behind, confirmed, enter, restart, send, sign_in, start_interview }
import ./helpers/replies { field, is_progress, is_quiet, reason_of }
import ./helpers/requests { answer, clear, confirm, explain, finish, noted, roster, status, topic }
import ./helpers/surveys { jobs, labor, long_week, start_long_week, with_soft_check }

with scenarios

test "a confirmation lasts until an answer behind it changes, and doesn't come back" {
  with_server(() => {
    start_long_week()
    _ = send(confirm("long_week", "ann"))
    for request in [answer("ann", "hours", "90"), answer("ann", "age", "42"), roster("add", "bo")] {
      expect is_quiet(send(request))
    }

    restart()
    expect confirmed() == "[{noted("long_week", "ann")}]"
    expect field(send(answer("ann", "hours", "95")), "raised") == "[{long_week}]"
    expect confirmed() == "[]"

    restored = send(answer("ann", "hours", "90"))
    expect is_quiet(restored) and field(restored, "warnings") == "[{long_week}]"
  })
}

test "a confirmation lapses when its branch closes" {
  with_server(() => {
    start_long_week()
    _ = send(confirm("long_week", "ann"))
    expect is_quiet(enter("ann", "age=12")) and confirmed() == "[]"
    expect field(send(explain("long_week", "ann")), "answers")
      == `[{"question":"hours","person":"ann","code":-1}]`
    expect reason_of(send(confirm("long_week", "ann"))) == "not_confirmable"
    expect field(enter("ann", "age=41"), "raised") == "[{long_week}]"
  })
}

test "a confirmed count lapses when anyone's answer to it changes, or anyone joins or leaves" {
  two_heads = `[{"type":"conflict","check":"two_heads","soft":true}]`
  with_server(() => {
    start_interview(jobs, `["ann","bo","cy"]`)
    _ = enter("ann", "age=10 relation=head")
    expect field(enter("bo", "age=10 relation=head"), "raised") == two_heads
    _ = enter("cy", "age=10 relation=refused")
    expect behind("two_heads", "") == "ann.relation=1 bo.relation=1 cy.relation=-7"
    expect reason_of(send(confirm("two_heads", "ann"))) == "bad_request"

    for request in [
      answer("cy", "relation", `"other"`),
      roster("add", "di"),
      roster("remove", "di"),
    ] {
      expect field(send(confirm("two_heads", "")), "withdrawn") == two_heads
      expect confirmed() == `[{"check":"two_heads","note":"Two jobs"}]`
      expect field(send(request), "raised") == two_heads
    }
  })
}

test "one person's confirmation lapses when another's answer behind it changes" {
  condition = "count(relation is other and member.relation is head and member.age < age) > 0"
  older = `[{"type":"conflict","check":"older_than_head","person":"bo","soft":true}]`
  with_server(() => {
    start_interview(with_soft_check(jobs, "older_than_head", condition))
    _ = enter("ann", "age=30 relation=head")
    expect field(enter("bo", "age=60 relation=other"), "raised") == older
    expect behind("older_than_head", "bo") == "ann.age=30 bo.age=60 ann.relation=1 bo.relation=2"

    _ = send(confirm("older_than_head", "bo"))
    expect is_quiet(enter("ann", "works=no"))
    expect confirmed() == "[{noted("older_than_head", "bo")}]"
    expect field(enter("ann", "age=31"), "raised") == older
  })
}

test "a confirmation stays with its person when someone before them leaves" {
  with_server(() => {
    start_interview(jobs, `["bo","ann","cy"]`)
    _ = enter("ann", "age=41 relation=head works=yes hours=90")
    _ = enter("cy", "age=41 relation=other works=yes hours=90")
    _ = send(confirm("long_week", "ann"))
    expect is_quiet(send(roster("remove", "bo")))
    expect confirmed() == "[{noted("long_week", "ann")}]"
  })
}

// Ann is 41 and hasn't said whether she works. Bo has no answers, so `childcare` is undecided.
test "a confirmation goes by the codes behind it, by its counts, and by whether it still holds" {
  clear_age = clear("ann", "age")
  (condition, request, is_kept, is_raised): (Text, Text, Bool, Bool) = each(
    ("tenure is own or rent > 0", answer("", "rent", "5"), true, false),
    ("tenure is own or works is yes", clear_age, true, false),
    ("works is not skipped", clear_age, false, false),
    ("tenure is own or age > 0", clear_age, false, true),
    ("age > 0 or childcare is yes", roster("add", "cy"), true, false),
    ("age > 0 or childcare is yes", roster("remove", "bo"), false, true),
    ("age > 0 or count(1 > 0) > 0", roster("add", "cy"), false, true),
    ("0 > 0 - count(age > 0)", roster("remove", "bo"), false, true),
    ("count(age > 0) > 0", answer("bo", "age", "0"), true, false),
  )
  person = if condition.contains("rent") { "" } else { "ann" }
  with_server(() => {
    start_interview(with_soft_check(labor, "odd", condition))
    _ = enter("", "tenure=own")
    _ = enter("ann", "age=41")
    expect is_progress(send(confirm("odd", person)))
    expect field(send(request), "raised").contains(topic("odd", person)) == is_raised
    expect confirmed() == if is_kept { "[{noted("odd", person)}]" } else { "[]" }
  })
}

test "when a correction races with a finish, the old confirmation never covers the new answer" {
  with_server(() => {
    start_long_week()
    _ = enter("ann", "years=20")
    requests: List<Text> = [confirm("long_week", "ann"), answer("ann", "hours", "95"), finish]
    for i in 0..3 { sign_in("client-{i}") }
    replies = simulate(only: [], () => tasks.map_index(3, i => send(requests[i], on: "client-{i}")))

    // The correction only raises the conflict if it came second, and then that has to stand.
    has_lapsed = is_progress(replies[1]) and field(replies[1], "raised") == "[{long_week}]"
    seen = send(status)
    expect field(seen, "warnings") == if has_lapsed { "[{long_week}]" } else { "[]" }
    expect (field(seen, "confirmed") == "[]") == has_lapsed
    expect field(seen, "draft").contains(`"hours":95`) == is_progress(replies[1])
    if has_lapsed { expect reason_of(replies[2]) == "unresolved" }
  })
}

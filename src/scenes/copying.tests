// Giving one person's answers to others.
import tasks
import server/scenarios
import /src/main { with_server }
import ./helpers/client { codes_for, confirmed, enter, restart, send, sign_in, start_interview }
import ./helpers/replies { field, is_progress, is_quiet, reason_of, records_in }
import ./helpers/requests { answer, clear, confirm, copy_to, finish, force_finish, noted, status }
import ./helpers/surveys { start_newcomers }

with scenarios

const origins = `
  {"questions":[
    {"name":"tenure","scope":"household","choices":{"own":1,"rent":2}},
    {"name":"age","min":0,"max":120},
    {"name":"language","choices":{"english":1,"french":2}},
    {"name":"born","choices":{"here":1,"abroad":2}},
    {"name":"years_here","min":0,"max":120,"ask_if":"born is abroad"}],
   "checks":[
    {"name":"too_long","conflict_if":"years_here > age"},
    {"name":"newcomer","conflict_if":"years_here < 1","soft":true}]}
  `.replace("\n", "")
const all_three = "language born years_here"

fn start_family(definition: Str = origins) {
  start_interview(definition, `["ann","bo","cy"]`)
  _ = enter("", "tenure=own")
  for (person, age) in [("ann", 41), ("bo", 40), ("cy", 9)] { _ = enter(person, "age={age}") }
}

// ## What is copied

test "copied answers survive a restart and reach the records, and then can't be copied again" {
  with_server(() => {
    start_family()
    _ = enter("ann", "language=french born=abroad years_here=5")
    copied = send(copy_to("bo cy", all_three))
    expect field(copied, "warnings") == "[]" and field(copied, "next") == "[]"

    restart()
    cy = `{"person":"cy","codes":{"tenure":1,"age":9,"language":2,"born":2,"years_here":5}}`
    ann = cy.replace("cy", "ann").replace("9", "41")
    bo = cy.replace("cy", "bo").replace("9", "40")
    expect records_in(send(finish)) == "[{ann},{bo},{cy}]"
    expect reason_of(send(copy_to("bo cy", all_three))) == "finished"
  })
}

test "a copied answer is checked for its new owner, and is corrected by itself" {
  cys_conflict = `[{"type":"conflict","check":"too_long","person":"cy"}]`
  with_server(() => {
    start_family()
    _ = enter("ann", "language=french born=abroad years_here=20")
    expect field(send(copy_to("bo cy", all_three)), "raised") == cys_conflict
    expect field(enter("cy", "years_here=9"), "withdrawn") == cys_conflict
    expect codes_for("years_here") == "20, 20, 9"

    _ = enter("ann", "language=english")
    expect codes_for("language") == "1, 2, 2"
  })
}

test "refused and unknown are copied, and replace what was there" {
  with_server(() => {
    start_family()
    _ = enter("ann", "language=refused born=unknown")
    _ = enter("bo", "language=english born=here")
    expect is_progress(send(copy_to("bo", "language born")))
    expect codes_for("language born") == "-7 -8, -7 -8, -9 -9"
  })
}

test "where there's no answer to copy, the others' are left as they are" {
  with_server(() => {
    start_family()
    _ = enter("ann", "language=french")
    _ = enter("bo", "language=english born=here")
    expect field(send(copy_to("bo cy", "language born")), "next")
      == `[{"question":"born","person":"ann"},{"question":"born","person":"cy"}]`
    expect codes_for("language born") == "2 -9, 2 1, 2 -9"
  })
}

test "a copy raises and withdraws warnings as one change" {
  missed = `[{"type":"missed","question":"language","person":"bo"}]`
  with_server(() => {
    start_family()
    _ = enter("ann", "language=french born=here")
    expect field(send(copy_to("bo", "born")), "raised") == missed
    expect is_quiet(send(copy_to("bo", "born")))
    expect is_quiet(send(copy_to("cy", "born language")))
    expect field(send(copy_to("bo", "language")), "withdrawn") == missed
  })
}

// ## Rejections

test "a copy with a fault is rejected whole, and for that fault even after the finish" {
  is_finished = each(false, true)
  with_server(() => {
    start_family()
    _ = enter("ann", "language=french")
    if is_finished { _ = records_in(send(force_finish)) }
    for (request, reason) in [
      (copy_to("bo zed", "language"), "not_found"),
      (copy_to("bo zed", "born"), "not_found"),
      (copy_to("bo", "language nope"), "not_found"),
      (copy_to("bo", "language", from: "zed"), "not_found"),
      (copy_to("bo", "language").replace(`"h"`, `"i"`), "not_found"),
      (copy_to("", "language"), "bad_request"),
      (copy_to("bo bo", "language"), "bad_request"),
      (copy_to("bo ann", "language"), "bad_request"),
      (copy_to("bo", ""), "bad_request"),
      (copy_to("bo", "language language"), "bad_request"),
      (copy_to("bo", "language tenure"), "bad_request"),
    ] {
      expect reason_of(send(request)) == reason
    }

    expect codes_for("language") == "2, -9, -9"
  })
}

test "a finished interview turns down even a copy that has nothing to give" {
  with_server(() => {
    start_family()
    expect is_quiet(send(copy_to("bo", "born")))
    _ = send(force_finish)
    expect reason_of(send(copy_to("bo", "born"))) == "finished"
  })
}

// ## Branches that aren't open

// Ann's `years_here` is entered before her `born`, so it isn't yet known whether she's asked it.
fn start_out_of_order() {
  questions: List<Text> = [
    `{"name":"age","min":0,"max":120}`,
    `{"name":"born","choices":{"here":1,"abroad":2}}`,
    `{"name":"years_here","min":0,"max":120,"ask_if":"born is abroad"}`,
  ]
  start_interview("\{\"questions\":[{questions.join(",")}]}")
  _ = enter("bo", "age=40 born=abroad years_here=20")
  _ = enter("ann", "age=41 years_here=5")
}

test "a copy is rejected whole while it's undecided whether an answer in it counts" {
  with_server(() => {
    start_out_of_order()
    for value in ["refused", "5"] {
      _ = enter("ann", "years_here={value}")
      reply = send(copy_to("bo", "age years_here"))
      expect reason_of(reply) == "unresolved" and field(reply, "message").contains("years_here")
      expect codes_for("age years_here") == "41 -9, 40 20"
      expect reason_of(send(copy_to("bo zed", "age years_here"))) == "not_found"
    }

    _ = enter("ann", "born=abroad")
    expect is_progress(send(copy_to("bo", "age years_here")))
    ann = `{"person":"ann","codes":{"age":41,"born":2,"years_here":5}}`
    expect records_in(send(finish)) == "[{ann},{ann.replace("ann", "bo")}]"
  })
}

test "a copy goes through if the undecided answer is closed off, cleared or not listed" {
  (change, questions): (Text, Text) = each(
    (answer("ann", "born", `"here"`), "age years_here"),
    (answer("ann", "born", `"refused"`), "age years_here"),
    (clear("ann", "years_here"), "age years_here"),
    (status, "age"),
  )
  with_server(() => {
    start_out_of_order()
    _ = send(change)
    expect is_progress(send(copy_to("bo", questions)))
    expect codes_for("age born years_here").ends_with(", 41 2 20")
  })
}

test "after the finish, a copy of an undecided answer is rejected as finished" {
  with_server(() => {
    start_out_of_order()
    _ = records_in(send(force_finish))
    expect reason_of(send(copy_to("bo", "age years_here"))) == "finished"
  })
}

test "a rejected copy names each undecided answer, in whatever order they're listed" {
  with_server(() => {
    start_family(origins.replace(`"french":2}`, `"french":2},"ask_if":"age > 2"`))
    _ = send(clear("ann", "age"))
    _ = enter("ann", "language=french years_here=5")
    reply = send(copy_to("bo", each(all_three, "years_here born language")))
    expect field(reply, "message")
      == `"it's still undecided whether ann is asked language, years_here"`
  })
}

// A branch that's closed, and then one that's undecided.
test "an answer that's set aside isn't copied, so it can't reach someone else's record" {
  (correction, is_accepted, codes): (Text, Bool, Text) = each(
    (answer("ann", "born", `"here"`), true, "-1, 30, -9"),
    (clear("ann", "born"), false, "-9, 30, -9"),
  )
  with_server(() => {
    start_family()
    _ = enter("ann", "language=french born=abroad years_here=5")
    _ = enter("bo", "language=french born=abroad years_here=30")
    _ = send(correction)
    reply = send(copy_to("bo cy", "years_here"))
    expect if is_accepted { is_progress(reply) } else { reason_of(reply) == "unresolved" }
    expect field(if is_accepted { reply } else { send(status) }, "set_aside")
      == `[{"question":"years_here","person":"ann"}]`

    _ = enter("cy", "language=french born=abroad")
    expect codes_for("years_here") == codes
  })
}

test "an answer that's copied to a closed branch is set aside until that opens" {
  with_server(() => {
    start_family()
    _ = enter("ann", "language=french born=abroad years_here=5")
    _ = enter("bo", "language=french born=here")
    expect field(send(copy_to("bo", "years_here")), "set_aside")
      == `[{"question":"years_here","person":"bo"}]`

    _ = enter("bo", "born=abroad")
    expect codes_for("years_here") == "5, 5, -9"
  })
}

test "an answer that's copied to an undecided branch is set aside, and is checked once that opens" {
  missed = `[{"type":"missed","question":"born","person":"bo"}]`
  with_server(() => {
    start_newcomers()
    copied = send(copy_to("bo", "years_here"))
    expect is_progress(copied) and field(copied, "raised") == missed
    expect field(copied, "set_aside") == `[{"question":"years_here","person":"bo"}]`

    opened = enter("bo", "born=abroad")
    expect field(opened, "withdrawn") == missed and field(opened, "set_aside") == "[]"
    expect field(opened, "raised")
      == `[{"type":"conflict","check":"newcomer","person":"bo","soft":true}]`
  })
}

// Bo is always asked `years_here`. Copying `born` closes that branch for Ann, or else opens it.
test "a copy goes by the branches that were open before it, in whatever order it's listed" {
  (count, codes) = each(("< 3", "-1, 5, -1"), ("== 3", "5, -9, -9"))
  questions = each("born years_here", "years_here born")
  rule = "age == 40 or count(member.born is abroad) {count}"
  with_server(() => {
    start_family(origins.replace("born is abroad", rule))
    for person in ["bo", "cy"] { _ = enter(person, "born=here") }
    _ = enter("ann", "born=abroad years_here=5")
    expect is_progress(send(copy_to("bo cy", questions)))
    expect codes_for("years_here") == codes
  })
}

// ## Confirmations

test "a confirmation only lapses when a copy changes an answer behind it" {
  with_server(() => {
    start_family()
    for person in ["ann", "bo"] {
      _ = enter(person, "language=french born=abroad years_here=0")
    }

    _ = send(confirm("newcomer", "bo"))
    for request in [copy_to("bo", all_three), answer("ann", "years_here", "3")] {
      expect is_progress(send(request)) and confirmed() == "[{noted("newcomer", "bo")}]"
    }

    expect is_quiet(send(copy_to("bo", all_three)))
    expect codes_for("years_here") == "3, 3, -9" and confirmed() == "[]"
  })
}

// Bo's branch would close and open again if `born` and `language` were copied one at a time.
test "a confirmation outlasts a copy that would only have disturbed it partway through" {
  questions = each("born language", "language born")
  with_server(() => {
    start_family(origins.replace("born is abroad", "born == language"))
    _ = enter("ann", "language=french born=abroad")
    _ = enter("bo", "language=english born=here years_here=0")
    _ = send(confirm("newcomer", "bo"))
    expect is_quiet(send(copy_to("bo", questions)))
    expect codes_for("language born") == "2 2, 2 2, -9 -9"
    expect confirmed() == "[{noted("newcomer", "bo")}]"
  })
}

// ## Failures and races

test "whatever fails, a copy and its lapses are kept whole or not at all" {
  with_server(() => {
    start_family()
    _ = enter("ann", "language=french born=abroad years_here=5")
    _ = enter("bo", "language=english born=abroad years_here=0")
    _ = send(confirm("newcomer", "bo"))
    reply = simulate(() => send(copy_to("bo cy", all_three)))

    restart()
    if confirmed() == "[]" {
      expect codes_for(all_three) == "2 2 5, 2 2 5, 2 2 5"
    } else {
      expect not is_progress(reply)
      expect codes_for(all_three) == "2 2 5, 1 2 0, -9 -9 -9"
    }
  })
}

test "when copies race with each other and with a correction, nobody sees half of one" {
  with_server(() => {
    start_family()
    _ = enter("ann", "language=french born=abroad")
    _ = enter("bo", "language=english born=here")
    requests = [
      copy_to("bo cy", "language born"),
      copy_to("ann cy", "born language", from: "bo"),
      answer("cy", "age", "10"),
    ]

    for i in 0..4 { sign_in("client-{i}") }
    seen = simulate(only: [], () => tasks.map_index(4, i => {
      if i < 3 { expect is_progress(send(requests[i], on: "client-{i}")) }
      codes_for("language born", on: "client-{i}")
    }))

    // Whichever copy came first gave everyone the same answers, so the other changed nothing.
    settled = codes_for("language born")
    expect settled == "2 2, 2 2, 2 2" or settled == "1 1, 1 1, 1 1"
    expect seen.all(codes => codes == settled or codes == "2 2, 1 1, -9 -9")
    expect codes_for("age") == "41, 40, 10"
  })
}

// Counts of refused and unknown answers.
import server/scenarios
import /src/main { with_server }
import ./helpers/client { enter, send, start_interview }
import ./helpers/replies { field, flagged_in, records_in }
import ./helpers/requests { answer, finish }

with scenarios

const pensions = `
  {"questions":[
    {"name":"age","min":0,"max":120},
    {"name":"relation","choices":{"head":1,"other":2}},
    {"name":"pension","scope":"household","choices":{"yes":1,"no":2},
     "ask_if":"count(member.age < 65) == 0"}],
   "checks":[
    {"name":"no_adult","conflict_if":"count(member.age > 17) == 0"},
    {"name":"one_head","conflict_if":"count(member.relation is head) != 1"}]}
  `.replace("\n", "")

test "someone who doesn't give their age may be an adult, so the call can finish" {
  (word, code) = each((`"refused"`, -7), (`"unknown"`, -8))
  no_adult = `[{"type":"conflict","check":"no_adult"}]`
  with_server(() => {
    start_interview(pensions, `["cy"]`)
    expect field(send(answer("cy", "age", "12")), "raised") == no_adult
    _ = send(answer("cy", "relation", `"head"`))

    corrected = send(answer("cy", "age", word))
    expect field(corrected, "withdrawn") == no_adult
    expect field(corrected, "next") == `[{"question":"pension"}]`

    _ = send(answer("", "pension", `"no"`))
    finished = send(finish)
    expect records_in(finished)
      == `[{"person":"cy","codes":{"age":` + "{code}" + `,"relation":1,"pension":2}}]`
    expect field(finished, "warnings") == "[]" and field(finished, "set_aside") == "[]"
  })
}

test "a count with a refusal in it is only flagged if it conflicts either way" {
  with_server(() => {
    start_interview(pensions, `["ann","bo","cy"]`)
    for person in ["ann", "bo", "cy"] { _ = send(answer(person, "age", "40")) }
    for person in ["ann", "bo"] { _ = send(answer(person, "relation", `"other"`)) }
    expect field(send(answer("cy", "relation", `"refused"`)), "warnings") == "[]"
    expect field(send(answer("ann", "relation", `"head"`)), "warnings") == "[]"
    expect field(send(answer("bo", "relation", `"head"`)), "raised")
      == `[{"type":"conflict","check":"one_head"}]`
  })
}

test "a refusal hides a wrong size from a sum of counts, but not from a count of everyone" {
  definition = `
    {"questions":[
      {"name":"size","scope":"household","min":1,"max":50},
      {"name":"age","min":0,"max":120}],
     "checks":[
      {"name":"sum","conflict_if":"count(member.age < 18) + count(member.age >= 18) != size"},
      {"name":"everyone","conflict_if":"count(1 > 0) != size"}]}
    `.replace("\n", "")
  with_server(() => {
    start_interview(definition)
    _ = enter("ann", "age=40")
    _ = enter("bo", "age=refused")
    expect field(enter("", "size=3"), "warnings") == `[{"type":"conflict","check":"everyone"}]`
    expect field(enter("", "size=2"), "warnings") == "[]"
  })
}

test "a refusal only leaves open the comparisons and labels that are inside a count" {
  checks = `
    "checks":[
      {"name":"eldest","conflict_if":"count(member.age > age) == 0"},
      {"name":"others","conflict_if":"count(member.relation is not head) > 0"},
      {"name":"no_known_adult",
       "conflict_if":"count(member.age is answered and member.age > 17) == 0"},
      {"name":"not_head","conflict_if":"relation is not head"},
      {"name":"no_pension","conflict_if":"count(member.pension > 0) == 0"},
      {"name":"no_sum","conflict_if":"count(member.relation + pension > 0) == 0"},
    `.replace("\n", "")
  with_server(() => {
    start_interview(pensions.replace(`"checks":[`, checks), `["ann"]`)
    _ = send(answer("ann", "age", `"refused"`))
    expect flagged_in(send(answer("ann", "relation", `"refused"`))) == "no_known_adult not_head"

    // The pension is now skipped, which makes a comparison false even beside a refusal.
    expect flagged_in(send(answer("ann", "age", "40"))) == "eldest not_head no_pension no_sum"
  })
}

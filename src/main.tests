// These tests run the real main on a simulated network, disk and clock.
import random { Rng }
import tasks
import server/scenarios
import ./model { Model, Question, Said, Who }
import ./survey { pick, Survey }
import ./survey_model { Expected, Held, Made, places, Spot, SurveyModel }
import ./scenes/helpers/client {
  codes_for, confirmed, enter, restart, send, sign_in, start_interview, token,
}
import ./scenes/helpers/replies { field, is_progress, is_quiet, reason_of, records_in, set_in }
import ./scenes/helpers/requests {
  answer, clear, confirm, copy_to, explain, finish, force_finish, noted, roster, status, unconfirm,
}
import ./scenes/helpers/surveys { labor }

with scenarios

const settings: [Str; _] = ["--listen", "127.0.0.1:8090", "TOKENS=center:{token}"]

// The server is running, and the connection "client" has signed in.
pub fn with_server(scenario: fn()) {
  scenarios.run(main, settings: settings, () => {
    sign_in("client")
    scenario()
  })
}

// The data folder has these files, and the server hasn't been started yet.
pub fn with_data(files: [(Str, [u8])], scenario: fn()) {
  scenarios.run(main, autostart: false, settings: settings, () => {
    for (name, contents) in files { scenarios.write_file("data/{name}", contents) }
    scenario()
  })
}

// ## Copying answers

const origins = `
  {"questions":[
    {"name":"tenure","scope":"household","choices":{"own":1,"rent":2}},
    {"name":"age","min":0,"max":120},
    {"name":"language","choices":{"english":1,"french":2}},
    {"name":"born","choices":{"here":1,"abroad":2}},
    {"name":"years_here","min":0,"max":120,"ask_if":"born is abroad"}],
   "checks":[
    {"name":"too_long","conflict_if":"years_here > age"},
    {"name":"newcomer","conflict_if":"years_here < 1","soft":true}]}
  `.replace("\n", "")
const all_three = "language born years_here"

fn start_family(definition: Str = origins) {
  start_interview(definition, `["ann","bo","cy"]`)
  _ = enter("", "tenure=own")
  for (person, age) in [("ann", 41), ("bo", 40), ("cy", 9)] { _ = enter(person, "age={age}") }
}

test "copied answers survive a restart and reach the records, and then can't be copied again" {
  with_server(() => {
    start_family()
    _ = enter("ann", "language=french born=abroad years_here=5")
    copied = send(copy_to("bo cy", all_three))
    expect field(copied, "warnings") == "[]" and field(copied, "next") == "[]"

    restart()
    cy = `{"person":"cy","codes":{"tenure":1,"age":9,"language":2,"born":2,"years_here":5}}`
    ann = cy.replace("cy", "ann").replace("9", "41")
    bo = cy.replace("cy", "bo").replace("9", "40")
    expect records_in(send(finish)) == "[{ann},{bo},{cy}]"
    expect reason_of(send(copy_to("bo cy", all_three))) == "finished"
  })
}

test "a copied answer is checked for its new owner, and is corrected by itself" {
  cys_conflict = `[{"type":"conflict","check":"too_long","person":"cy"}]`
  with_server(() => {
    start_family()
    _ = enter("ann", "language=french born=abroad years_here=20")
    expect field(send(copy_to("bo cy", all_three)), "raised") == cys_conflict
    expect field(enter("cy", "years_here=9"), "withdrawn") == cys_conflict
    expect codes_for("years_here") == "20, 20, 9"

    _ = enter("ann", "language=english")
    expect codes_for("language") == "1, 2, 2"
  })
}

test "refused and unknown are copied, and replace what was there" {
  with_server(() => {
    start_family()
    _ = enter("ann", "language=refused born=unknown")
    _ = enter("bo", "language=english born=here")
    expect is_progress(send(copy_to("bo", "language born")))
    expect codes_for("language born") == "-7 -8, -7 -8, -9 -9"
  })
}

test "where there's no answer to copy, the others' are left as they are" {
  with_server(() => {
    start_family()
    _ = enter("ann", "language=french")
    _ = enter("bo", "language=english born=here")
    expect field(send(copy_to("bo cy", "language born")), "next")
      == `[{"question":"born","person":"ann"},{"question":"born","person":"cy"}]`
    expect codes_for("language born") == "2 -9, 2 1, 2 -9"
  })
}

test "a copy raises and withdraws warnings as one change" {
  missed = `[{"type":"missed","question":"language","person":"bo"}]`
  with_server(() => {
    start_family()
    _ = enter("ann", "language=french born=here")
    expect field(send(copy_to("bo", "born")), "raised") == missed
    expect is_quiet(send(copy_to("bo", "born")))
    expect is_quiet(send(copy_to("cy", "born language")))
    expect field(send(copy_to("bo", "language")), "withdrawn") == missed
  })
}

test "a confirmation only lapses when a copy changes an answer behind it" {
  with_server(() => {
    start_family()
    for person in ["ann", "bo"] {
      _ = enter(person, "language=french born=abroad years_here=0")
    }

    _ = send(confirm("newcomer", "bo"))
    for request in [copy_to("bo", all_three), answer("ann", "years_here", "3")] {
      expect is_progress(send(request)) and confirmed() == "[{noted("newcomer", "bo")}]"
    }

    expect is_quiet(send(copy_to("bo", all_three)))
    expect codes_for("years_here") == "3, 3, -9" and confirmed() == "[]"
  })
}

test "a copy with a fault is rejected whole, and for that fault even after the finish" {
  is_finished = each(false, true)
  with_server(() => {
    start_family()
    _ = enter("ann", "language=french")
    if is_finished { _ = records_in(send(force_finish)) }
    for (request, reason) in [
      (copy_to("bo zed", "language"), "not_found"),
      (copy_to("bo zed", "born"), "not_found"),
      (copy_to("bo", "language nope"), "not_found"),
      (copy_to("bo", "language", from: "zed"), "not_found"),
      (copy_to("bo", "language").replace(`"h"`, `"i"`), "not_found"),
      (copy_to("", "language"), "bad_request"),
      (copy_to("bo bo", "language"), "bad_request"),
      (copy_to("bo ann", "language"), "bad_request"),
      (copy_to("bo", ""), "bad_request"),
      (copy_to("bo", "language language"), "bad_request"),
      (copy_to("bo", "language tenure"), "bad_request"),
    ] {
      expect reason_of(send(request)) == reason
    }

    expect codes_for("language") == "2, -9, -9"
  })
}

test "a finished interview turns down even a copy that has nothing to give" {
  with_server(() => {
    start_family()
    expect is_quiet(send(copy_to("bo", "born")))
    _ = send(force_finish)
    expect reason_of(send(copy_to("bo", "born"))) == "finished"
  })
}

// Ann's `years_here` is entered before her `born`, so it isn't yet known whether she's asked it.
fn start_out_of_order() {
  questions: List<Text> = [
    `{"name":"age","min":0,"max":120}`,
    `{"name":"born","choices":{"here":1,"abroad":2}}`,
    `{"name":"years_here","min":0,"max":120,"ask_if":"born is abroad"}`,
  ]
  start_interview("\{\"questions\":[{questions.join(",")}]}")
  _ = enter("bo", "age=40 born=abroad years_here=20")
  _ = enter("ann", "age=41 years_here=5")
}

test "a copy is rejected whole while it's undecided whether an answer in it counts" {
  with_server(() => {
    start_out_of_order()
    for value in ["refused", "5"] {
      _ = enter("ann", "years_here={value}")
      reply = send(copy_to("bo", "age years_here"))
      expect reason_of(reply) == "unresolved" and field(reply, "message").contains("years_here")
      expect codes_for("age years_here") == "41 -9, 40 20"
      expect reason_of(send(copy_to("bo zed", "age years_here"))) == "not_found"
    }

    _ = enter("ann", "born=abroad")
    expect is_progress(send(copy_to("bo", "age years_here")))
    ann = `{"person":"ann","codes":{"age":41,"born":2,"years_here":5}}`
    expect records_in(send(finish)) == "[{ann},{ann.replace("ann", "bo")}]"
  })
}

test "a copy goes through if the undecided answer is closed off, cleared or not listed" {
  (change, questions): (Text, Text) = each(
    (answer("ann", "born", `"here"`), "age years_here"),
    (answer("ann", "born", `"refused"`), "age years_here"),
    (clear("ann", "years_here"), "age years_here"),
    (status, "age"),
  )
  with_server(() => {
    start_out_of_order()
    _ = send(change)
    expect is_progress(send(copy_to("bo", questions)))
    expect codes_for("age born years_here").ends_with(", 41 2 20")
  })
}

test "after the finish, a copy of an undecided answer is rejected as finished" {
  with_server(() => {
    start_out_of_order()
    _ = records_in(send(force_finish))
    expect reason_of(send(copy_to("bo", "age years_here"))) == "finished"
  })
}

test "a rejected copy names each undecided answer, in whatever order they're listed" {
  with_server(() => {
    start_family(origins.replace(`"french":2}`, `"french":2},"ask_if":"age > 2"`))
    _ = send(clear("ann", "age"))
    _ = enter("ann", "language=french years_here=5")
    reply = send(copy_to("bo", each(all_three, "years_here born language")))
    expect field(reply, "message")
      == `"it's still undecided whether ann is asked language, years_here"`
  })
}

// A branch that's closed, and then one that's undecided.
test "an answer that's set aside isn't copied, so it can't reach someone else's record" {
  (correction, is_accepted, codes): (Text, Bool, Text) = each(
    (answer("ann", "born", `"here"`), true, "-1, 30, -9"),
    (clear("ann", "born"), false, "-9, 30, -9"),
  )
  with_server(() => {
    start_family()
    _ = enter("ann", "language=french born=abroad years_here=5")
    _ = enter("bo", "language=french born=abroad years_here=30")
    _ = send(correction)
    reply = send(copy_to("bo cy", "years_here"))
    expect if is_accepted { is_progress(reply) } else { reason_of(reply) == "unresolved" }
    expect field(if is_accepted { reply } else { send(status) }, "set_aside")
      == `[{"question":"years_here","person":"ann"}]`

    _ = enter("cy", "language=french born=abroad")
    expect codes_for("years_here") == codes
  })
}

test "an answer that's copied to a closed branch is set aside until that opens" {
  with_server(() => {
    start_family()
    _ = enter("ann", "language=french born=abroad years_here=5")
    _ = enter("bo", "language=french born=here")
    expect field(send(copy_to("bo", "years_here")), "set_aside")
      == `[{"question":"years_here","person":"bo"}]`

    _ = enter("bo", "born=abroad")
    expect codes_for("years_here") == "5, 5, -9"
  })
}

// Bo is always asked `years_here`. Copying `born` closes that branch for Ann, or else opens it.
test "a copy goes by the branches that were open before it, in whatever order it's listed" {
  (count, codes) = each(("< 3", "-1, 5, -1"), ("== 3", "5, -9, -9"))
  questions = each("born years_here", "years_here born")
  rule = "age == 40 or count(member.born is abroad) {count}"
  with_server(() => {
    start_family(origins.replace("born is abroad", rule))
    for person in ["bo", "cy"] { _ = enter(person, "born=here") }
    _ = enter("ann", "born=abroad years_here=5")
    expect is_progress(send(copy_to("bo cy", questions)))
    expect codes_for("years_here") == codes
  })
}

// Bo's branch would close and open again if `born` and `language` were copied one at a time.
test "a confirmation outlasts a copy that would only have disturbed it partway through" {
  questions = each("born language", "language born")
  with_server(() => {
    start_family(origins.replace("born is abroad", "born == language"))
    _ = enter("ann", "language=french born=abroad")
    _ = enter("bo", "language=english born=here years_here=0")
    _ = send(confirm("newcomer", "bo"))
    expect is_quiet(send(copy_to("bo", questions)))
    expect codes_for("language born") == "2 2, 2 2, -9 -9"
    expect confirmed() == "[{noted("newcomer", "bo")}]"
  })
}

test "whatever fails, a copy and its lapses are kept whole or not at all" {
  with_server(() => {
    start_family()
    _ = enter("ann", "language=french born=abroad years_here=5")
    _ = enter("bo", "language=english born=abroad years_here=0")
    _ = send(confirm("newcomer", "bo"))
    reply = simulate(() => send(copy_to("bo cy", all_three)))

    restart()
    if confirmed() == "[]" {
      expect codes_for(all_three) == "2 2 5, 2 2 5, 2 2 5"
    } else {
      expect not is_progress(reply)
      expect codes_for(all_three) == "2 2 5, 1 2 0, -9 -9 -9"
    }
  })
}

test "when copies race with each other and with a correction, nobody sees half of one" {
  with_server(() => {
    start_family()
    _ = enter("ann", "language=french born=abroad")
    _ = enter("bo", "language=english born=here")
    requests = [
      copy_to("bo cy", "language born"),
      copy_to("ann cy", "born language", from: "bo"),
      answer("cy", "age", "10"),
    ]

    for i in 0..4 { sign_in("client-{i}") }
    seen = simulate(only: [], () => tasks.map_index(4, i => {
      if i < 3 { expect is_progress(send(requests[i], on: "client-{i}")) }
      codes_for("language born", on: "client-{i}")
    }))

    // Whichever copy came first gave everyone the same answers, so the other changed nothing.
    settled = codes_for("language born")
    expect settled == "2 2, 2 2, 2 2" or settled == "1 1, 1 1, 1 1"
    expect seen.all(codes => codes == settled or codes == "2 2, 1 1, -9 -9")
    expect codes_for("age") == "41, 40, 10"
  })
}

// ## Against a model

type Step = answer(Who, Question, Said) | clear(Who, Question) | join(Who) | leave(Who)

// These lead to an interview with every question answered, and a contradiction in it.
const opening: List<Step> = [
  :answer(:ann, :tenure, :six),
  :answer(:ann, :rent, :eighteen),
  :answer(:ann, :age, :eighteen),
  :answer(:ann, :works, :five),
  :answer(:ann, :years, :five),
  :answer(:bo, :age, :fifteen),
  :answer(:bo, :works, :five),
  :answer(:bo, :years, :seventeen),
]

fn Step.request(self) -> Text {
  match self {
    :answer(who, question, said) => {
      value = if said.number < 0 { "\"{said.name}\"" } else { "{said.code_for(question)}" }
      answer(if question.is_for_household() { "" } else { who.name }, question.name, value)
    }
    :clear(who, question) =>
      clear(if question.is_for_household() { "" } else { who.name }, question.name)
    :join(who) => roster("add", who.name)
    :leave(who) => roster("remove", who.name)
  }
}

fn Step.apply(self, edit expected: Model) -> Bool {
  match self {
    :answer(who, question, said) => expected.enter(who, question, said)
    :clear(who, question) => expected.enter(who, question, none)
    :join(who) => expected.join(who)
    :leave(who) => expected.leave(who)
  }
}

test "any run of answers and corrections agrees with a model" (is_primed: Bool, steps: List<Step>) {
  with_server(() => {
    start_interview(labor)
    var expected = Model {}
    for step in if is_primed { opening + steps } else { steps } {
      before = expected.warnings()
      is_accepted = step.apply(edit expected)
      reply = send(step.request())
      expect is_progress(reply) == is_accepted
      if is_accepted {
        expect set_in(reply, "warnings") == expected.warnings()
        expect set_in(reply, "raised") == expected.warnings().difference(before)
        expect set_in(reply, "withdrawn") == before.difference(expected.warnings())
      }

      expect field(send(status), "draft") == expected.records()
    }

    is_clean = expected.warnings().is_empty() and not expected.has_missing()
    expect send(finish).starts_with(`{"type":"records",`) == is_clean
    finished = send(force_finish)
    expect records_in(finished) == expected.records()
    expect set_in(finished, "warnings") == expected.warnings(is_finished: true)
  })
}

// ## Against a model of any survey

// Each of these changes the model, and returns the request that does the same.

fn SurveyModel.answer_at_random(edit self, edit rng: Rng, spot: Spot) -> Text {
  (label, code) = pick(edit rng, survey.choices)
  number = if @survey.questions[spot.0].has_choices {
    code
  } else {
    pick(edit rng, @survey.numbers())
  }

  (held, value): (Held, Text) = match rng.below(10) {
    0 => (:refused, `"refused"`)
    1 => (:unknown, `"unknown"`)
    2..=5 if @survey.questions[spot.0].has_choices => (:number(code), "\"{label}\"")
    else => (:number(number), "{number}")
  }

  @answers[spot] = held
  answer(spot.1, "q{spot.0}", value)
}

// Returns at least one of them, in any order.
fn some_of<T: Copy>(edit rng: Rng, take options: List<T>) -> List<T> {
  rng.shuffle(edit options)
  options.truncate(1 + rng.below(options.size))
  options
}

// A copy that should be rejected is sent here, and an answer is returned in its place.
fn SurveyModel.copy_at_random(edit self, edit rng: Rng, from: Text) -> Text {
  to = some_of(edit rng, @people.filter(person => person != from))
  questions = some_of(edit rng, @spots().filter(spot => spot.1 == from).map(spot => spot.0))
  request = copy_to(to.join(" "), questions.map(question => "q{question}").join(" "), from)
  if @copy_answers(from, to, questions) { return request }

  before = send(status)
  expect reason_of(send(request)) == "unresolved" and send(status) == before
  @answer_at_random(edit rng, (questions[0], from))
}

fn SurveyModel.change_at_random(edit self, edit rng: Rng) -> Text {
  spot = pick(edit rng, @spots())
  person: Text = pick(edit rng, ["ann", "bo", "cy", "di"])
  match rng.below(13) {
    0 if not @people.has(person) => {
      @people.push(person)
      roster("add", person)
    }
    1 if @people.has(person) and @people.size > 1 => {
      @people.retain(other => other != person)
      @answers.retain(((_, owner), _) => owner != person)
      roster("remove", person)
    }
    2 => {
      _ = @answers.swap_remove(spot)
      clear(spot.1, "q{spot.0}")
    }
    3..=5 if spot.1 != "" and @people.size > 1 => @copy_at_random(edit rng, spot.1)
    else => @answer_at_random(edit rng, spot)
  }
}

fn expect_progress(request: Str, before: Expected, after: Expected) {
  reply = send(request)
  expect set_in(reply, "raised") == after.warnings.difference(before.warnings)
  expect set_in(reply, "withdrawn") == before.warnings.difference(after.warnings)

  seen = send(status)
  expect field(seen, "draft") == after.records and field(seen, "finished") == "false"
  expect field(seen, "confirmed") == after.confirmed
  for told in [reply, seen] {
    expect set_in(told, "warnings") == after.warnings
    expect field(told, "next") == places(after.next)
    expect field(told, "set_aside") == places(after.set_aside)
  }
}

// Reads a check's answers back, and then tries to confirm it, or takes its confirmation back.
fn SurveyModel.go_over(edit self, edit rng: Rng, made: Made) {
  (check, person, note) = ("c{made.0}", made.1, "note {rng.below(100)}")
  expect field(send(explain(check, person)), "answers") == @behind(made)

  before = @expected()
  if rng.below(8) == 0 {
    _ = @confirmations.swap_remove(made)
    expect_progress(unconfirm(check, person), before, @expected())
  } else if @confirm(made, note) {
    expect_progress(confirm(check, person, note), before, @expected())
  } else {
    expect reason_of(send(confirm(check, person, note))) == "not_confirmable"
  }
}

// A seed gives deeper conditions and longer calls than generated values would.
test "interviews on made-up questionnaires agree with a model" (seed: u64, is_thorough: Bool) {
  with_server(() => {
    var rng = random.new(seed)
    var call = SurveyModel { survey: Survey(edit rng) }
    start_interview(call.survey.definition())
    for _ in 0..rng.below(39) {
      before = call.expected()
      request = call.change_at_random(edit rng)
      call.lapse()
      expect_progress(request, before, call.expected())

      likely = if rng.below(3) > 0 { call.checks_that_hold() } else { call.checks_made() }
      if not likely.is_empty() {
        made = pick(edit rng, likely)
        call.go_over(edit rng, made)
      }
    }

    // A thorough interviewer goes on until there's nothing left to ask.
    while is_thorough and call.expected().next.first() is some(spot) {
      before = call.expected()
      request = call.answer_at_random(edit rng, spot)
      call.lapse()
      expect_progress(request, before, call.expected())
    }

    if is_thorough {
      for made in call.checks_that_hold() { call.go_over(edit rng, made) }
    }

    last_look = call.expected()
    if last_look.warnings.is_empty() and last_look.next.is_empty() {
      unforced = send(finish)
      expect records_in(unforced) == last_look.records
      expect field(unforced, "set_aside") == places(last_look.set_aside)
      expect not last_look.records.contains(":{call.survey.codes.missing}")
    } else {
      expect reason_of(send(finish)) == "unresolved"
    }

    call.is_finished = true
    finished = send(force_finish)
    expect records_in(finished) == last_look.records
    expect set_in(finished, "warnings") == call.expected().warnings
    for told in [finished, send(status)] {
      expect field(told, "set_aside") == places(last_look.set_aside)
      expect field(told, "confirmed") == last_look.confirmed
    }
  })
}

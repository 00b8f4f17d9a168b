// These tests run the real main on a simulated network, disk and clock.
import random { Rng }
import server/scenarios
import ./model { Model, Question, Said, Who }
import ./survey { pick, Survey }
import ./survey_model { Expected, Held, Made, places, Spot, SurveyModel }
import ./scenes/helpers/client { send, sign_in, start_interview, token }
import ./scenes/helpers/replies { field, is_progress, reason_of, records_in, set_in }
import ./scenes/helpers/requests {
  answer, clear, confirm, copy_to, explain, finish, force_finish, roster, status, unconfirm,
}
import ./scenes/helpers/surveys { labor }

with scenarios

const settings: [Str; _] = ["--listen", "127.0.0.1:8090", "TOKENS=center:{token}"]

// The server is running, and the connection "client" has signed in.
pub fn with_server(scenario: fn()) {
  scenarios.run(main, settings: settings, () => {
    sign_in("client")
    scenario()
  })
}

// The data folder has these files, and the server hasn't been started yet.
pub fn with_data(files: [(Str, [u8])], scenario: fn()) {
  scenarios.run(main, autostart: false, settings: settings, () => {
    for (name, contents) in files { scenarios.write_file("data/{name}", contents) }
    scenario()
  })
}

// ## Against a model

type Step = answer(Who, Question, Said) | clear(Who, Question) | join(Who) | leave(Who)

// These lead to an interview with every question answered, and a contradiction in it.
const opening: List<Step> = [
  :answer(:ann, :tenure, :six),
  :answer(:ann, :rent, :eighteen),
  :answer(:ann, :age, :eighteen),
  :answer(:ann, :works, :five),
  :answer(:ann, :years, :five),
  :answer(:bo, :age, :fifteen),
  :answer(:bo, :works, :five),
  :answer(:bo, :years, :seventeen),
]

fn Step.request(self) -> Text {
  match self {
    :answer(who, question, said) => {
      value = if said.number < 0 { "\"{said.name}\"" } else { "{said.code_for(question)}" }
      answer(if question.is_for_household() { "" } else { who.name }, question.name, value)
    }
    :clear(who, question) =>
      clear(if question.is_for_household() { "" } else { who.name }, question.name)
    :join(who) => roster("add", who.name)
    :leave(who) => roster("remove", who.name)
  }
}

fn Step.apply(self, edit expected: Model) -> Bool {
  match self {
    :answer(who, question, said) => expected.enter(who, question, said)
    :clear(who, question) => expected.enter(who, question, none)
    :join(who) => expected.join(who)
    :leave(who) => expected.leave(who)
  }
}

test "any run of answers and corrections agrees with a model" (is_primed: Bool, steps: List<Step>) {
  with_server(() => {
    start_interview(labor)
    var expected = Model {}
    for step in if is_primed { opening + steps } else { steps } {
      before = expected.warnings()
      is_accepted = step.apply(edit expected)
      reply = send(step.request())
      expect is_progress(reply) == is_accepted
      if is_accepted {
        expect set_in(reply, "warnings") == expected.warnings()
        expect set_in(reply, "raised") == expected.warnings().difference(before)
        expect set_in(reply, "withdrawn") == before.difference(expected.warnings())
      }

      expect field(send(status), "draft") == expected.records()
    }

    is_clean = expected.warnings().is_empty() and not expected.has_missing()
    expect send(finish).starts_with(`{"type":"records",`) == is_clean
    finished = send(force_finish)
    expect records_in(finished) == expected.records()
    expect set_in(finished, "warnings") == expected.warnings(is_finished: true)
  })
}

// ## Against a model of any survey

// Each of these changes the model, and returns the request that does the same.

fn SurveyModel.answer_at_random(edit self, edit rng: Rng, spot: Spot) -> Text {
  (label, code) = pick(edit rng, survey.choices)
  number = if @survey.questions[spot.0].has_choices {
    code
  } else {
    pick(edit rng, @survey.numbers())
  }

  (held, value): (Held, Text) = match rng.below(10) {
    0 => (:refused, `"refused"`)
    1 => (:unknown, `"unknown"`)
    2..=5 if @survey.questions[spot.0].has_choices => (:number(code), "\"{label}\"")
    else => (:number(number), "{number}")
  }

  @answers[spot] = held
  answer(spot.1, "q{spot.0}", value)
}

// Returns at least one of them, in any order.
fn some_of<T: Copy>(edit rng: Rng, take options: List<T>) -> List<T> {
  rng.shuffle(edit options)
  options.truncate(1 + rng.below(options.size))
  options
}

// A copy that should be rejected is sent here, and an answer is returned in its place.
fn SurveyModel.copy_at_random(edit self, edit rng: Rng, from: Text) -> Text {
  to = some_of(edit rng, @people.filter(person => person != from))
  questions = some_of(edit rng, @spots().filter(spot => spot.1 == from).map(spot => spot.0))
  request = copy_to(to.join(" "), questions.map(question => "q{question}").join(" "), from)
  if @copy_answers(from, to, questions) { return request }

  before = send(status)
  expect reason_of(send(request)) == "unresolved" and send(status) == before
  @answer_at_random(edit rng, (questions[0], from))
}

fn SurveyModel.change_at_random(edit self, edit rng: Rng) -> Text {
  spot = pick(edit rng, @spots())
  person: Text = pick(edit rng, ["ann", "bo", "cy", "di"])
  match rng.below(13) {
    0 if not @people.has(person) => {
      @people.push(person)
      roster("add", person)
    }
    1 if @people.has(person) and @people.size > 1 => {
      @people.retain(other => other != person)
      @answers.retain(((_, owner), _) => owner != person)
      roster("remove", person)
    }
    2 => {
      _ = @answers.swap_remove(spot)
      clear(spot.1, "q{spot.0}")
    }
    3..=5 if spot.1 != "" and @people.size > 1 => @copy_at_random(edit rng, spot.1)
    else => @answer_at_random(edit rng, spot)
  }
}

fn expect_progress(request: Str, before: Expected, after: Expected) {
  reply = send(request)
  expect set_in(reply, "raised") == after.warnings.difference(before.warnings)
  expect set_in(reply, "withdrawn") == before.warnings.difference(after.warnings)

  seen = send(status)
  expect field(seen, "draft") == after.records and field(seen, "finished") == "false"
  expect field(seen, "confirmed") == after.confirmed
  for told in [reply, seen] {
    expect set_in(told, "warnings") == after.warnings
    expect field(told, "next") == places(after.next)
    expect field(told, "set_aside") == places(after.set_aside)
  }
}

// Reads a check's answers back, and then tries to confirm it, or takes its confirmation back.
fn SurveyModel.go_over(edit self, edit rng: Rng, made: Made) {
  (check, person, note) = ("c{made.0}", made.1, "note {rng.below(100)}")
  expect field(send(explain(check, person)), "answers") == @behind(made)

  before = @expected()
  if rng.below(8) == 0 {
    _ = @confirmations.swap_remove(made)
    expect_progress(unconfirm(check, person), before, @expected())
  } else if @confirm(made, note) {
    expect_progress(confirm(check, person, note), before, @expected())
  } else {
    expect reason_of(send(confirm(check, person, note))) == "not_confirmable"
  }
}

// A seed gives deeper conditions and longer calls than generated values would.
test "interviews on made-up questionnaires agree with a model" (seed: u64, is_thorough: Bool) {
  with_server(() => {
    var rng = random.new(seed)
    var call = SurveyModel { survey: Survey(edit rng) }
    start_interview(call.survey.definition())
    for _ in 0..rng.below(39) {
      before = call.expected()
      request = call.change_at_random(edit rng)
      call.lapse()
      expect_progress(request, before, call.expected())

      likely = if rng.below(3) > 0 { call.checks_that_hold() } else { call.checks_made() }
      if not likely.is_empty() {
        made = pick(edit rng, likely)
        call.go_over(edit rng, made)
      }
    }

    // A thorough interviewer goes on until there's nothing left to ask.
    while is_thorough and call.expected().next.first() is some(spot) {
      before = call.expected()
      request = call.answer_at_random(edit rng, spot)
      call.lapse()
      expect_progress(request, before, call.expected())
    }

    if is_thorough {
      for made in call.checks_that_hold() { call.go_over(edit rng, made) }
    }

    last_look = call.expected()
    if last_look.warnings.is_empty() and last_look.next.is_empty() {
      unforced = send(finish)
      expect records_in(unforced) == last_look.records
      expect field(unforced, "set_aside") == places(last_look.set_aside)
      expect not last_look.records.contains(":{call.survey.codes.missing}")
    } else {
      expect reason_of(send(finish)) == "unresolved"
    }

    call.is_finished = true
    finished = send(force_finish)
    expect records_in(finished) == last_look.records
    expect set_in(finished, "warnings") == call.expected().warnings
    for told in [finished, send(status)] {
      expect field(told, "set_aside") == places(last_look.set_aside)
      expect field(told, "confirmed") == last_look.confirmed
    }
  })
}

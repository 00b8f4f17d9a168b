// Random interviews on made-up questionnaires, compared with the model in src/survey_model.tests.
import random { Rng }
import server/scenarios
import /src/main { with_server }
import /src/survey { pick, Survey }
import /src/survey_model { Expected, Held, Made, places, Spot, SurveyModel }
import ./helpers/client { send, start_interview }
import ./helpers/replies { field, reason_of, records_in, set_in }
import ./helpers/requests {
  answer, clear, confirm, copy_to, explain, finish, force_finish, roster, status, unconfirm,
}

with scenarios

// Each of these changes the model, and returns the request that does the same.

fn SurveyModel.answer_at_random(edit self, edit rng: Rng, spot: Spot) -> Text {
  (label, code) = pick(edit rng, survey.choices)
  number = if @survey.questions[spot.0].has_choices {
    code
  } else {
    pick(edit rng, @survey.numbers())
  }

  (held, value): (Held, Text) = match rng.below(10) {
    0 => (:refused, `"refused"`)
    1 => (:unknown, `"unknown"`)
    2..=5 if @survey.questions[spot.0].has_choices => (:number(code), "\"{label}\"")
    else => (:number(number), "{number}")
  }

  @answers[spot] = held
  answer(spot.1, "q{spot.0}", value)
}

// Returns at least one of them, in any order.
fn some_of<T: Copy>(edit rng: Rng, take options: List<T>) -> List<T> {
  rng.shuffle(edit options)
  options.truncate(1 + rng.below(options.size))
  options
}

// A copy that should be rejected is sent here, and an answer is returned in its place.
fn SurveyModel.copy_at_random(edit self, edit rng: Rng, from: Text) -> Text {
  to = some_of(edit rng, @people.filter(person => person != from))
  questions = some_of(edit rng, @spots().filter(spot => spot.1 == from).map(spot => spot.0))
  request = copy_to(to.join(" "), questions.map(question => "q{question}").join(" "), from)
  if @copy_answers(from, to, questions) { return request }

  before = send(status)
  expect reason_of(send(request)) == "unresolved" and send(status) == before
  @answer_at_random(edit rng, (questions[0], from))
}

fn SurveyModel.change_at_random(edit self, edit rng: Rng) -> Text {
  spot = pick(edit rng, @spots())
  person: Text = pick(edit rng, ["ann", "bo", "cy", "di"])
  match rng.below(13) {
    0 if not @people.has(person) => {
      @people.push(person)
      roster("add", person)
    }
    1 if @people.has(person) and @people.size > 1 => {
      @people.retain(other => other != person)
      @answers.retain(((_, owner), _) => owner != person)
      roster("remove", person)
    }
    2 => {
      _ = @answers.swap_remove(spot)
      clear(spot.1, "q{spot.0}")
    }
    3..=5 if spot.1 != "" and @people.size > 1 => @copy_at_random(edit rng, spot.1)
    else => @answer_at_random(edit rng, spot)
  }
}

fn expect_progress(request: Str, before: Expected, after: Expected) {
  reply = send(request)
  expect set_in(reply, "raised") == after.warnings.difference(before.warnings)
  expect set_in(reply, "withdrawn") == before.warnings.difference(after.warnings)

  seen = send(status)
  expect field(seen, "draft") == after.records and field(seen, "finished") == "false"
  expect field(seen, "confirmed") == after.confirmed
  for told in [reply, seen] {
    expect set_in(told, "warnings") == after.warnings
    expect field(told, "next") == places(after.next)
    expect field(told, "set_aside") == places(after.set_aside)
  }
}

// Reads a check's answers back, and then tries to confirm it, or takes its confirmation back.
fn SurveyModel.go_over(edit self, edit rng: Rng, made: Made) {
  (check, person, note) = ("c{made.0}", made.1, "note {rng.below(100)}")
  expect field(send(explain(check, person)), "answers") == @behind(made)

  before = @expected()
  if rng.below(8) == 0 {
    _ = @confirmations.swap_remove(made)
    expect_progress(unconfirm(check, person), before, @expected())
  } else if @confirm(made, note) {
    expect_progress(confirm(check, person, note), before, @expected())
  } else {
    expect reason_of(send(confirm(check, person, note))) == "not_confirmable"
  }
}

// A seed gives deeper conditions and longer calls than generated values would.
test "interviews on made-up questionnaires agree with a model" (seed: u64, is_thorough: Bool) {
  with_server(() => {
    var rng = random.new(seed)
    var call = SurveyModel { survey: Survey(edit rng) }
    start_interview(call.survey.definition())
    for _ in 0..rng.below(39) {
      before = call.expected()
      request = call.change_at_random(edit rng)
      call.lapse()
      expect_progress(request, before, call.expected())

      likely = if rng.below(3) > 0 { call.checks_that_hold() } else { call.checks_made() }
      if not likely.is_empty() {
        made = pick(edit rng, likely)
        call.go_over(edit rng, made)
      }
    }

    // A thorough interviewer goes on until there's nothing left to ask.
    while is_thorough and call.expected().next.first() is some(spot) {
      before = call.expected()
      request = call.answer_at_random(edit rng, spot)
      call.lapse()
      expect_progress(request, before, call.expected())
    }

    if is_thorough {
      for made in call.checks_that_hold() { call.go_over(edit rng, made) }
    }

    last_look = call.expected()
    if last_look.warnings.is_empty() and last_look.next.is_empty() {
      unforced = send(finish)
      expect records_in(unforced) == last_look.records
      expect field(unforced, "set_aside") == places(last_look.set_aside)
      expect not last_look.records.contains(":{call.survey.codes.missing}")
    } else {
      expect reason_of(send(finish)) == "unresolved"
    }

    call.is_finished = true
    finished = send(force_finish)
    expect records_in(finished) == last_look.records
    expect set_in(finished, "warnings") == call.expected().warnings
    for told in [finished, send(status)] {
      expect field(told, "set_aside") == places(last_look.set_aside)
      expect field(told, "confirmed") == last_look.confirmed
    }
  })
}

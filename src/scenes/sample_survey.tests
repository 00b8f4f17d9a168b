// Random interviews on the sample survey, compared with the model in src/model.tests.
import server/scenarios
import /src/main { with_server }
import /src/model { Model, Question, Said, Who }
import ./helpers/client { send, start_interview }
import ./helpers/replies { field, is_progress, records_in, set_in }
import ./helpers/requests { answer, clear, finish, force_finish, roster, status }
import ./helpers/surveys { labor }

with scenarios

type Step = answer(Who, Question, Said) | clear(Who, Question) | join(Who) | leave(Who)

// These lead to an interview with every question answered, and a contradiction in it.
const opening: List<Step> = [
  :answer(:ann, :tenure, :six),
  :answer(:ann, :rent, :eighteen),
  :answer(:ann, :age, :eighteen),
  :answer(:ann, :works, :five),
  :answer(:ann, :years, :five),
  :answer(:bo, :age, :fifteen),
  :answer(:bo, :works, :five),
  :answer(:bo, :years, :seventeen),
]

fn Step.request(self) -> Text {
  match self {
    :answer(who, question, said) => {
      value = if said.number < 0 { "\"{said.name}\"" } else { "{said.code_for(question)}" }
      answer(if question.is_for_household() { "" } else { who.name }, question.name, value)
    }
    :clear(who, question) =>
      clear(if question.is_for_household() { "" } else { who.name }, question.name)
    :join(who) => roster("add", who.name)
    :leave(who) => roster("remove", who.name)
  }
}

fn Step.apply(self, edit expected: Model) -> Bool {
  match self {
    :answer(who, question, said) => expected.enter(who, question, said)
    :clear(who, question) => expected.enter(who, question, none)
    :join(who) => expected.join(who)
    :leave(who) => expected.leave(who)
  }
}

test "any run of answers and corrections agrees with a model" (is_primed: Bool, steps: List<Step>) {
  with_server(() => {
    start_interview(labor)
    var expected = Model {}
    for step in if is_primed { opening + steps } else { steps } {
      before = expected.warnings()
      is_accepted = step.apply(edit expected)
      reply = send(step.request())
      expect is_progress(reply) == is_accepted
      if is_accepted {
        expect set_in(reply, "warnings") == expected.warnings()
        expect set_in(reply, "raised") == expected.warnings().difference(before)
        expect set_in(reply, "withdrawn") == before.difference(expected.warnings())
      }

      expect field(send(status), "draft") == expected.records()
    }

    is_clean = expected.warnings().is_empty() and not expected.has_missing()
    expect send(finish).starts_with(`{"type":"records",`) == is_clean
    finished = send(force_finish)
    expect records_in(finished) == expected.records()
    expect set_in(finished, "warnings") == expected.warnings(is_finished: true)
  })
}

// The terms for claims about where a request goes.
part of commands

spec fn interview_of(request: Request) -> Id? {
  match request {
    :define(_) | :delete_questionnaire(_) => none
    :start(start) => start.interview
    :add_person(member) | :remove_person(member) => member.interview
    :answer(answer) => answer.interview
    :clear(clear) => clear.interview
    :copy_answers(wanted) => wanted.interview
    :explain(target) | :unconfirm(target) => target.interview
    :confirm(confirm) => confirm.interview
    :finish(finish) => finish.interview
    :status(target) | :delete_interview(target) => target.interview
  }
}

// Carries out requests. A change is on disk before its reply is returned.
import server/rules
import ./protocol { Reply, Request }
import ./questionnaire { Questionnaire }
import ./state { database }

pub fn run(request: Request) -> Reply {
  match request {
    :define(define) => {
      questionnaire = Frozen.of(Questionnaire(define.definition))
      database.change(
        rules.no_caller(),
        (state, _) => state.define(define.questionnaire, questionnaire),
      )
      :ok
    }
  }
}

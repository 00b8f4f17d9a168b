// Why a request was turned down. A rejected request changes nothing.

// The client is sent the case's name.
pub type Reason =
  | unauthorized       // The connection didn't begin with a valid token, and is closed.
  | bad_request        // The line isn't one of the protocol's requests.
  | bad_questionnaire  // The questionnaire has a mistake in it.
  | bad_answer         // The question doesn't accept that answer.
  | not_found          // There's no such questionnaire, interview, person, question or check.
  | finished           // The interview has finished, so it can't be changed.
  | unresolved         // Warnings or unanswered questions hold up the finish or the copy.
  | not_confirmable    // The check is hard, or doesn't hold just now.
  | exists             // That id is taken by something different.
  | in_use             // The questionnaire has interviews, so it can't be deleted.
  | full               // A limit has been reached, or there's no memory for new work.
  | unavailable        // The server can't do it now, and closes the connection.

pub data Rejection { reason: Reason, message: Text }

pub fn Rejection.new(reason: Reason, message: Str) -> Rejection { Rejection { reason, message } }

// The server's sizes and quotas. SPEC.md gives none, so they're well above what a survey needs.

pub const max_sign_in_size = 1 << 10
pub const max_line_size = 1 << 20
pub const max_questionnaires = 1_000
pub const max_interviews = 1_000_000
pub const max_questions = 1_000
pub const max_choices = 1_000
pub const max_checks = 1_000
pub const max_people = 50
pub const max_confirmations = 200  // in one interview at a time
pub const max_note_size = 500      // in code points

// Every condition is evaluated for every person after every answer, so this bounds that work. It
// applies to the total of Condition.cost over a questionnaire.
pub const max_cost = 50_000
